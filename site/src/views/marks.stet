// At dawn, a frame round each change, with a tag that says how long it took to catch.
import ../game
import ../geometry { Bounds, to_units }
import ../tags { place_tags }
import ../wording
import ./paper { Frame }

// A frame is wider than the gap between two changes, so these go behind all of the furnishings.
pub view Frames() {
  for change in game.round.plan.changes key change.item {
    <g class="mark" class.missed={game.round.delay_for(change) is none}>
      <Frame class="frame" bounds={change.reach} margin={5.0}/>
    </g>
  }
}

// These go in front, where they can be read.
pub view Tags() {
  live boxes = place_tags(game.round.plan.changes)

  for i, change in game.round.plan.changes key change.item {
    box = @boxes[i] else continue
    <Tag box={box} delay={game.round.delay_for(change)}/>
  }
}

view Tag(box: Bounds, delay: Int?) {
  live middle = box.center()

  <g class="mark" class.missed={delay is none}>
    // The margin leaves room in the box for the outline.
    <Frame class="tag" bounds={box} margin={-1.0} radius={11.0}/>
    <text x={to_units(@middle.x)} y={to_units(@middle.y) + 5.5}>{wording.delay_text(delay)}</text>
  </g>
}
