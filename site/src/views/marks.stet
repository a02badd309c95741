// At dawn, a frame round each change, with a tag that says how long it took to catch.
import ../game
import ../geometry { Bounds, to_units }
import ../round { Fate }
import ../tags { place_tags }
import ../wording
import ./paper { Frame }

// A frame is wider than the gap between two changes, so these go behind all of the furnishings.
pub view Frames() {
  for change in game.round.plan.changes key change.item {
    <Mark fate={game.round.fate_of(change, game.time)}>
      <Frame class="frame" bounds={change.reach} margin={5.0}/>
    </Mark>
  }
}

// These go in front, where they can be read.
pub view Tags() {
  live boxes = place_tags(game.round.plan.changes)

  for i, change in game.round.plan.changes key change.item {
    box = @boxes[i] else continue
    <Tag box={box} fate={game.round.fate_of(change, game.time)}/>
  }
}

view Tag(box: Bounds, fate: Fate) {
  live middle = box.center()

  <Mark fate={fate}>
    // The margin leaves room in the box for the outline.
    <Frame class="tag" bounds={box} margin={-1.0} radius={11.0}/>
    <text x={to_units(@middle.x)} y={to_units(@middle.y) + 5.5}>{wording.fate_text(fate)}</text>
  </Mark>
}

view Mark(fate: Fate, children: view()) {
  <g class="mark" class.missed={fate == :missed} class.not-begun={fate == :not_begun}>children()</g>
}
