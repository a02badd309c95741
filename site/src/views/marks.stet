// At dawn, a frame round each change, with a tag that says how long it took to catch.
import ../change { Change }
import ../game
import ../geometry { to_units }
import ../wording
import ./paper { Frame }

pub view Marks() {
  for change in game.round.plan.changes key change.item {
    <Mark change={change} delay={game.round.delay_for(change)}/>
  }
}

view Mark(change: Change, delay: Int?) {
  live (x, y) = (to_units(change.reach.center().x), to_units(change.reach.bottom) + 14.0)

  <g class="mark" class.missed={delay is none}>
    <Frame class="frame" bounds={change.reach} margin={5.0}/>
    <rect class="tag" x={@x - 33.0} y={@y - 11.0} width="66" height="22" rx="11"/>
    <text x={@x} y={@y + 5.5}>{wording.delay_text(delay)}</text>
  </g>
}
