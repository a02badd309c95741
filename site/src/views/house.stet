// The cutaway cottage, with everything in it.
import ../art/cottage
import ../change { Change }
import ../furnishings { Furnishing }
import ../game
import ../night { Time }
import ../pointer
import ../stay
import ./confetti { Confetti }
import ./marks { Frames, Tags }
import ./outdoors { Outdoors }
import ./paper { Frame, Shapes }
import ./sleeper { Sleeper, Zeds }

// Changes are so slow that it's enough to redraw them after this many milliseconds.
const redraw_time = 100

live building = cottage.shapes()

pub view House(time: Time, shows_marks: Bool) {
  live slow_time: Time = time - time % redraw_time

  <svg class="house" viewBox="-590 -845 1180 885" role="group" aria-label="The cottage">
    // A click comes here if it began on a furnishing and ended off it.
    <g role="presentation" on.click={pointer.click(none, event)}>
      <g on.pointerdown={pointer.press(none, event)}>
        <Scenery time={time} slow_time={@slow_time}/>
        if shows_marks { <Frames/> }
      </g>

      if game.phase == :night { <OldPlaces time={@slow_time}/> }

      // A pause empties the house, so that it can't be used for a long, still look.
      if game.phase != :paused {
        for furnishing in Furnishing.all { <Piece furnishing={furnishing} time={@slow_time}/> }
      }
      if shows_marks { <Tags/> }
    </g>
  </svg>
}

view Scenery(time: Time, slow_time: Time) {
  live is_awake = game.phase is :dusk | :dawn

  <Outdoors time={slow_time}/>
  if stay.has_won { <Confetti/> }
  <g class="building"><Shapes shapes={@building} breath={game.breath}/></g>
  <Sleeper breath={game.breath} is_awake={@is_awake}/>
  if not @is_awake {
    <Zeds breath={game.breath} time={time}/>
    <Halos time={slow_time}/>
  }
}

view Piece(furnishing: Furnishing, time: Time) {
  live item = Int(furnishing)

  // For a furnishing that stays the same, time stands still, which saves redrawing it.
  live own_time: Time = if game.round.plan.change_of(@item) is none { 0 } else { time }
  live drawing = game.round.plan.drawing_at(@item, @own_time)
  live bounds = @drawing.bounds()
  live is_in_play = game.phase == :night

  <g
    class="piece"
    role={if @is_in_play { "button" } else { "img" }}
    tabindex={if @is_in_play { 0 }}
    aria-label={furnishing.label}
    data-furnishing={furnishing.name}
    transform={game.breath.near(@bounds.center()).text()}
    on.pointerdown={pointer.press(furnishing, event)}
    on.click={pointer.click(furnishing, event)}
    on.keydown.enter={if not event.repeat { game.guess(furnishing) }}
    on.keydown.space.prevent={if not event.repeat { game.guess(furnishing) }}
  >
    <Frame class="target" bounds={@bounds} margin={0.0}/>
    <Shapes shapes={@drawing.shapes}/>
  </g>
}

// These go behind all of the furnishings, so that a press on one of those counts for it. Any that
// hasn't begun to change is still in its old place, and needs none.
view OldPlaces(time: Time) {
  for change in game.round.plan.changes key change.item {
    if change.start < time { <OldPlace change={change}/> }
  }
}

// It isn't part of its Piece, whose pointer, highlight and focus ring would give it away.
view OldPlace(change: Change) {
  live furnishing = Furnishing.all[change.item]
  live bounds = change.before.bounds()

  <Frame
    class="old-place"
    role="presentation"
    data-furnishing={@furnishing.name}
    bounds={@bounds}
    margin={0.0}
    radius={0.0}
    transform={game.breath.near(@bounds.center()).text()}
    on.pointerdown={pointer.press(@furnishing, event)}
    on.click={pointer.click(@furnishing, event)}
  />
}

// These go behind all of the furnishings, where they can't hide a change.
view Halos(time: Time) {
  for item in game.round.catches.keys() { <Halo item={item} time={time} is_caught={true}/> }
  for i, guess in game.round.false_alarms key i {
    <Halo item={guess.item} time={0} is_caught={false}/>
  }
}

view Halo(item: Size, time: Time, is_caught: Bool) {
  live bounds = game.round.plan.drawing_at(item, time).bounds()

  <Frame
    class={if is_caught { "halo caught" } else { "halo mistaken" }}
    bounds={@bounds}
    margin={6.0}
    transform={game.breath.near(@bounds.center()).text()}
  />
}
