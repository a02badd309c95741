// The house, and under it at dawn, the slider.
import extra/zoomable { Zoomable }
import ../game
import ../pointer
import ../replay
import ./house { House }
import ./slider { Slider }

pub view Stage() {
  var wants_marks = true

  // On a phone, the small furnishings are narrower than a finger.
  var is_touched = pointer.has_touch_screen()

  live is_dawn = game.phase == :dawn
  live time = if @is_dawn { replay.time } else { game.time }
  live shows_marks = @is_dawn and @wants_marks

  // The button that moved the night on may have been a long way below the house.
  task keep_in_view {
    restart on game.phase, game.dusk_count

    await next_draw()
    Window.scroll_to("stage")
  }

  // The house itself doesn't hear a finger lift once the zoomable frame has begun to follow it.
  <div class="stage" id="stage" on.pointerup={pointer.lift(event)}>
    if @is_touched {
      <Zoomable key={(game.dusk_count, @is_dawn)} label="A closer look" most={3.0} fills={true}>
        <House time={@time} shows_marks={@shows_marks}/>
      </Zoomable>
    } else {
      <House time={@time} shows_marks={@shows_marks}/>
    }
    if @is_dawn { <Slider shows_marks={edit @wants_marks}/> }
  </div>
}
