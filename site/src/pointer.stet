// Turns clicks and taps into guesses. A snore can carry a furnishing out from under the pointer
// before it's let go, so a click goes by what was pressed.
import browser
import ./furnishings { Furnishing }
import ./game

// A hand that means to keep still may move this many pixels. Any further is a change of mind.
const wobble = 24.0

// `furnishing` is none on bare wall.
data Press { furnishing: Furnishing?, x: F64, y: F64 }

var held: Press? = none

pub fn has_touch_screen() -> Bool { Window.matches_media("(pointer: coarse)") }

// A browser hands a tap to any furnishing that's nearby, so its word for one can't be taken.
fn is_tap(event: PointerEvent) -> Bool { event.touch or event.pen }

// `target` is the furnishing that the browser says was pressed, if any. A screen reader can press
// one that's out of sight.
pub fn press(target: Furnishing?, event: PointerEvent) {
  (x, y) = (event.client_x, event.client_y)
  under = furnishing_at(x, y)
  @held = Press {
    furnishing: if under is not none or is_tap(event) { under } else { target },
    x,
    y,
  }
}

fn furnishing_at(x: F64, y: F64) -> Furnishing? {
  element = try document.element_from_point(x, y)?.closest("[data-furnishing]")
  Furnishing.from_name(try element.get_attribute("data-furnishing"))
}

// `target` is the furnishing that the browser says was clicked, if any.
pub fn click(target: Furnishing?, event: PointerEvent) {
  start = @held.take()
  is_pressed = is_tap(event) or (start is some(press) and has_kept_still(press, event))
  guessed = if is_pressed { start?.furnishing } else { target }
  if guessed is some(furnishing) { game.guess(furnishing) }
}

fn has_kept_still(start: Press, end: PointerEvent) -> Bool {
  max((end.client_x - start.x).abs(), (end.client_y - start.y).abs()) <= wobble
}
