// Turns clicks and taps into guesses. A snore can carry a furnishing out from under the pointer
// before it's let go, so a click goes by what was pressed.
import browser
import ./furnishings { Furnishing }
import ./game

// A hand that means to keep still may move this many pixels. Any further is a change of mind.
const wobble = 24.0

data Press { furnishing: Furnishing, x: F64, y: F64 }

var held: Press? = none

pub fn has_touch_screen() -> Bool { Window.matches_media("(pointer: coarse)") }

pub fn press(furnishing: Furnishing, event: PointerEvent) {
  (x, y) = (event.client_x, event.client_y)
  @held = Press { furnishing: furnishing_at(x, y) else furnishing, x, y }
}

// A phone's browser may hand a touch to a furnishing nearby, even when it's in another's old place.
// So this looks at what's really there.
fn furnishing_at(x: F64, y: F64) -> Furnishing? {
  element = try document.element_from_point(x, y)?.closest("[data-furnishing]")
  Furnishing.from_name(try element.get_attribute("data-furnishing"))
}

pub fn press_scenery() { @held = none }

// `target` is the furnishing that the browser says was clicked, if any.
pub fn click(target: Furnishing?, event: PointerEvent) {
  if @held.take() is some(start) and has_kept_still(start, event) {
    game.guess(start.furnishing)
  } else if target is some(furnishing) {
    game.guess(furnishing)
  }
}

fn has_kept_still(start: Press, end: PointerEvent) -> Bool {
  max((end.client_x - start.x).abs(), (end.client_y - start.y).abs()) <= wobble
}
