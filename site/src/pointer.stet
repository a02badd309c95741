// Turns clicks and taps into guesses. A snore can carry a furnishing out from under the pointer
// before it's let go, so a click goes by what was pressed.
import browser
import ./furnishings { Furnishing }
import ./game
import ./hand { Hand, Press, Spot }

var hand = Hand()

// Where the pointer was last let go. A tap's click may be moved from there, and a pan has no click.
var lifted_at: Spot? = none

pub fn has_touch_screen() -> Bool { Window.matches_media("(pointer: coarse)") }

// A browser hands a tap to any furnishing that's nearby, so its word for one can't be taken.
fn is_tap(event: PointerEvent) -> Bool { event.touch or event.pen }

fn spot_of(event: PointerEvent) -> Spot { Spot { x: event.client_x, y: event.client_y } }

// `target` is the furnishing that the browser says was pressed, if any. A screen reader can press
// one that's out of sight.
pub fn press(target: Furnishing?, event: PointerEvent) {
  if game.phase != :night { return }
  spot = spot_of(event)
  under = furnishing_at(spot)
  furnishing = if under is none and not is_tap(event) { target } else { under }
  @hand.press(Press { furnishing, spot, time: event.time_stamp })
}

fn furnishing_at(spot: Spot) -> Furnishing? {
  element = try document.element_from_point(spot.x, spot.y)?.closest("[data-furnishing]")
  Furnishing.from_name(try element.get_attribute("data-furnishing"))
}

pub fn lift(event: PointerEvent) { @lifted_at = spot_of(event) }

// `target` is the furnishing that the browser says was clicked, if any. That counts only for a
// screen reader's click, which may come with no press before it.
pub fn click(target: Furnishing?, event: PointerEvent) {
  end = @lifted_at.take()

  // A tap always follows a press, and a mouse's click comes where its button was just let go. Any
  // other click is a screen reader's, and `end` is then none, or left over from a pan.
  follows_a_press = is_tap(event) or (end is some(spot) and spot.is_near(spot_of(event)))
  guessed = if follows_a_press { @hand.click(end else return) } else { target }
  if guessed is some(furnishing) { game.guess(furnishing) }
}
