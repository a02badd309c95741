// Presses by a mouse or a finger. A point of the `house` is in the picture's units, and a point of
// the `stage` is in pixels.
import test_tabs { BrowserTab, css, wait }
import ./playing { open_night, open_on_phone }

pub type Pointer = mouse | finger

pub const house = css(".house")
pub const stage = css(".stage")

// A desktop for a mouse, and a phone for a finger.
pub fn open_for(pointer: Pointer, number: Int = 1) -> BrowserTab {
  if pointer == :mouse { open_night(number) } else { open_on_phone(number) }
}

// Presses a point, and lets go without moving.
pub fn press_at(
  tab: BrowserTab,
  pointer: Pointer,
  target: Str,
  x: F64,
  y: F64,
  held_for: Duration = 0s,
) {
  if pointer == :mouse {
    tab.point_at(target, x, y)
    tab.pointer_down()
  } else {
    tab.finger_down(target, x, y)
  }

  if held_for > 0s { wait(held_for) }
  if pointer == :mouse { tab.pointer_up() } else { tab.finger_up() }
}
