import test_tabs { BrowserTab, css, wait }
import ../playing { open_night, open_on_phone, piece, skip_to_dawn }

with test_tabs

fn shows_whole_house(tab: BrowserTab) -> Bool {
  tab.bounding_box(css(".stage")).y == 0.0 and not tab.overflows_horizontally(css("html"))
}

test "a phone keeps the house in view from dusk to dawn" {
  set_time_limit(120s)
  tab = open_on_phone()
  expect shows_whole_house(tab)
  tab.tap("Lights out")
  expect shows_whole_house(tab)
  skip_to_dawn(tab)
  expect shows_whole_house(tab)
  tab.tap("Another night")
  expect shows_whole_house(tab)
}

test "a finger can zoom in and catch a change, and dragging the house isn't a guess" {
  set_time_limit(120s)
  tab = open_on_phone()
  tab.tap("Lights out")
  tab.tap("Zoom in")
  wait(10s)
  tab.tap(piece("curtains"))
  tab.finger_down(css(".house"), -110.0, -290.0)
  tab.finger_move(css(".house"), -60.0, -290.0)
  tab.finger_up()
  expect tab.texts(css(".panel h3")) == ["1 of 9 caught", "0 of 5 false alarms"]
}

test "random play doesn't break the page" {
  set_time_limit(120s)
  open_night().run_random_steps(30)
}

fn keeps_buttons_off_furniture(tab: BrowserTab) -> Bool {
  (buttons, pieces) = (tab.bounding_boxes(css(".stage button")), tab.bounding_boxes(css(".piece")))
  buttons.size >= 2
    and pieces.size == 43
    and pieces.all(box => not buttons.any(button => button.overlaps(box)))
}

test "the zoom buttons don't cover a furnishing on a phone, either way up, by night or at dawn" {
  set_time_limit(120s)
  tab = open_on_phone()
  (width, height) = each((375, 620), (844, 390))
  tab.resize(width, height)
  expect keeps_buttons_off_furniture(tab)
  tab.tap("Lights out")
  expect keeps_buttons_off_furniture(tab)
  skip_to_dawn(tab)
  expect keeps_buttons_off_furniture(tab)
}
