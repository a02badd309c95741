import test_tabs { BrowserTab, css, wait }
import ../playing { open_night, open_on_phone, piece, skip_to_dawn }

with test_tabs

fn shows_whole_house(tab: BrowserTab) -> Bool {
  tab.bounding_box(css(".stage")).y == 0.0 and not tab.overflows_horizontally(css("html"))
}

test "a phone keeps the house in view from dusk to dawn" {
  set_time_limit(120s)
  tab = open_on_phone()
  expect shows_whole_house(tab)
  tab.tap("Lights out")
  expect shows_whole_house(tab)
  skip_to_dawn(tab)
  expect shows_whole_house(tab)
  tab.tap("Another night")
  expect shows_whole_house(tab)
}

fn lose_by_leaving(tab: BrowserTab) {
  tab.tap("Stay a week")
  for _ in 0..3 {
    tab.tap("Lights out")
    tab.reload()
  }
}

fn scroll_down(tab: BrowserTab) {
  tab.scroll_by(css(".panel"), 0.0, 2000.0)
  expect not shows_whole_house(tab)
}

test "another night, from the summary of a week that I left, begins with the house in view" {
  set_time_limit(120s)
  tab = open_on_phone()
  lose_by_leaving(tab)
  scroll_down(tab)
  tab.tap("Another night")
  expect shows_whole_house(tab)
}

test "a finger can zoom in and catch a change, and dragging the house isn't a guess" {
  set_time_limit(120s)
  tab = open_on_phone()
  tab.tap("Lights out")
  tab.tap("Zoom in")
  wait(10s)
  tab.tap(piece("curtains"))
  tab.finger_down(css(".house"), -110.0, -290.0)
  tab.finger_move(css(".house"), -60.0, -290.0)
  tab.finger_up()
  expect tab.texts(css(".panel h3")) == ["1 of 9 caught", "0 of 5 false alarms"]
}

test "at dusk, only a touch screen is told how to zoom without guessing" {
  set_time_limit(120s)
  hint = css(".touch-hint")
  expect open_night().count(hint) == 0

  tab = open_on_phone()
  expect tab.texts(hint)
    == ["A double tap on a furnishing is a guess. To zoom, pinch or use the buttons."]

  // It's on the first screen, above the button, and keeps off the house.
  (width, height) = each((375, 620), (844, 390), (320, 480))
  tab.resize(width, height)
  (box, button) = (tab.bounding_box(hint), tab.bounding_box("Lights out"))
  expect 0.0 <= box.y and box.y + box.height <= button.y <= F64(height)
  expect not box.overlaps(tab.bounding_box(css(".stage")))
}

test "a double tap on a furnishing is one guess" {
  set_time_limit(120s)
  tab = open_on_phone()
  tab.tap("Lights out")
  wait(1s)
  for _ in 0..2 { tab.tap(piece("wardrobe")) }
  expect tab.texts(css(".panel h3")) == ["0 of 9 caught", "1 of 5 false alarms"]
}

test "random play doesn't break the page" {
  set_time_limit(120s)
  open_night().run_random_steps(30)
}

fn keeps_buttons_off_furniture(tab: BrowserTab) -> Bool {
  (buttons, pieces) = (tab.bounding_boxes(css(".stage button")), tab.bounding_boxes(css(".piece")))
  buttons.size >= 2
    and pieces.size == 43
    and pieces.all(box => not buttons.any(button => button.overlaps(box)))
}

test "the zoom buttons don't cover a furnishing on a phone, either way up, by night or at dawn" {
  set_time_limit(120s)
  tab = open_on_phone()
  (width, height) = each((375, 620), (844, 390))
  tab.resize(width, height)
  expect keeps_buttons_off_furniture(tab)
  tab.tap("Lights out")
  expect keeps_buttons_off_furniture(tab)
  skip_to_dawn(tab)
  expect keeps_buttons_off_furniture(tab)
}
