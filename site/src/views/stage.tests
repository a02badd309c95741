import test_tabs { BrowserTab, css, wait }
import ../helpers/playing { open_address, open_night, open_on_phone, skip_to_dawn }

with test_tabs

fn shows_whole_house(tab: BrowserTab) -> Bool {
  tab.bounding_box(css(".stage")).y == 0.0 and not tab.overflows_horizontally(css("html"))
}

test "a phone keeps the house in view from dusk to dawn" {
  set_time_limit(120s)
  tab = open_on_phone()
  expect shows_whole_house(tab)
  tab.tap("Lights out")
  expect shows_whole_house(tab)
  skip_to_dawn(tab)
  expect shows_whole_house(tab)
  tab.tap("Another night")
  expect shows_whole_house(tab)
}

fn lose_by_leaving(tab: BrowserTab) {
  tab.tap("Stay a week")
  for _ in 0..3 {
    tab.press_in("Lights out", "enter")
    tab.reload()
  }
}

fn scroll_down(tab: BrowserTab) {
  tab.scroll_by(css(".panel"), 0.0, 2000.0)
  expect not shows_whole_house(tab)
}

test "another night, from the summary of a week that I left, begins with the house in view" {
  set_time_limit(120s)
  tab = open_on_phone()
  lose_by_leaving(tab)
  scroll_down(tab)
  tab.tap("Another night")
  expect shows_whole_house(tab)
}

type Way =
  | stay_a_week
  | another_night
  | next_night
  | leave_a_summary
  | give_up
  | back_to_the_week
  | take_a_dare
  | follow_another_tab
  | reload_at_dusk
  | reload_at_dawn

fn press_each(tab: BrowserTab, labels: [Str]) {
  for label in labels { tab.press_in(label, "enter") }
}

fn come_to_the_brink(tab: BrowserTab, way: Way) {
  whole_night = ["Lights out", "Pause", "Skip to dawn"]
  match way {
    :stay_a_week | :reload_at_dusk => {}
    :another_night | :reload_at_dawn => press_each(tab, whole_night)
    :next_night => press_each(tab, ["Stay a week"] + whole_night)
    :leave_a_summary => lose_by_leaving(tab)
    :give_up | :follow_another_tab => tab.tap("Stay a week")
    :back_to_the_week | :take_a_dare => {
      tab.tap("Stay a week")
      tab.visit("/?week=3")
    }
  }
}

fn bring_on_dusk(tab: BrowserTab, way: Way) {
  match way {
    :stay_a_week => tab.tap("Stay a week")
    :another_night | :leave_a_summary => tab.tap("Another night")
    :next_night => tab.tap("Next night")
    :give_up => for label in ["Give up the week", "Give up"] { tab.tap(label) }
    :back_to_the_week => tab.tap("Back to the week")
    :take_a_dare => for label in ["Take the dare", "Give up"] { tab.tap(label) }
    :follow_another_tab => press_each(open_address("/"), ["Give up the week", "Give up"])
    :reload_at_dusk | :reload_at_dawn => tab.reload()
  }
}

// The screen is short enough that every panel can be scrolled.
test "whatever leads to a new dusk, it begins at the top of the page and zoomed out" {
  set_time_limit(120s)
  way = each(Way.all)
  tab = open_on_phone()
  tab.resize(375, 480)
  whole = tab.bounding_box(css(".house"))
  come_to_the_brink(tab, way)
  tab.press_in("Zoom in", "enter")
  scroll_down(tab)
  bring_on_dusk(tab, way)
  wait(1s)
  expect tab.is_visible("Lights out") and tab.bounding_box(css(".house")) == whole
}

test "at dusk, only a touch screen is told how to zoom without guessing" {
  set_time_limit(120s)
  hint = css(".touch-hint")
  expect open_night().count(hint) == 0

  tab = open_on_phone()
  expect tab.texts(hint)
    == ["A double tap on a furnishing is a guess. To zoom, pinch or use the buttons."]

  // It's on the first screen, above the button, and keeps off the house.
  (width, height) = each((375, 620), (844, 390), (320, 480))
  tab.resize(width, height)
  (box, button) = (tab.bounding_box(hint), tab.bounding_box("Lights out"))
  expect 0.0 <= box.y and box.y + box.height <= button.y <= F64(height)
  expect not box.overlaps(tab.bounding_box(css(".stage")))
}

fn keeps_buttons_off_furniture(tab: BrowserTab) -> Bool {
  (buttons, pieces) = (tab.bounding_boxes(css(".stage button")), tab.bounding_boxes(css(".piece")))
  buttons.size >= 2
    and pieces.size == 43
    and pieces.all(box => not buttons.any(button => button.overlaps(box)))
}

test "the zoom buttons don't cover a furnishing on a phone, either way up, by night or at dawn" {
  set_time_limit(120s)
  tab = open_on_phone()
  (width, height) = each((375, 620), (844, 390))
  tab.resize(width, height)
  expect keeps_buttons_off_furniture(tab)
  tab.tap("Lights out")
  expect keeps_buttons_off_furniture(tab)
  skip_to_dawn(tab)
  expect keeps_buttons_off_furniture(tab)
}
