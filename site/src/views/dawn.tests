import test_tabs { BrowserTab, css, wait }
import ../helpers/playing { open_on_phone, skip_to_dawn }

with test_tabs

const notice = css("[data-kind]")

fn is_house_clear(tab: BrowserTab) -> Bool {
  if tab.count(notice) == 0 { return true }
  pieces = tab.bounding_boxes(css(".piece"))
  tab.bounding_boxes(notice).all(box => not pieces.any(piece => piece.overlaps(box)))
}

test "daring a friend twice doesn't cover the next night's furnishings" {
  set_time_limit(120s)
  tab = open_on_phone()
  tab.resize(640, 360)
  tab.press_in("Lights out", "enter")
  skip_to_dawn(tab)
  for _ in 0..2 { tab.click("Dare a friend") }
  expect tab.has_text(notice, "Copied a link")
  for label in ["Another night", "Lights out"] { tab.press_in(label, "enter") }
  expect is_house_clear(tab)
}

test "on any screen, notices keep off the furnishings at dawn, and are gone by dusk" {
  set_time_limit(120s)
  tab = open_on_phone()
  (width, height) = each((568, 320), (667, 375), (320, 480), (1024, 768))
  tab.resize(width, height)
  tab.press_in("Lights out", "enter")
  skip_to_dawn(tab)
  for _ in 0..3 { tab.press_in("Dare a friend", "enter") }
  tab.scroll_by(css("main"), 0.0, -2000.0)
  expect tab.bounding_box(css(".stage")).y == 0.0
  expect tab.count(notice) > 0 and is_house_clear(tab)

  tab.press_in("Another night", "enter")
  wait(400ms)
  expect tab.count(notice) == 0
}
