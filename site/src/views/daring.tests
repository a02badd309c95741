// Copying a link, and the notice that says so. test/uncopied_link.py has a link that isn't copied.
import test_tabs { BrowserTab, css, open_tab, wait }
import ../helpers/playing { open_address, open_night, open_on_phone, skip_to_dawn, start_night }
import ../helpers/staying {
  fail_at_once, lose, pass_quickly, save_week_at_sunday, standing, start_week, verdict,
}

with test_tabs

const dare_button = "Dare a friend to this week"
const notice = css("[data-kind]")

// Presses a button, and gives what follows the site's name in the link that's copied.
fn copied_by(tab: BrowserTab, button: Str) -> Text {
  tab.click(button)
  link = tab.copied() else panic("nothing was copied")
  "/{link.cut_last('/').1 else ""}"
}

test "a lost week's link has its first night and its total, even if I left its last night" {
  set_time_limit(120s)
  tab = start_week()
  pass_quickly(tab, 1)
  for _ in 0..2 {
    tab.click("Next night")
    fail_at_once(tab)
  }

  expect not tab.is_visible(dare_button)
  for label in ["Next night", "Lights out"] { tab.click(label) }
  if each(false, true) {
    tab.reload()
  } else {
    skip_to_dawn(tab)
    expect copied_by(tab, "Dare a friend") == "/?night=4"
    expect tab.has_text(notice, "Copied a link to this night.")
  }

  expect copied_by(tab, dare_button) == "/?week=1&beat=297"
  wait(400ms)
  expect tab.count(notice) == 1 and tab.has_text(notice, "Copied a link to this week.")
  tab.click("Another night")
  wait(400ms)
  expect tab.count(notice) == 0
}

test "daring someone onward sends the new total" {
  set_time_limit(120s)
  tab = open_address("/?week=1&beat=277")
  pass_quickly(tab, 1)
  tab.click("Next night")
  lose(tab)
  expect copied_by(tab, dare_button) == "/?week=1&beat=297"
}

test "a week that ran past night 9999 is sent from its first night" {
  set_time_limit(120s)
  tab = open_address("/?week=9999&beat=0")
  lose(tab)
  expect copied_by(tab, dare_button) == "/?week=9999&beat=0"
}

test "a won week's link gives my friend its first night, and its total with the bonus" {
  set_time_limit(120s)
  tab = open_night()
  save_week_at_sunday(tab, target: 4000)
  tab.visit("/")
  pass_quickly(tab, 7)
  expect verdict(tab) == ["You beat the dare by 160!"]
  friend = open_tab(copied_by(tab, dare_button), browser: "friend")
  expect standing(friend) == "Night no. 9998, Monday, 3 catches, 3, 0, 4160 to beat"
}

test "a friend's link leads to the same night, and moving on leaves it behind" {
  tab = start_night()
  skip_to_dawn(tab)
  tab.click("Dare a friend")
  expect (tab.copied() else "").ends_with("/?night=1")
  tab.click("Another night")
  expect tab.address() == "/"
}

test "daring a friend at a week's dawn gives a link to the night that was played" {
  tab = start_week(24)
  fail_at_once(tab)
  tab.click("Dare a friend")
  expect (tab.copied() else "").ends_with("/?night=24")
}

fn is_house_clear(tab: BrowserTab) -> Bool {
  if tab.count(notice) == 0 { return true }
  pieces = tab.bounding_boxes(css(".piece"))
  tab.bounding_boxes(notice).all(box => not pieces.any(piece => piece.overlaps(box)))
}

test "daring a friend twice doesn't cover the next night's furnishings" {
  set_time_limit(120s)
  tab = open_on_phone()
  tab.resize(640, 360)
  tab.press_in("Lights out", "enter")
  skip_to_dawn(tab)
  for _ in 0..2 { tab.click("Dare a friend") }
  expect tab.has_text(notice, "Copied a link")
  for label in ["Another night", "Lights out"] { tab.press_in(label, "enter") }
  expect is_house_clear(tab)
}

test "on any screen, notices keep off the furnishings at dawn, and are gone by dusk" {
  set_time_limit(120s)
  tab = open_on_phone()
  (width, height) = each((568, 320), (667, 375), (320, 480), (1024, 768))
  tab.resize(width, height)
  tab.press_in("Lights out", "enter")
  skip_to_dawn(tab)
  for _ in 0..3 { tab.press_in("Dare a friend", "enter") }
  tab.scroll_by(css("main"), 0.0, -2000.0)
  expect tab.bounding_box(css(".stage")).y == 0.0
  expect tab.count(notice) > 0 and is_house_clear(tab)

  tab.press_in("Another night", "enter")
  wait(400ms)
  expect tab.count(notice) == 0
}

test "on any screen, the notice keeps off the furnishings beside a summary at dusk" {
  set_time_limit(120s)
  tab = open_on_phone()
  (width, height) = each((568, 320), (667, 375), (320, 480), (1024, 768))
  tab.resize(width, height)
  tab.press_in("Stay a week", "enter")
  for _ in 0..3 {
    tab.press_in("Lights out", "enter")
    tab.reload()
  }

  tab.press_in(dare_button, "enter")
  tab.scroll_by(css("main"), 0.0, -2000.0)
  expect tab.bounding_box(css(".stage")).y == 0.0
  box = tab.bounding_box(notice)
  expect not tab.bounding_boxes(css(".piece")).any(piece => piece.overlaps(box))
}
