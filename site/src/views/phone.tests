// What shows without scrolling, at 390 by 760.
import test_tabs { BoundingBox, BrowserTab, css, wait }
import ../helpers/playing { open_on_phone, open_on_tall_phone, skip_to_dawn }
import ../helpers/staying { catch_quickly, save_week_at_sunday }

with test_tabs

// Each is wholly on the first screen, under a house that's as wide as the phone.
fn expect_in_view(tab: BrowserTab, targets: [Str]) {
  stage = tab.bounding_box(css(".stage"))
  expect stage.y == 0.0 and stage.height >= 335.0 and tab.bounding_box(css(".house")).width == 390.0
  expect not tab.overflows_horizontally(css("html"))
  boxes = targets.map(target => tab.bounding_box(target))
  for i, box in boxes {
    expect stage.height <= box.y and box.y + box.height <= 760.0
    expect not boxes[..i].any(other => other.overlaps(box))
  }
}

test "a single night's snorers, its invitation, Pause and the score are in view" {
  set_time_limit(120s)
  tab = open_on_tall_phone()
  tab.store(:local, "best", `{"total":3966}`)
  expect_in_view(tab, [
    "Whiffler", "Rumbler", "Foghorn", css(".floating"), "Stay a week", css(".best"),
  ])
  tab.tap("Lights out")
  wait(1s)
  tab.press_in("grandfather clock", "enter")
  expect_in_view(tab, ["Pause", css("#score"), css(".patience")])
  skip_to_dawn(tab)
  expect_in_view(tab, [css("#score")])
}

test "a week's figures are in view from dusk to dawn" {
  set_time_limit(120s)
  tab = open_on_tall_phone()
  tab.tap("Stay a week")
  tab.tap("Lights out")
  tab.reload()
  expect_in_view(tab, [css(".standing"), css(".notice"), css(".lead"), css(".floating")])
  catch_quickly(tab, 2, 3)
  expect_in_view(tab, [css(".standing"), "Pause", css("#score"), css(".patience")])
  skip_to_dawn(tab)
  expect_in_view(tab, [css(".standing"), css("#score"), css(".result"), "Next night"])
}

test "a dare's figure is in view from dusk to dawn" {
  set_time_limit(120s)
  tab = open_on_tall_phone()
  tab.visit("/?week=1&beat=3966")
  figures = [css("#goal"), css("#target")]
  expect_in_view(tab, figures + ["Lights out", "Give up the week"])
  catch_quickly(tab, 1, 3)
  expect_in_view(tab, figures + ["Pause", css("#score"), css(".patience")])
  skip_to_dawn(tab)
  expect_in_view(tab, figures + [css("#score"), css(".result"), "Next night"])
  tab.visit("/?week=3&beat=500")
  expect_in_view(tab, [css(".lead"), css(".notice"), "Back to the week", "Take the dare"])
}

test "the widest figures, with a dare's among them, take no more room than without it" {
  set_time_limit(120s)
  tab = open_on_phone()
  (width, height) = each((390, 760), (320, 568), (844, 390))
  tab.resize(width, height)
  wednesday = concat([
    `{"nights":[{"day":"monday","number":1,"catches":9,"score":888,"outcome":"passed"},`,
    `{"day":"tuesday","number":2,"catches":9,"score":888,"outcome":"passed"}],`,
    `"number":3,"to_beat":0,"target":null}`,
  ]).utf8_lossy()
  var boxes = List<BoundingBox>()
  for target in ["null", "9999"] {
    tab.store(:local, "week", wednesday.replace("null", target))
    tab.visit("/")
    boxes.push(tab.bounding_box(css(".standing")))
  }

  expect boxes[0] == boxes[1] and tab.is_visible("9999")
  expect not tab.overflows_horizontally(css(".standing"))
}

test "a dare's verdict and its button push nothing down the summary" {
  set_time_limit(120s)
  tab = open_on_tall_phone()
  var boxes = List<BoundingBox>()
  for target in [none, some(9999)] {
    save_week_at_sunday(tab, target)
    tab.visit("/")
    tab.tap("Lights out")
    tab.reload()
    boxes.push(tab.bounding_box(css(".summary table")))
  }

  expect boxes[0] == boxes[1]
  expect_in_view(tab, [css("#target"), css(".final-total"), css(".margin"), css(".best")])
  expect tab.bounding_box("Another night").y < tab.bounding_box("Dare a friend to this week").y
}
