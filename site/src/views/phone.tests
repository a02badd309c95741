// What shows without scrolling, at 390 by 760.
import test_tabs { BrowserTab, css, wait }
import ../playing { open_on_phone, skip_to_dawn }
import ../staying { catch_quickly }

with test_tabs

fn open_tall_phone() -> BrowserTab {
  tab = open_on_phone()
  tab.resize(390, 760)
  tab
}

// Each is wholly on the first screen, under a house of the size that it's always been.
fn expect_in_view(tab: BrowserTab, targets: [Str]) {
  stage = tab.bounding_box(css(".stage"))
  expect stage.y == 0.0 and stage.height >= 335.0 and tab.bounding_box(css(".house")).width == 390.0
  expect not tab.overflows_horizontally(css("html"))
  boxes = targets.map(target => tab.bounding_box(target))
  for i, box in boxes {
    expect stage.height <= box.y and box.y + box.height <= 760.0
    expect not boxes[..i].any(other => other.overlaps(box))
  }
}

test "a single night's snorers, its invitation, Pause and the score are in view" {
  set_time_limit(120s)
  tab = open_tall_phone()
  tab.store(:local, "best", `{"total":3966}`)
  expect_in_view(tab, [
    "Whiffler", "Rumbler", "Foghorn", css(".floating"), "Stay a week", css(".best"),
  ])
  tab.tap("Lights out")
  wait(1s)
  tab.press_in("grandfather clock", "enter")
  expect_in_view(tab, ["Pause", css("#score"), css(".patience")])
  skip_to_dawn(tab)
  expect_in_view(tab, [css("#score")])
}

test "a week's figures are in view from dusk to dawn" {
  set_time_limit(120s)
  tab = open_tall_phone()
  tab.tap("Stay a week")
  tab.tap("Lights out")
  tab.reload()
  expect_in_view(tab, [css(".standing"), css(".notice"), css(".lead"), css(".floating")])
  catch_quickly(tab, 2, 3)
  expect_in_view(tab, [css(".standing"), "Pause", css("#score"), css(".patience")])
  skip_to_dawn(tab)
  expect_in_view(tab, [css(".standing"), css("#score"), css(".result"), "Next night"])
}
