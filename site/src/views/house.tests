// What the house shows. Presses on it are in pointer.tests.
import test_tabs { BrowserTab, css, wait }
import ../deal { deal }
import ../drawing { Drawing }
import ../geometry { to_units }
import ../helpers/playing {
  night_number, number_in, open_night, piece, skip_to_dawn, start_night, window_edge,
}

with test_tabs

fn shows(tab: BrowserTab, furnishing: Furnishing, drawing: Drawing) -> Bool {
  polygons = drawing.shapes.map(shape => {
    points = shape.corners.map(corner => "{to_units(corner.x)},{to_units(corner.y)} ").join("")
    channels = [shape.color.red, shape.color.green, shape.color.blue, 255]
    "polygon[fill='#{channels.map(channel => channel.hex(2)).join("")}'][points='{points}']"
  })

  tab.count(piece(furnishing.label, inside: "> " + polygons.join(" + ") + ":last-child")) == 1
    and tab.count(piece(furnishing.label, inside: "polygon")) == polygons.size
}

test "the page draws the very polygons that the rules judged, on the next night too" {
  set_time_limit(120s)
  tab = open_night(24)
  for _ in 0..2 {
    plan = deal(night_number(tab))
    for item, furnishing in Furnishing.all { expect shows(tab, furnishing, plan.dusk[item]) }
    tab.click("Lights out")
    skip_to_dawn(tab)
    for item, furnishing in Furnishing.all {
      expect shows(tab, furnishing, plan.change_of(item)?.after else plan.dusk[item])
    }

    tab.click("Another night")
  }
}

test "the furnishings ride on the snore" {
  tab = start_night()
  at_rest = tab.bounding_box("wardrobe")
  wait(1800ms)
  swollen = tab.bounding_box("wardrobe")
  expect swollen.x < at_rest.x - 20.0 and swollen.y < at_rest.y and swollen.width > at_rest.width
}

test "at night, only what's been caught is marked, and its halo follows it" {
  set_time_limit(120s)
  tab = start_night()
  wait(28s)
  tab.click("round window")
  wait(4200ms)
  expect tab.count(css(".mark, .halo")) == 1
  expect number_in(tab, css(".halo"), "x") == window_edge(tab) - 6.0
  expect tab.value(css("progress")) == "32000"
}
