import test_tabs { css, wait }
import ../playing { open_night, piece }

with test_tabs

test "a click counts if the snore carries the furnishing off before the button comes up" {
  set_time_limit(120s)
  tab = open_night()
  tab.click("Foghorn")
  tab.click("Lights out")
  wait(21_900ms)
  pressed_at = tab.bounding_box(piece("top hat"))
  tab.hover(piece("top hat"))
  tab.pointer_down()
  wait(600ms)
  expect tab.bounding_box(piece("top hat")).y > pressed_at.y + pressed_at.height / 2.0
  tab.pointer_up()
  expect tab.texts(css(".news")) == ["You caught the top hat!"]
}
