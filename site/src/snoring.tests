import test_tabs { becomes_true, css, open_blank_tab, wait }
import ./helpers/playing { number_in, open_night, skip_to_dawn }

with test_tabs

test "a foghorn snores harder than a whiffler" {
  tab = open_night()

  // At 1.8 s, the breath is just past its peak.
  (label, gape) = each(("Whiffler", 4.3), ("Foghorn", 8.6))
  tab.click(label)
  tab.click("Lights out")
  wait(1800ms)
  expect (number_in(tab, css(".mouth"), "ry") - gape).abs() < 0.2
}

test "less motion means the gentlest snorer, and a replay that waits to be asked for" {
  set_time_limit(120s)
  (is_reduced, label) = each((true, "Whiffler"), (false, "Rumbler"))
  tab = open_blank_tab()
  tab.set_reduced_motion(is_reduced)
  tab.set_frame_rate(5)
  tab.visit("/?night=24")
  expect tab.texts(css("[aria-pressed=true]")) == [label]

  tab.click("Lights out")
  skip_to_dawn(tab)
  expect becomes_true(5s, () => tab.texts(css(".hour")) != ["6:00 am"]) == not is_reduced
  tab.click("The night in a second")
  expect becomes_true(1s, () => tab.texts(css(".hour")) == ["10:00 pm"])
  expect becomes_true(3s, () => tab.texts(css(".hour")) == ["6:00 am"])
}
