// The page as a whole.
import test_tabs { open_tab, wait }
import ./helpers/playing { open_night, tallies }

with test_tabs

test "any address gives a night to play" {
  tab = open_tab(each("/", "/?night=soon", "/?night=-3", "/?night=9223372036854775807"))
  tab.click("Lights out")
  expect tallies(tab) == ["0 of 9 caught", "0 of 5 false alarms"]
}

test "the sound stays off after a reload, and a night can be played with it on" {
  tab = open_night()
  tab.reload()
  tab.click("Unmute")
  expect tab.is_visible("Mute")

  tab.click("Lights out")
  wait(3s)
  for label in ["stove", "cat"] { tab.click(label) }
  expect tallies(tab) == ["1 of 9 caught", "1 of 5 false alarms"]
}

test "random play doesn't break the page" {
  set_time_limit(120s)
  open_night().run_random_steps(30)
}
