import test_tabs { css, wait }
import ./helpers/playing { figure, skip_to_dawn, start_night }
import ./wording { seconds_text }

expect [1, 949, 950, 1949, 1950, 10_000, 95_999].map(delay => points_after(delay))
  == [100, 100, 99, 99, 98, 90, 4]

test "at any time, a catch loses a point for each whole second that the table shows" {
  for delay in 1..night.length {
    shown = seconds_text(delay).cut('.').0.to_int() else panic("it has no whole seconds")
    expect points_after(delay) == 100 - shown
  }
}

test "two catches and a double click on the cat score 158, then and at dawn" with test_tabs {
  set_time_limit(120s)
  tab = start_night()
  expect figure(tab, "score") == "0"
  for (pause, label, score) in [
    (10s, "stove", "90"),
    (2s, "alarm clock", "183"),
    (1s, "cat", "158"),
    (400ms, "cat", "158"),
  ] {
    wait(pause)
    tab.click(label)
    expect figure(tab, "score") == score
  }

  skip_to_dawn(tab)
  expect figure(tab, "score") == "158"
  expect tab.texts(css(".ledger tbody tr > :last-child"))
    == ["93", "90", "0", "0", "0", "0", "0", "0", "0"]
}

test "a negative sum scores 0, and still counts against a later catch" with test_tabs {
  set_time_limit(120s)
  tab = start_night()
  wait(2s)
  tab.click("cat")
  expect figure(tab, "score") == "0"
  wait(8s)
  tab.click("stove")
  expect figure(tab, "score") == "65"
}
