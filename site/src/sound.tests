import test_tabs { BrowserTab, open_tab, wait }
import ./helpers/playing { tallies }
import ./helpers/staying { pass_quickly, save_week_at_sunday }

type FakeSpeaker {}

FakeSpeaker is Speaker {
  fn play(self, _note: Note) {}
}

with test_tabs, Speaker = FakeSpeaker {}

fn start_aloud() -> BrowserTab {
  tab = open_tab("/?night=1")
  tab.set_frame_rate(5)
  tab.click("Lights out")
  tab
}

// Each kind of sound begins on a pitch of its own.
fn times_heard(pitch: F64) -> Int {
  Speaker.play.calls.count(call => call.args.note.from == pitch)
}

fn thuds() -> Int { times_heard(120.0) }
fn chimes() -> Int { times_heard(659.3) }

test "he snores in and out, until he's muted" {
  tab = start_aloud()
  wait(5s)
  tab.click("Mute")
  wait(5s)
  expect Speaker.play.calls.map(call => call.args.note.from) == [22.0, 880.0, 22.0]
}

test "a second false alarm on the same furnishing is heard too" {
  tab = start_aloud()
  tab.click("cat")
  wait(3s)
  tab.click("cat")
  expect thuds() == 2
}

// The stove is changing from the start, the alarm clock begins at 4.5 s, and the cat never does.
test "after any guesses, there's been a thud for each false alarm and a chime for each catch" {
  set_time_limit(120s)
  tab = start_aloud()
  for pause in [1s, each(500ms, 2500ms), 2500ms] {
    wait(pause)
    tab.press_in(each("stove", "alarm clock", "cat"), "enter")
    expect tallies(tab) == ["{chimes()} of 9 caught", "{thuds()} of 5 false alarms"]
  }
}

test "winning the week sounds one fanfare" {
  set_time_limit(120s)
  tab = open_tab("/")
  tab.set_frame_rate(4)
  save_week_at_sunday(tab)
  tab.reload()
  expect times_heard(392.0) == 0
  pass_quickly(tab, 7)
  wait(5s)
  expect times_heard(392.0) == 1
}
