import test_tabs { BrowserTab, open_tab, wait }

type FakeSpeaker {}

FakeSpeaker is Speaker {
  fn play(self, _note: Note) {}
}

with test_tabs, Speaker = FakeSpeaker {}

fn start_aloud() -> BrowserTab {
  tab = open_tab("/?night=1")
  tab.set_frame_rate(5)
  tab.click("Lights out")
  tab
}

// Each kind of sound begins on a pitch of its own.
fn times_heard(pitch: F64) -> Int {
  Speaker.play.calls.count(call => call.args.note.from == pitch)
}

fn thuds() -> Int { times_heard(120.0) }

test "he snores in and out, until he's muted" {
  tab = start_aloud()
  wait(5s)
  tab.click("Mute")
  wait(5s)
  expect Speaker.play.calls.map(call => call.args.note.from) == [22.0, 880.0, 22.0]
}

test "a second false alarm on the same furnishing is heard too" {
  tab = start_aloud()
  tab.click("cat")
  wait(3s)
  tab.click("cat")
  expect thuds() == 2
}
