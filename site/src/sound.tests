import test_tabs { open_tab, wait }

type FakeSpeaker {}

FakeSpeaker is Speaker {
  fn play(self, _note: Note) {}
}

with test_tabs, Speaker = FakeSpeaker {}

test "he snores in and out, until he's muted" {
  tab = open_tab("/?night=1")
  tab.set_frame_rate(5)
  tab.click("Lights out")
  wait(5s)
  tab.click("Mute")
  wait(5s)
  expect Speaker.play.calls.map(call => call.args.note.from) == [22.0, 880.0, 22.0]
}
