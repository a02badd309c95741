// Times the screen's frames, in milliseconds.

// A hidden tab gets no frames, so a long gap counts as a short one.
const longest_gap = 250

pub type Stopwatch { last_frame: Int }

pub fn Stopwatch.start() -> Stopwatch { Stopwatch { last_frame: await frame_time() } }

// Waits for a frame, and returns how long it's been since the one before.
pub fn Stopwatch.next_frame(edit self) -> Int {
  now = await frame_time()
  (now - replace(edit @last_frame, now)).clamp(0, longest_gap)
}

fn frame_time() -> Int {
  (await Window.next_frame()).round().to_int() else panic("a frame's time isn't finite")
}
