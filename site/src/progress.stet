// How far something has gone from one state to another, in thousandths.

pub const complete = 1000

pub type Progress = Int where 0 <= it <= complete

pub fn between(from: Int, to: Int, progress: Progress) -> Int {
  claim min(from, to) <= result <= max(from, to)
  claim if progress == 0 { result == from }
  claim if progress == complete { result == to }

  from + (to - from) * progress / complete
}

pub proof fn small_step(from: Int, to: Int, earlier: Progress, later: Progress) {
  require earlier <= later <= earlier + complete / 40
  claim (between(from, to, later) - between(from, to, earlier)).abs() <= (to - from).abs() / 40 + 1
}

expect between(100, 200, 250) == 125
expect between(200, -200, 750) == -100
