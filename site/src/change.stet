// One furnishing's slow change from one drawing to another.
import ./color { Color }
import ./difference { changed_area, plain_area }
import ./drawing { Drawing }
import ./geometry { Bounds }
import ./night { Start, Time }
import ./progress { Progress, complete, small_step }

// A change that the game has yet to accept. `item` is the furnishing's number, `wall` is the color
// behind it, and `story` says what happens, as in "lost its arms".
pub data Proposal {
  item: Size,
  before: Drawing,
  after: Drawing,
  wall: Color,
  start: Start,
  story: Text,
}

// `reach` is a box that the furnishing stays in all night, and `area` is how much of it changes.
pub type Change {
  pub readonly item: Size,
  pub readonly before: Drawing,
  pub readonly after: Drawing,
  pub readonly wall: Color,
  pub readonly start: Start,
  pub readonly story: Text,
  pub readonly reach: Bounds,
  pub readonly area: Int,
}
  // The beginning and the end are plainly different, so nobody hunts for a change that isn't there.
  claim @area == changed_area(@before, @after, @wall) and @area >= plain_area
  claim @before != @after
  claim @before.pairs_with(@after) and @before.fits(@reach) and @after.fits(@reach)
  claim @reach == @before.bounds().joined(@after.bounds())
  claim @reach.left <= @reach.right and @reach.top <= @reach.bottom

pub fn Change.accept(proposal: Proposal) -> Change? {
  spec is_plain = changed_area(proposal.before, proposal.after, proposal.wall) >= plain_area
  claim (result is not none) == (is_plain and proposal.before.pairs_with(proposal.after))

  // What's accepted is the very change that was proposed.
  claim if result is some(change) {
    (change.item, change.before, change.after) == (proposal.item, proposal.before, proposal.after)
      and (change.wall, change.start, change.story)
        == (proposal.wall, proposal.start, proposal.story)
  }

  Proposal { item, before, after, wall, start, story } = proposal
  area = changed_area(before, after, wall)
  if area < plain_area or not before.pairs_with(after) { return none }
  reach = before.bounds().joined(after.bounds())
  Change { item, before, after, wall, start, story, reach, area }
}

pub fn Change.progress_at(self, time: Time) -> Progress {
  claim if time <= @start { result == 0 }
  claim (result == complete) == (time >= @start + night.change_length)

  ((time - @start) * complete / night.change_length).clamp(0, complete)
}

pub fn Change.drawing_at(self, time: Time) -> Drawing {
  claim result.fits(@reach)
  claim if time <= @start { result == @before }
  claim if time >= @start + night.change_length { result == @after }

  @before.toward(@after, @progress_at(time))
}

// Nothing jumps: in a second, a corner goes a fortieth of its way at most, give or take a tick.
pub proof fn creeps(change: Change, shape: Size, corner: Size, earlier: Time, later: Time) {
  require shape < change.before.shapes.size and corner < change.before.shapes[shape].corners.size
  require earlier <= later <= earlier + 1000

  spec from = change.before.shapes[shape].corners[corner]
  spec to = change.after.shapes[shape].corners[corner]
  spec was = change.drawing_at(earlier).shapes[shape].corners[corner]
  spec now = change.drawing_at(later).shapes[shape].corners[corner]
  claim (now.x - was.x).abs() <= (to.x - from.x).abs() / 40 + 1
  claim (now.y - was.y).abs() <= (to.y - from.y).abs() / 40 + 1

  small_step(from.x, to.x, change.progress_at(earlier), change.progress_at(later))
  small_step(from.y, to.y, change.progress_at(earlier), change.progress_at(later))
}
