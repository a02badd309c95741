// One furnishing's slow change from one drawing to another.
import ./color { Color }
import ./difference { changed_area, plain_area }
import ./drawing { Drawing }
import ./geometry { Bounds }
import ./night { Start, Time }
import ./progress { Progress, complete }

// A change that the game has yet to accept. `item` is the furnishing's number, `wall` is the color
// behind it, and `story` says what happens, as in "lost its arms".
pub data Proposal {
  item: Size,
  before: Drawing,
  after: Drawing,
  wall: Color,
  start: Start,
  story: Text,
}

// `reach` is a box that the furnishing stays in all night, and `area` is how much of it changes.
pub type Change {
  pub readonly item: Size,
  pub readonly before: Drawing,
  pub readonly after: Drawing,
  pub readonly wall: Color,
  pub readonly start: Start,
  pub readonly story: Text,
  pub readonly reach: Bounds,
  pub readonly area: Int,
}
  // The beginning and the end are plainly different, so nobody hunts for a change that isn't there.
  claim @area == changed_area(@before, @after, @wall) and @area >= plain_area
  claim @before != @after
  claim @before.pairs_with(@after) and @before.fits(@reach) and @after.fits(@reach)

pub fn Change.accept(proposal: Proposal) -> Change? {
  spec is_plain = changed_area(proposal.before, proposal.after, proposal.wall) >= plain_area
  claim (result is not none) == (is_plain and proposal.before.pairs_with(proposal.after))

  Proposal { item, before, after, wall, start, story } = proposal
  area = changed_area(before, after, wall)
  if area < plain_area or not before.pairs_with(after) { return none }
  reach = before.bounds().joined(after.bounds())
  Change { item, before, after, wall, start, story, reach, area }
}

pub fn Change.progress_at(self, time: Time) -> Progress {
  ((time - @start) * complete / night.change_length).clamp(0, complete)
}

pub fn Change.drawing_at(self, time: Time) -> Drawing {
  claim result.fits(@reach)
  claim if time <= @start { result == @before }
  claim if time == night.length { result == @after }

  @before.toward(@after, @progress_at(time))
}
