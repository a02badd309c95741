// How the house looks at dusk, and all that will change before dawn.
import ./change { Change }
import ./difference { changed_area, plain_area }
import ./drawing { Drawing }
import ./geometry { Bounds, ticks_per_unit }
import ./night { Time }

// Two changes never come closer than this.
pub const gap = 4 * ticks_per_unit

// `dusk` has a drawing for every furnishing, by its number.
pub type Plan { pub readonly dusk: List<Drawing>, pub readonly changes: List<Change> }
  claim every change in @changes { suits_house(change, @dusk) }
  claim every i, one in @changes {
    every j, other in @changes { i == j or are_apart(one, other) }
  }
  claim every method { identical(@dusk, old @dusk) }

// A change has to begin as its furnishing looks at dusk, and keep clear of all the others.
fn suits_house(change: Change, dusk: [Drawing]) -> Bool {
  dusk.get(change.item) == change.before and every item, drawing in dusk {
    item == change.item or change.reach.is_clear_of(drawing.bounds())
  }
}

fn are_apart(one: Change, other: Change) -> Bool {
  one.item != other.item and one.reach.is_clear_of(other.reach, gap)
}

pub fn Plan.new(take dusk: List<Drawing>) -> Plan {
  claim result.dusk == dusk and result.changes.is_empty()

  Plan { dusk, changes: [] }
}

// Adds the change and returns true, if there's room for it.
pub fn Plan.admit(edit self, change: Change) -> Bool {
  spec has_room = every other in old @changes { are_apart(change, other) }
  claim result == (has_room and suits_house(change, @dusk))
  claim if result { @changes == old @changes + [change] } else { identical(self, old self) }

  if not suits_house(change, @dusk) { return false }
  if not @changes.all(other => are_apart(change, other)) { return false }
  @changes.push(change)
  true
}

pub fn Plan.change_of(self, item: Size) -> read Change? {
  claim (result is none) == @changes.all(change => change.item != item)
  claim every change in @changes { change.item != item or result == change }

  @changes.first_where(change => change.item == item)
}

// How a furnishing looks at some time of the night, with the house at rest.
pub fn Plan.drawing_at(self, item: Size, time: Time) -> Drawing {
  require item < @dusk.size
  claim if time == 0 or @change_of(item) is none { result == @dusk[item] }
  claim if @change_of(item) is some(change) { result == change.drawing_at(time) }
  claim if time == night.length and @change_of(item) is some(change) { result == change.after }

  change = @change_of(item) else return @dusk[item]
  change.drawing_at(time)
}

// At dawn, what's drawn is plainly different from dusk for each furnishing on the list, and just
// the same for the rest.
pub proof fn dawn_shows_the_list(plan: Plan, item: Size) {
  require item < plan.dusk.size

  spec (at_dusk, at_dawn) = (plan.drawing_at(item, 0), plan.drawing_at(item, night.length))
  claim (at_dawn != at_dusk) == plan.changes.any(change => change.item == item)
  claim every change in plan.changes {
    change.item != item or changed_area(at_dusk, at_dawn, change.wall) >= plain_area
  }
}

// A changing furnishing never covers another or goes behind it, whether that one changes or not.
// It doesn't even go where the other has been, or will be.
pub proof fn nothing_hides_a_change(
  plan: Plan,
  changing: Size,
  other: Size,
  time: Time,
  other_time: Time,
) {
  require changing < plan.dusk.size and other < plan.dusk.size and changing != other
  require plan.change_of(changing) is not none
  claim plan.drawing_at(changing, time).fits(space_of(plan, changing))
  claim plan.drawing_at(other, other_time).fits(space_of(plan, other))
  claim space_of(plan, changing).is_clear_of(space_of(plan, other))
  claim if plan.change_of(other) is not none {
    space_of(plan, changing).is_clear_of(space_of(plan, other), gap)
  }
}

// The box that a changing furnishing filled at dusk stays its own, so a press there means only it.
pub proof fn nothing_takes_an_old_place(plan: Plan, change: Change, other: Size) {
  require plan.changes.has(change) and other < plan.dusk.size and other != change.item
  claim plan.dusk.get(change.item) == change.before
  claim change.before.bounds().is_clear_of(space_of(plan, other))
}

spec fn space_of(plan: Plan, item: Size) -> Bounds {
  require item < plan.dusk.size

  plan.change_of(item)?.reach else plan.dusk[item].bounds()
}
