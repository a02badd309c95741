// A dare that has come by a link. It begins at once, or waits if a week is under way.
import ./booking
import ./dare { Dare }
import ./game
import ./giving_up
import ./guestbook
import ./stay

// The last dare that had to wait, and which dusk that was.
var held: (Dare, Int)? = none

// A dare that's passed over doesn't come back at a later dusk.
pub live waiting: Dare? = if @held is some((dare, dusk)) and dusk == game.dusk_count {
  dare
} else {
  none
}

pub fn begin_or_wait(dare: Dare) {
  if stay.begin(dare.first_night, dare.target) {
    booking.next_night()
  } else {
    @held = (dare, game.dusk_count)
  }
}

pub action take_the_dare() {
  skip if running

  dare = copy @waiting else return
  if copy guestbook.week_under_way is some(asked) {
    is_sure = await giving_up.confirm(asked)
    if not is_sure or not stay.make_way(asked) { return }
  }

  begin_or_wait(dare)
}
