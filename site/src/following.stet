// What brings on a dusk with no button pressed: the address that the page opens at, and other tabs.
import ./address
import ./booking
import ./challenge
import ./game
import ./guestbook
import ./stay

// A night's link gives a single night, and leaves the week alone.
task follow_the_address {
  if address.asked_dare() is some(dare) {
    challenge.begin_or_wait(dare)
  } else if not address.names_a_night() and guestbook.has_week_under_way {
    booking.back_to_the_week()
  }
}

// A tab at dusk follows the week, but waits for a night that's being played elsewhere.
task follow_other_tabs {
  run while game.phase == :dusk and stay.is_behind and not guestbook.is_mid_night

  stay.catch_up()
  booking.next_night()
}
