// What's happened to the week while the player wasn't looking, and the way back to it.
import icons { Icon }
import ../booking
import ../game
import ../guestbook
import ../stay
import ../week { Week }
import ../wording

pub view Notices(week: Week) {
  if stay.is_behind {
    <div class="stack choice">
      <p class="notice" role="alert">
        "This tab has fallen behind your week."
        if week.is_mid_night() { " What you catch here no longer counts." }
        if guestbook.is_mid_night {
          " Going back now would leave the night that another tab has begun."
        }
      </p>
      <BackToTheWeek/>
    </div>
  } else if game.phase == :dusk and stay.last_night is some(night) and night.outcome == :left {
    <p class="notice" role="alert">"{wording.result_of(night)} A candle went out."</p>
  }
  if guestbook.is_unsaved {
    <p class="notice" role="alert">
      "Nothing can be saved, so this week lasts until the page closes."
    </p>
  }
}

pub view BackToTheWeek() {
  <button on.click={booking.back_to_the_week()}>
    <Icon name={icons.calendar_days}/>"Back to the week"
  </button>
}
