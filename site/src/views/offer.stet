// A dare that has come while the player's own week is under way.
import icons { Icon }
import ../challenge
import ../dare { Dare }
import ../guestbook
import ../wording
import ./notices { BackToTheWeek }

pub view Offer(dare: Dare) {
  <p class="lead">{wording.challenge(dare)}</p>
  <div class="stack choice">
    if guestbook.week_under_way is some(week) {
      <p class="notice" role="alert">
        "You're on {week.day().label} of a week already, with a total of {week.total()}."
        " Taking the dare ends that week."
        if week.is_mid_night() { " Either choice fails the night that you've begun." }
      </p>
      <BackToTheWeek/>
    }
    <button class="primary" on.click={challenge.take_the_dare()}>
      <Icon name={icons.moon_star}/>"Take the dare"
    </button>
  </div>
}
