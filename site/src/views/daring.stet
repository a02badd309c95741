// Copying a link for a friend.
import browser
import icons { Icon }
import widgets/toasts
import ../dare { query_for }
import ../game
import ../stay
import ../week { Week }

pub type Subject = night | week

// The latest link, if the browser wouldn't copy it.
var uncopied: (Subject, Text)? = none

pub view DareToNight() {
  <button class="ghost small" on.click={copy_link(:night, "night={game.number}")}>
    <Icon name={icons.link}/>"Dare a friend"
  </button>
}

pub view DareToWeek(week: Week) {
  <UncopiedLink subject={:week}/>
  <button on.click={copy_link(:week, query_for(week))}>
    <Icon name={icons.link}/>"Dare a friend to this week"
  </button>
}

pub view UncopiedLink(subject: Subject) {
  if @uncopied is some((about, link)) and about == subject {
    <p class="link" role="alert">"Send them this link: {link}"</p>
  }
}

// Its toast goes when it's stopped, so there's never more than one.
action copy_link(subject: Subject, query: Text) {
  restart if running

  link = "{window.location.origin}{window.location.pathname}?{query}"
  @uncopied = if await Clipboard.write(link) { none } else { (subject, link) }
  if @uncopied is none {
    _ = await toasts.show_with_button(
      "Copied a link to this {subject.name}.",
      "OK",
      kind: :success,
      duration: 5s,
    )
  }
}

// A week's summary can show at dusk, and then it's still dusk when the player moves on.
task forget_the_link {
  restart on game.phase, stay.week

  copy_link.stop()
  @uncopied = none
}
