// What the page's address asks for. All of the page's dealings with the router are here.
import router
import ./dare { Dare, read_dare }

pub fn names_a_night() -> Bool { router.query("night") is not none }

// A single night outranks a week.
pub fn asked_dare() -> Dare? {
  if names_a_night() { none } else { read_dare(router.query("week"), router.query("beat")) }
}

// The night to open with, as in "?night=12" or "?week=12".
pub fn asked_number() -> Int? {
  if asked_dare() is some(dare) { dare.first_night } else { router.query("night")?.to_int() }
}

// Otherwise a reload would bring back the night or the week that a link had asked for.
pub fn forget_what_was_asked() { router.replace("/") }

// After a reload, the router keeps scrolling back to where the old page was, until a link is
// followed. One to this very address adds nothing to the history.
task forget_old_scroll {
  await next_draw()
  if Href.on_this_site(router.url) is some(here) { router.push(here) }
}
