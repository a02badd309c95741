// What the page's address asks for.
import router
import ./dare { Dare, read_dare }

pub fn names_a_night() -> Bool { router.query("night") is not none }

// A single night outranks a week.
pub fn asked_dare() -> Dare? {
  if names_a_night() { none } else { read_dare(router.query("week"), router.query("beat")) }
}

// The night to open with, as in "?night=12" or "?week=12".
pub fn asked_number() -> Int? {
  if asked_dare() is some(dare) { dare.first_night } else { router.query("night")?.to_int() }
}

// Otherwise a reload would bring back the night or the week that a link had asked for.
pub fn forget_what_was_asked() { router.replace("/") }
