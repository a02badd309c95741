// The things that could happen to a furnishing in a night.
import ./furnishings { Furnishing }
import ./look { Look, Paint }

// How the furnishing would look at dawn, and what to say about it.
pub data Twist { look: Look, story: Text }

// A twist may be too slight to see, as when the new paint is like the old. Change.accept weeds
// those out.
pub fn twists_of(furnishing: Furnishing, look: Look, new_paint: Paint) -> List<Twist> {
  var twists: List<Twist> = [repainted(look, new_paint), reshaped(furnishing, look)]
  if moving_story(furnishing, look) is some(story) {
    twists.push(Twist { look: Look { ..look, uses_leeway: not look.uses_leeway }, story })
  }

  twists
}

fn repainted(look: Look, paint: Paint) -> Twist {
  Twist { look: Look { ..look, paint }, story: "turned from {look.paint.name} to {paint.name}" }
}

fn reshaped(furnishing: Furnishing, look: Look) -> Twist {
  (gained, lost) = furnishing.detail_stories()
  story = if look.has_detail { lost } else { gained }
  Twist { look: Look { ..look, has_detail: not look.has_detail }, story }
}

fn moving_story(furnishing: Furnishing, look: Look) -> Text? {
  match furnishing.leeway {
    :stays => none
    :shrinks => if look.uses_leeway { "grew" } else { "shrank" }
    :creeps(_) => if look.uses_leeway { "crept to the left" } else { "crept to the right" }
  }
}
