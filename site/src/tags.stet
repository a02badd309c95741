// Where the tags go at dawn. Each says how long its change took to catch, and mustn't hide another.
import ./change { Change }
import ./geometry { Bounds, ticks_per_unit }

// A tag's size, with its outline.
const width = 68 * ticks_per_unit
const height = 24 * ticks_per_unit

// A tag stands this far from its own change, which puts it across that change's frame.
const offset = 2 * ticks_per_unit

// Where it can, it keeps this far from the other changes, so that it's clear whose it is.
const near = 8 * ticks_per_unit

// A box for each change's tag, in the same order. There's none for a change that's hemmed in.
pub fn place_tags(changes: [Change]) -> List<Bounds?> {
  claim result.size == changes.size
  claim are_well_placed(result, changes)

  var tags = List<Bounds?>()
  for at, change in changes {
    invariant tags.size == at and are_well_placed(tags, changes)

    free = spots_round(change.reach).filter(spot => is_free(spot, changes, tags))
    tags.push(free.min_by(spot => changes.count(other => not spot.is_clear_of(other.reach, near))))
  }

  tags
}

// Each tag is beside its own change, and covers no change and no other tag.
spec fn are_well_placed(tags: [Bounds?], changes: [Change]) -> Bool {
  require tags.size <= changes.size

  every i, tag in tags {
    if tag is some(box) {
      not box.is_clear_of(changes[i].reach, near)
        and changes.all(change => box.is_clear_of(change.reach))
        and every j, other in tags { i == j or other is not some(taken) or box.is_clear_of(taken) }
    }
  }
}

fn is_free(spot: Bounds, changes: [Change], tags: [Bounds?]) -> Bool {
  changes.all(change => spot.is_clear_of(change.reach))
    and tags.all(tag => tag is not some(taken) or spot.is_clear_of(taken))
}

// The best comes first: under the middle, then over it, beside it, and toward a corner.
fn spots_round(reach: Bounds) -> List<Bounds> {
  require reach.width() >= 0 and reach.height() >= 0
  claim result.all(spot => not spot.is_clear_of(reach, near))

  (middle, level) = (reach.center().x - width / 2, reach.center().y - height / 2)
  (under, over) = (reach.bottom + offset, reach.top - offset - height)
  (before, past) = (reach.left - offset - width, reach.right + offset)
  [
    spot_at(middle, under), spot_at(middle, over), spot_at(past, level), spot_at(before, level),
    spot_at(reach.left - width / 2, under), spot_at(reach.right - width / 2, under),
    spot_at(reach.left - width / 2, over), spot_at(reach.right - width / 2, over),
  ]
}

fn spot_at(left: Int, top: Int) -> Bounds {
  Bounds { left, top, right: left + width, bottom: top + height }
}
