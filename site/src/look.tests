import ./art/sketch { at }
import ./geometry { Bounds }
import ./rooms { room_height }

fn every_form(furnishing: Furnishing) -> List<Drawing> {
  [(false, false), (false, true), (true, false), (true, true)].map(
    ((has_detail, uses_leeway)) => draw(furnishing, Look { paint: :red, has_detail, uses_leeway })
  )
}

fn space_for(furnishing: Furnishing) -> Bounds {
  forms = every_form(furnishing)
  var space = forms[0].bounds()
  for form in forms { space = space.joined(form.bounds()) }
  space
}

test "each of a furnishing's forms can turn into the others" {
  forms = every_form(each(Furnishing.all))
  expect forms.all(form => form.pairs_with(forms[0]))
}

test "a furnishing stays in its room" {
  furnishing = each(Furnishing.all)
  (room, space) = (furnishing.room, space_for(furnishing))
  (low, high) = (at(room.left, room.floor.base), at(room.right, room.floor.base + room_height))
  expect low.x <= space.left and space.right <= high.x
  expect high.y <= space.top and space.bottom <= low.y
}

test "no two furnishings overlap, however they look" {
  spaces = Furnishing.all.map(space_for)
  var clashes = List<(Furnishing, Furnishing)>()
  for i, one in Furnishing.all {
    for j in 0..i {
      if not spaces[i].is_clear_of(spaces[j]) { clashes.push((one, Furnishing.all[j])) }
    }
  }

  expect clashes == []
}
