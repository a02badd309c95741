test "a night has one change of each size on each floor, starting 4.5 seconds apart" {
  set_time_limit(120s)
  changes = deal(each(1..=40)).changes
  changing = changes.map(change => Furnishing.all[change.item])
  expect Set.of(changing.map(furnishing => (furnishing.room.floor, bulk_of(furnishing)))).size == 9
  expect changes.map(change => change.wall) == changing.map(furnishing => furnishing.room.wall)
  expect changes.map(change => Int(change.start)) == List.filled_by(9, turn => turn * 4500)
}

test "any number gives nine changes, each told as one of its furnishing's twists" (number: Int) {
  set_time_limit(120s)
  plan = deal(number)
  expect plan.changes.size == 9
  for change in plan.changes {
    furnishing = Furnishing.all[change.item]
    look = every_look().first_where(look => draw(furnishing, look) == change.before)
      else panic("it has no such look")
    twists = Paint.all.flat_map(paint => twists_of(furnishing, look, paint))
    expect twists.any(
      twist => twist.story == change.story and draw(furnishing, twist.look) == change.after
    )
  }
}

fn every_look() -> List<Look> {
  forms = [(false, false), (false, true), (true, false), (true, true)]
  Paint.all.flat_map(paint => forms.map(((has_detail, uses_leeway)) => Look {
    paint,
    has_detail,
    uses_leeway,
  }))
}

test "a night's number decides all of it" {
  expect deal(5) == deal(5) and deal(5).dusk != deal(6).dusk
}

test "night 24 leaves out a change to the top hat that alters only 334 square units" {
  expect deal(24).change_of(Int(Furnishing.top_hat)) is none
}
