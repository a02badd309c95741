import ./look { draw }

test "the armchair's twists are told as they happen" {
  twists = twists_of(:armchair, Look { paint: :red }, :blue)
  expect twists.map(twist => twist.story) == ["turned from red to blue", "lost its arms", "shrank"]
  expect twists.map(twist => draw(:armchair, twist.look).bounds().width()) == [1120, 800, 806]
}

test "a story of moving or growing agrees with the drawings" {
  (furnishing, look) = (each(Furnishing.all), Look { paint: :red, uses_leeway: each(true, false) })
  twist = twists_of(furnishing, look, :blue).get(2) else return
  (before, after) = (draw(furnishing, look).bounds(), draw(furnishing, twist.look).bounds())
  expect twist.story
    == if after.height() > before.height() {
      "grew"
    } else if after.height() < before.height() {
      "shrank"
    } else if after.left < before.left {
      "crept to the left"
    } else {
      "crept to the right"
    }
}
