import ./helpers/samples { accepted, black, proposal, square }

test "a change is accepted from 400 square units up" {
  // The square is 30 units tall, so moving it by 6 alters 360, and moving it by 9 alters 540.
  expect Change.accept(proposal(0, square(0, 0, 300), square(0, 0, 300))) is none
  expect Change.accept(proposal(0, square(0, 0, 300), square(60, 0, 300))) is none
  expect Change.accept(proposal(0, square(0, 0, 300), square(90, 0, 300)))?.area == 540

  // This one is 20 by 20, so a speck of one square unit is enough to spoil its repainting.
  (dark, light) = (square(0, 0, 200, black), square(0, 0, 200))
  expect Change.accept(proposal(0, dark, light))?.area == 400
  speck = square(0, 0, 10).shapes
  specked = [dark, light].map(drawing => Drawing { shapes: drawing.shapes + speck })
  expect Change.accept(proposal(0, specked[0], specked[1])) is none
}

test "a change that couldn't be made gradually is refused" {
  expect Change.accept(proposal(0, square(0, 0, 300), Drawing { shapes: [] })) is none
}

test "a change waits for its start, takes 48 seconds and then stays" {
  change = accepted(0, square(0, 0, 300), square(800, 0, 300), start: 10_000)
  expect change.drawing_at(10_000) == square(0, 0, 300)
  expect change.drawing_at(22_000) == square(200, 0, 300)
  expect change.drawing_at(58_000) == square(800, 0, 300)
  expect change.drawing_at(70_000) == square(800, 0, 300)
}
