test "joining twice doesn't take a second place" {
  var line = Line.of([4, 5, 6])
  line.join(6, 0)
  line.join(7, 1)
  expect line.players == [4, 7, 5, 6]
}

test "a move shuffles along those in between, in either direction" {
  var line = Line.of([4, 5, 6, 7])
  line.move(3, 1)
  expect line.players == [4, 7, 5, 6]
  line.move(0, 2)
  expect line.players == [7, 5, 4, 6]
}

test "moving up because the drinker left isn't overtaking" {
  (before, after) = (Line.of([4, 5, 6]), Line.of([5, 6]))
  expect overtaken_by(5, before, after) == []
  expect overtakers_of(4, before, after) == []
}

test "cutting in overtakes those behind, except for someone who has only just come" {
  (before, after) = (Line.of([4, 5, 6]), Line.of([4, 9, 5, 6, 8]))
  expect overtaken_by(9, before, after) == [5, 6]
  expect overtaken_by(8, before, after) == []
  expect overtakers_of(6, before, after) == [9]
}

test "a player can pass one rival and be passed by another without changing place" {
  (before, after) = (Line.of([4, 5, 6]), Line.of([6, 5, 4]))
  expect overtaken_by(5, before, after) == [4]
  expect overtakers_of(5, before, after) == [6]
}
