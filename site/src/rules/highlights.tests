import ./samples { cinders, godot, kevin, prudence, short_morning, zip }

fn told(hero: Player, now: Int) -> Text? {
  moment = try big_moment(short_morning(), hero, now)
  "{moment.minute}, {moment.from} to {moment.to}: {moment.call()}"
}

test "the big moment is the most dramatic so far, and the earliest of equals" {
  expect told(zip, 7) == "2, 3 to 1: Zip Malone gets past Cinders and 1 other."
  expect told(godot, 3) == "2, 1 to 2: Godot is overtaken by Zip Malone."
  expect told(godot, 4) == "4, 2 to 0: Godot gets past Zip Malone and 1 other."
}

test "a player with no overtaking still has a moment" {
  expect told(prudence, 7) == "1, 0 to 0: Prudence drinks, and overtakes nobody to do it."
  expect told(cinders, 1) == "1, 2 to 2: Cinders stands in line."
}

test "a player who hasn't arrived gets a preview" {
  expect told(kevin, 0) == "7, 3 to 2: Just Kevin stands in line."
}
