import ./samples { cinders, godot, kevin, prudence, short_morning, zip }

test "drinking decides, then waiting, and equals share a rank in the roster's order" {
  frame = short_morning().frames[7]
  expect standings(frame)[..7] == [zip, prudence, cinders, godot, kevin, 1, 2]
  expect [zip, godot, 1, 2].map(player => rank_of(frame, player).in_words())
    == ["1st", "4th", "joint 6th", "joint 6th"]
}

test "a team's total is that of its own players" {
  rows = team_standings(short_morning().frames[7])
  expect rows.map(each => (each.team, each.total.waited, each.total.drank))
    == [(:bandits, 9, 3), (:saints, 7, 2), (:rovers, 1, 0), (:chancers, 0, 0), (:nudgers, 0, 0)]
  expect rows[1].players == [prudence, godot, 9, 10, 11, 13, 14, 15]
}
