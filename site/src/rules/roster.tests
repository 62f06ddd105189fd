test "there are forty players, and no two share a name" {
  expect profiles.size == 40
  expect Set.of(profiles.map(each => each.name)).size == 40
}

test "every team has eight players, with a queue jumper and a patient soul among them" {
  for team in Team.all {
    squad = profiles.filter(member => member.team == team)
    expect squad.size == 8
    expect squad.any(member => member.style == :jumper)
    expect squad.any(member => member.style == :patient)
  }
}

test "two players share a color only if they share a team" {
  for player in everyone() {
    expect everyone().all(
      other => (color(other) == color(player)) == (profile(other).team == profile(player).team)
    )
  }
}
