import ./roster { everyone }
import ./samples { Scene, counted_tally, left_behind, odd_morning, short_morning }
import ./simulation { simulate_morning }

test "the short morning's prizes are those worked out by hand" {
  expect awards(short_morning()).map(prize => "{prize.title}: {prize.winner}, {prize.citation}")
    == [
      "The Golden Tear: Zip Malone, drank for 2 minutes",
      "Patience of a Saint: Godot, waited 7 minutes",
      "Sharpest Elbows: Zip Malone, 2 deliberate overtakes",
      "The Salt Cellar: Ember Bandits, drank for 3 minutes",
    ]
}

fn expect_fair_prizes(morning: Morning) {
  end = morning.frames.size - 1
  tallies = everyone().map(player => counted_tally(morning, end, player))
  open_frames = morning.frames[1..].filter(frame => frame.eye == :open)
  passes = everyone()
    .map(player => open_frames.sum(frame => left_behind(morning, frame.minute, player).size))
  [tear, patience, elbows, cellar] = awards(morning) else panic("there aren't four prizes")
  expect_won_by_most(tear, tallies.map(tally => tally.drank))
  expect_won_by_most(patience, tallies.map(tally => tally.waited))
  expect_won_by_most(elbows, passes)

  totals = Team.all.map(
    team => everyone()
      .filter(player => profile(player).team == team)
      .sum(player => tallies[player].drank)
  )
  expect totals.max() == totals[Int(cellar.team)] and totals.max() == figure_in(cellar)
  expect cellar.winner == cellar.team.title
}

fn expect_won_by_most(prize: Award, scores: [Int]) {
  winner = everyone().first_where(player => name(player) == prize.winner) else panic("nobody won")
  expect scores.max() == scores[winner] and scores.max() == figure_in(prize)
  expect prize.team == profile(winner).team
}

fn figure_in(prize: Award) -> Int? {
  prize.citation.words().list().filter_map(word => word.to_int()).first()
}

test "each prize goes to whoever did the most, and cites their figure" {
  expect_fair_prizes(simulate_morning(each(1..=10)))
}

test "the prizes are fair even in a morning that makes no sense" (scenes: [Scene]) {
  expect_fair_prizes(odd_morning(scenes))
}

test "a tie for patience goes to whoever is lower in the standings" {
  morning =
    odd_morning([Scene { regulars: [0, 1], eye: :shut }, Scene { regulars: [0], eye: :open }])
  expect awards(morning)[..2].map(prize => prize.winner) == ["Zip Malone", "Honest Ed"]
}
