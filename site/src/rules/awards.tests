import ./roster { everyone, profile }
import ./samples {
  Scene, counted_champions, counted_tally, left_behind, odd_morning, short_morning,
}
import ./season { Matchday }
import ./simulation { simulate_morning }

fn names_on(prize: Award) -> Text { prize.winners.map(each => each.name()).join(", ") }

test "the short morning's prizes are those worked out by hand" {
  expect awards(short_morning()).map(prize => "{prize.title}: {names_on(prize)}, {prize.citation}")
    == [
      "The Golden Tear: Zip Malone, drank for 2 minutes",
      "Patience of a Saint: Godot, waited 7 minutes",
      "Sharpest Elbows: Zip Malone, 2 deliberate overtakes",
      "The Salt Cellar: Ember Bandits, drank for 3 minutes",
    ]
}

fn expect_fair_prizes(morning: Morning) {
  end = morning.frames.size - 1
  tallies = everyone().map(player => counted_tally(morning, end, player))
  open_frames = morning.frames[1..].filter(frame => frame.eye == :open)
  passes = everyone()
    .map(player => open_frames.sum(frame => left_behind(morning, frame.minute, player).size))
  [tear, patience, elbows, cellar] = awards(morning) else panic("there aren't four prizes")
  expect_won_by_most(tear, tallies.map(tally => tally.drank))
  expect_won_by_most(patience, tallies.map(tally => tally.waited))
  expect_won_by_most(elbows, passes)
  expect names_on(tear)
    == counted_champions(morning, end).map(player => Text(name(player))).join(", ")
  expect patience.winners.size == 1 and elbows.winners.size == 1

  totals = Team.all.map(team => {
    players = everyone().filter(player => profile(player).team == team)
    (players.sum(player => tallies[player].drank), players.sum(player => tallies[player].waited))
  })

  best = Team.all.filter(team => totals.all(total => total <= totals[Int(team)]))
  expect cellar.winners == best.map(team => Winner.team(team))
  expect cellar.winners.map(each => (each.name(), each.color()))
    == best.map(team => (Text(team.title), team.color))
  expect figure_in(cellar) == totals[Int(best[0])].0
}

fn expect_won_by_most(prize: Award, scores: [Int]) {
  for named in prize.winners {
    player = everyone().first_where(each => name(each) == named.name()) else panic("nobody won")
    expect scores.max() == scores[player] and scores.max() == figure_in(prize)
    expect named == :player(player) and named.color() == profile(player).team.color
  }
}

fn figure_in(prize: Award) -> Int? {
  prize.citation.words().list().filter_map(word => word.to_int()).first()
}

test "each prize goes to whoever did the most, and cites their figure" {
  expect_fair_prizes(simulate_morning(each(1..=10)))
}

test "the prizes are fair even in a morning that makes no sense" (scenes: [Scene]) {
  expect_fair_prizes(odd_morning(scenes))
}

test "a tie for patience goes to whoever is lower in the standings" {
  morning =
    odd_morning([Scene { regulars: [0, 1], eye: :shut }, Scene { regulars: [0], eye: :open }])
  expect awards(morning)[..2].map(names_on) == ["Zip Malone", "Honest Ed"]
}

test "a dead heat shares the Golden Tear and the Salt Cellar, and neither of the other prizes" {
  morning = odd_morning([
    Scene { regulars: [0, 2], eye: :shut },
    Scene { regulars: [2, 0], eye: :open },
    Scene { regulars: [0, 2], eye: :open },
  ])
  expect awards(morning).map(prize => "{names_on(prize)}: {prize.citation}") == [
    "Zip Malone, Deacon: drank for 1 minute each",
    "Deacon: waited 2 minutes",
    "Zip Malone: 1 deliberate overtake",
    "Ember Bandits, Azure Saints: drank for 1 minute each",
  ]
}

test "a longer wait settles both titles, and a tie for elbows goes to the higher in the standings" {
  morning = odd_morning([
    Scene { regulars: [2, 0], eye: :open },
    Scene { regulars: [0, 2], eye: :open },
    Scene { regulars: [2], eye: :shut },
  ])
  expect overtakes(morning, 0) == 1 and overtakes(morning, 14) == 1
  expect awards(morning).map(names_on) == ["Deacon", "Deacon", "Deacon", "Azure Saints"]
}

fn honors_after(number: Int) -> List<Text> {
  season_honors(Matchday(number).season_at(180))
    .map(prize => "{prize.title}: {names_on(prize)}, {prize.citation}")
}

test "a season's honors go to the most points, and equals share either" {
  expect honors_after(5)
    == ["Season 1 champions: Azure Saints, 62 points", "Player of the Season: Julep, 14 points"]
  expect honors_after(40)[0]
    == "Season 8 champions: Orchid Nudgers, Verdigris Rovers, 43 points each"
  expect honors_after(45)[1] == "Player of the Season: Lucy Fur, Custard, Dawdle, 11 points each"
}
