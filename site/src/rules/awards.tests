import ./samples { short_morning }

test "the short morning's prizes are those worked out by hand" {
  expect awards(short_morning()).map(prize => "{prize.title}: {prize.winner}, {prize.citation}")
    == [
      "The Golden Tear: Zip Malone, drank for 2 minutes",
      "Patience of a Saint: Godot, waited 7 minutes",
      "Sharpest Elbows: Zip Malone, 2 deliberate overtakes",
      "The Salt Cellar: Ember Bandits, drank for 3 minutes",
    ]
}
