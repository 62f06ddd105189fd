import ../rules/roster { everyone }
import ../rules/samples { short_morning, zip }
import ../rules/simulation { simulate_morning }

test "a player goes from the reeds to the back of the line, the eye and then the shell" {
  morning = short_morning()
  stops = [
    (0, reed_spot(zip)),
    (1, place_spot(3)),
    (2, place_spot(1)),
    (3, drinking_spot),
    (7, shell_spot(zip)),
  ]
  for (minute, spot) in stops {
    expect (riverbank_spot(morning, Playhead { minute }, zip) - spot).length() < 0.001
  }
}

test "no two places or perches are on top of each other" {
  var spots = everyone().map(reed_spot) + everyone().map(shell_spot)
  for place in 0..=longest_line { spots.push(place_spot(place)) }
  for i, spot in spots {
    expect spots[..i].all(other => (other - spot).length() > 15.0)
  }
}

test "everyone starts each minute just where they ended the last" {
  morning = simulate_morning(each(1..=5))
  for minute in 1..=180 {
    for player in everyone() {
      ended = riverbank_spot(morning, Playhead { minute: minute - 1 }, player)
      started = riverbank_spot(morning, Playhead { minute, progress: 0.0 }, player)
      expect (started - ended).length() < 0.001
    }
  }
}
