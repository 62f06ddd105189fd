import ../rules/roster { everyone }
import ../rules/samples { short_morning, zip }

test "a player goes from the reeds to the back of the line, the eye and then the shell" {
  morning = short_morning()
  stops = [
    (0, reed_spot(zip)),
    (1, place_spot(3)),
    (2, place_spot(1)),
    (3, drinking_spot),
    (7, shell_spot(zip)),
  ]
  for (minute, spot) in stops {
    expect (riverbank_spot(morning, Playhead { minute }, zip) - spot).length() < 0.001
  }
}

test "no two places or perches are on top of each other" {
  var spots = everyone().map(reed_spot) + everyone().map(shell_spot)
  for place in 0..=longest_line { spots.push(place_spot(place)) }
  for i, spot in spots {
    expect spots[..i].all(other => (other - spot).length() > 15.0)
  }
}
