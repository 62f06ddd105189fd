import ../rules/morning { Tally }
import ../rules/samples { short_morning, zip }
import ../rules/simulation { simulate_morning }
import ./cover { Landed, coverings }

test "a player goes from the reeds to the back of the line, the eye and then the shell" {
  morning = short_morning()
  stops = [
    (0, reed_spot(zip)),
    (1, place_spot(3)),
    (2, place_spot(1)),
    (3, drinking_spot),
    (7, perches(morning)[zip]),
  ]
  for (minute, spot) in stops {
    expect (riverbank_spots(morning, Playhead { minute })[zip] - spot).length() < 0.001
  }
}

test "no two places or perches are on top of each other" {
  var spots = everyone().map(reed_spot) + perches(simulate_morning(each(1..=5)))
  for place in 0..=longest_line { spots.push(place_spot(place)) }
  for i, spot in spots {
    expect spots[..i].all(other => (other - spot).length() > 15.0)
  }
}

test "everyone starts each minute just where they ended the last" {
  morning = simulate_morning(each(1..=5))
  for minute in 1..=180 {
    ended = riverbank_spots(morning, Playhead { minute: minute - 1 })
    started = riverbank_spots(morning, Playhead { minute, progress: 0.0 })
    expect everyone().all(player => (started[player] - ended[player]).length() < 0.001)
  }
}

test "every butterfly in line stands past the end of its lane, so no ribbon doubles back" {
  for place in 0..=longest_line { expect place_spot(place).x >= lane_end(place).x }
}

test "no left wing in the line covers a neighbor, whoever holds each place" {
  wing = Tally { waited: each(30, 90, 140, 180) }
  (waited, drank) = each((180, 0), (170, 5), (16, 17), (8, 10), (3, 17), (0, 0))
  for place in 0..=longest_line {
    for other in 0..=longest_line {
      if other == place { continue }
      neighbor = Landed { spot: place_spot(other), tally: Tally { waited, drank } }
      expect not Landed { spot: place_spot(place), tally: wing }.covers(neighbor)
    }
  }
}

test "late in any morning, no left wing covers anyone, in the line or on the shell" (seed: u16) {
  morning = simulate_morning(seed)
  for minute in [150, 180] {
    spots = riverbank_spots(morning, Playhead { minute })
    expect coverings(spots, morning.frames[minute].tallies) == []
  }
}
