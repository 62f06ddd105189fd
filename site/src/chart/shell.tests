import ../rules/simulation { simulate_morning }
import ./cover { coverings }
import ./playhead { Playhead }
import ./riverbank { riverbank_spots }

// Of all 100000 mornings, these two pile the shell highest.
test "the fullest shells stay clear of the key, the eye and each other" {
  morning = simulate_morning(each(11676, 17603))
  last = morning.frames[180]
  spots = riverbank_spots(morning, Playhead { minute: 180 })
  expect coverings(spots, last.tallies) == []
  for player in everyone().filter(each => not last.line.has(each)) {
    expect spots[player].y > 200.0 and (spots[player] - Point(903.0, 196.0)).length() > 150.0
  }
}
