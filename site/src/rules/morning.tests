import ./samples {
  Scene, cinders, counted_last_drinker, godot, kevin, odd_morning, prudence, short_morning, zip,
}

test "the tallies are those worked out by hand" {
  tallies = short_morning().frames[7].tallies
  expect tallies[prudence] == Tally { waited: 0, drank: 2 }
  expect tallies[zip] == Tally { waited: 3, drank: 2 }
  expect tallies[cinders] == Tally { waited: 6, drank: 1 }
  expect tallies[godot] == Tally { waited: 7, drank: 0 }
  expect tallies[kevin] == Tally { waited: 1, drank: 0 }
  expect tallies.count(tally => tally == Tally {}) == 35
}

test "whoever is at the front waits while the eye is shut" {
  frame = short_morning().frames[4]
  expect frame.drinker() is none and frame.activity(godot) == :waiting
}

test "a blink is counted once however long it lasts, and waking up isn't one" {
  expect short_morning().blinks_until(3) == []
  expect short_morning().blinks_until(4) == [4]
  expect short_morning().blinks_until(7) == [4]
}

test "the last drinker is the plain count's, through blinks and empty lines" (scenes: List<Scene>) {
  morning = odd_morning(scenes)
  for minute in 0..morning.frames.size {
    expect morning.last_drinker(minute) == counted_last_drinker(morning, minute)
  }
}

expect [0, 65, full_time].map(time_of_day) == ["7:00", "8:05", "10:00"]
