import ../rules/samples { short_morning }

test "an ordinary minute takes a beat, and a blink's takes four and a half" {
  tape = Tape(short_morning())
  start = Playhead { minute: 0 }
  expect tape.advanced(start, 0.0) == start
  expect tape.advanced(start, 2.5) == Playhead { minute: 3, progress: 0.5 }
  expect tape.advanced(start, 5.25) == Playhead { minute: 4, progress: 0.5 }
  expect tape.beat_at(Playhead { minute: 4, progress: 0.5 }) == 5.25
}

test "the tape stops at its end" {
  expect Tape(short_morning()).advanced(Playhead { minute: 6 }, 500.0) == Playhead { minute: 7 }
}

test "a frame that takes no time leaves the clock alone, at either end of a minute" {
  now = Playhead { minute: each(1..=7), progress: each(0.0, 1.0) }
  expect Tape(short_morning()).advanced(now, 0.0) == now
}
