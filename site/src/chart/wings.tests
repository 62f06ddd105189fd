import ../rules/samples { cinders, short_morning }

test "every minute adds the same area" (minutes: u8) {
  expect wing_scale(F64(minutes)).powi(2).is_near(F64(minutes) * wing_scale(1.0).powi(2), 1e-9)
}

test "only the wing for what a player is doing grows during a minute" {
  morning = short_morning()
  expect wings_at(morning, Playhead { minute: 6, progress: 0.5 }, cinders)
    == Wings { waited: 5.5, drank: 0.0 }
  expect wings_at(morning, Playhead { minute: 7, progress: 0.25 }, cinders)
    == Wings { waited: 6.0, drank: 0.25 }
}

test "a butterfly tilts toward its larger wing" (waited: u8, drank: u8) {
  tilt = Wings { waited: F64(waited), drank: F64(drank) }.tilt()
  expect (tilt > 0.0) == (drank > waited) and (tilt < 0.0) == (waited > drank)
}
