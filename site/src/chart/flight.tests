const jumper = Wings { waited: 2.0, drank: 15.0 }
const loser = Wings { waited: 150.0, drank: 0.0 }

test "no run of cuts moves a butterfly, and it always lands" (
  player: Player,
  cuts: [(u8, u8, u8)],
) {
  var flight = Flight(), spot = Point {}
  for (x, y, milliseconds) in cuts {
    (was_at, new_spot) = (spot + flight.offset(), Point(F64(x), F64(y)) * 5.0)
    flight.redirect(spot, new_spot)
    spot = new_spot
    expect (spot + flight.offset() - was_at).length() < 1e-6
    flight.advance(F64(milliseconds) / 1000.0, player, loser)
  }

  for _ in 0..240 { flight.advance(1.0 / 60.0, player, loser) }
  expect flight.has_landed()
}

fn height_on_the_way_right(wings: Wings) -> F64 {
  var flight = Flight()
  flight.redirect(Point {}, Point(500.0, 0.0))
  for _ in 0..20 { flight.advance(1.0 / 60.0, 0, wings) }
  flight.offset().y
}

test "a jumper and a loser swerve opposite ways" {
  expect height_on_the_way_right(jumper) < -20.0 and height_on_the_way_right(loser) > 20.0
}

fn loops_clockwise(wings: Wings) -> Bool {
  (first, second) = (hovering_pose(3, wings, 0.0).sway, hovering_pose(3, wings, 0.1).sway)
  first.x * second.y > first.y * second.x
}

expect loops_clockwise(jumper) and not loops_clockwise(loser)

test "a hovering butterfly leans toward its larger wing all through a wingbeat" (
  player: Player,
  waited: u8,
  drank: u8,
) {
  for tenths in 0..30 {
    pose =
      hovering_pose(player, Wings { waited: F64(waited), drank: F64(drank) }, F64(tenths) / 10.0)
    expect (pose.tilt > 0.0) == (drank > waited) and (pose.tilt < 0.0) == (waited > drank)

    // Much further, and nobody could tell which wing is the left.
    expect pose.tilt.abs() < 45.0
  }
}

test "a wingbeat only narrows the wings, and leaves them flat for most of the time" {
  player = each(0..40)
  spreads = List.filled_by(1000, step => hovering_pose(player, loser, F64(step) / 100.0).spread)
  expect spreads.all(spread => 0.5 < spread <= 1.0) and spreads.any(spread => spread < 0.8)
  expect spreads.count(spread => spread > 0.95) > 500
}
