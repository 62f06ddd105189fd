import ../rules/simulation { simulate_morning }

// Whether a box round a spot reaches into the infield. Each margin is a distance from the spot.
fn intrudes(spot: Point, left: F64, up: F64, right: F64, down: F64) -> Bool {
  spot.x + right > infield.left
    and spot.x - left < infield.right
    and spot.y + down > infield.top
    and spot.y - up < infield.bottom
}

test "all through a lap, no wing, ring, crown or name tag enters the infield" {
  frame = simulate_morning(each(1, 69, 6740)).frames[180]
  for orbit in orbits(frame) {
    for tenths in 0..360 {
      spot = orbit.spot_at(F64(tenths) / 10.0)
      expect not intrudes(spot, 35.0, 47.0, 35.0, 35.0)   // A ring and a crown.
      expect not intrudes(spot, 67.0, 65.0, 67.0, -35.0)  // A name tag.

      // Only the outer ring has left wings that are larger than a follower's ring.
      if orbit.direction < 0.0 { expect not intrudes(spot, 90.0, 45.0, 0.0, 65.0) }
    }
  }
}
