// The lap of honor. A lopsided butterfly can only turn toward its larger wing, so those who drank
// more than they waited go clockwise on an inner ring, and the rest go the other way outside them.
import math { pi, tau }
import ../rules/morning { Frame }
import ../rules/roster { everyone }
import ../rules/standings { standings }
import ./point { Point }

const seconds_per_lap = 36.0

// No wing, crown or name tag comes inside these edges, so the prizes go there.
pub data Infield { left: F64, top: F64, right: F64, bottom: F64 }
pub const infield = Infield { left: 286.0, top: 280.0, right: 1026.0, bottom: 546.0 }

// `direction` is 1 for clockwise and -1 otherwise. `start` is a share of the way round.
pub data Orbit { radii: Point, direction: F64, start: F64, weave: F64 }

// There's an orbit for each player, in the roster's order.
pub fn orbits(frame: Frame) -> List<Orbit> {
  ranked = standings(frame)
  inner = ranked.filter(player => frame.tallies[player].drank > frame.tallies[player].waited)
  outer = ranked.filter(player => not inner.has(player))
  everyone().map(player => {
    if inner.find(player) is some(seat) { return Orbit(Point(492.0, 216.0), 1.0, seat, inner.size) }
    seat = outer.find(player) else panic("everyone is on one of the rings")
    Orbit(Point(562.0, 260.0), -1.0, seat, outer.size)
  })
}

// Neighbors weave a third of a turn apart, which plaits their streamers.
fn Orbit.new(radii: Point, direction: F64, seat: Int, seats: Int) -> Orbit {
  Orbit { radii, direction, start: -F64(seat) / F64(seats), weave: F64(seat) * tau / 3.0 }
}

pub fn Orbit.spot_at(self, seconds: F64) -> Point {
  angle = @direction * tau * (@start + seconds / seconds_per_lap) - pi / 2.0
  swing = 12.0 * (9.0 * angle + @weave).sin()

  // The track is squared off like a stadium's, since an ellipse would cut the infield's corners.
  (cosine, sine) = (angle.cos(), angle.sin())
  reach = (cosine.powi(6) + sine.powi(6)).pow(-1.0 / 6.0)
  Point(656.0, 434.0) + Point((@radii.x + swing) * cosine, (@radii.y + swing) * sine) * reach
}

// The path of the last few seconds.
pub fn Orbit.streamer(self, seconds: F64) -> Text {
  "M {List.filled_by(20, step => @spot_at(seconds - 0.15 * F64(step)).svg()).join(" L ")}"
}
