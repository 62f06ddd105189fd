// How the butterflies fly: to a new spot after a cut, and on the spot once they're there.
import math { pi, tau }
import ../rules/roster { Player }
import ./point { Point }
import ./wings { Wings }

// How far a butterfly is from the spot that its formation gives it. It chases a lure, which in turn
// closes in on the spot, so it both takes off and lands gently.
pub type Flight { lure: Point = Point {}, behind: Point = Point {}, swerve: Point = Point {} }

pub fn Flight.new() -> Flight { Flight {} }

pub fn Flight.offset(self) -> Point { @behind + @swerve }

pub fn Flight.has_landed(self) -> Bool { self == Flight {} }

// The spot has jumped, and the butterfly mustn't. It keeps its speed too, even in mid-flight.
pub fn Flight.redirect(edit self, old_spot: Point, new_spot: Point) {
  @lure += old_spot - new_spot
  @behind += old_spot - new_spot
}

// The path bends toward the larger wing, so jumpers turn clockwise and the patient the other way.
pub fn Flight.advance(edit self, seconds: F64, player: Player, wings: Wings) {
  eagerness = 3.4 + 1.8 * quirk(player)
  remaining = (-eagerness * seconds).exp()
  @lure = @lure * remaining
  @behind = @lure.toward(@behind, remaining)
  sideways = (@lure - @behind).turned(-pi / 2.0) * (0.5 * wings.lean())
  @swerve = sideways.toward(@swerve, remaining * remaining)
  if @lure.length() + @behind.length() + @swerve.length() < 0.5 { self = Flight {} }
}

// A number from 0 to 1 that keeps the players out of step with each other.
fn quirk(player: Player) -> F64 { (F64(player) * 0.618).floor_mod(1.0) }

// `spread` narrows both wings alike for a wingbeat, and is 1 when they're flat.
pub data Pose { sway: Point = Point {}, tilt: F64, spread: F64 = 1.0 }

pub fn still_pose(wings: Wings) -> Pose { Pose { tilt: wings.tilt() } }

// A hovering butterfly loops toward its larger wing. Its wings are flat for most of each beat, so
// that their areas can be read.
pub fn hovering_pose(player: Player, wings: Wings, seconds: F64) -> Pose {
  turn = tau * (seconds * (0.4 + 0.2 * quirk(player)) + quirk(player))
  beat = (1.5 * turn).sin().powi(12)
  Pose {
    sway: Point(5.0 * wings.lean() * turn.cos(), 3.5 * turn.sin()),
    tilt: wings.tilt() * (1.0 + 0.35 * beat),
    spread: 1.0 - 0.4 * beat,
  }
}

pub fn Pose.svg(self) -> Text {
  "translate({@sway.svg()}) rotate({@tilt.to_fixed(1)}) scale({@spread.to_fixed(2)} 1)"
}
