// The one scale that every wing is drawn to.
import ../rules/morning { Morning }
import ../rules/roster { Player }
import ./playhead { Playhead }
import ./point { mix }

// Both sides use one drawing of a wing. This is how much it's scaled by to show one minute.
const scale_of_one_minute = 0.048

// Both figures are in minutes.
pub data Wings { waited: F64, drank: F64 }

pub fn wings_at(morning: Morning, now: Playhead, player: Player) -> Wings {
  // By the end of a minute, a player's wings are their own tally.
  spec tally = morning.frames[now.minute].tallies[player]
  claim if now.progress == 1.0 {
    (result.waited - F64(tally.waited)).abs() <= 1e-9
      and (result.drank - F64(tally.drank)).abs() <= 1e-9
  }

  // Until then, each is on its way there from their tally of a minute earlier.
  spec earlier = morning.frame_before(now.minute).tallies[player]
  claim if 0.0 <= now.progress <= 1.0 {
    F64(earlier.waited) - 1e-9 <= result.waited <= F64(tally.waited) + 1e-9
      and F64(earlier.drank) - 1e-9 <= result.drank <= F64(tally.drank) + 1e-9
  }

  before = morning.frame_before(now.minute).tallies[player]
  after = morning.frames[now.minute].tallies[player]
  Wings {
    waited: mix(F64(before.waited), F64(after.waited), now.progress),
    drank: mix(F64(before.drank), F64(after.drank), now.progress),
  }
}

// Area goes as the square of the scale, so the root makes area proportional to time. There's no
// smallest size, since that would flatter those who've had nothing.
pub fn wing_scale(minutes: F64) -> F64 { scale_of_one_minute * minutes.sqrt() }

// Any two wings have the same area for each of their minutes, to within rounding.
pub proof fn areas_share_one_scale(one: F64, other: F64) {
  require 0.0 <= one <= 180.0 and 0.0 <= other <= 180.0

  spec first = wing_scale(one) * wing_scale(one)
  spec second = wing_scale(other) * wing_scale(other)
  claim (first * other - second * one).abs() <= 1e-9
  claim if one >= 1.0 { first >= 0.001 }
}

// Runs from -1, for all left wing, to 1, for all right. The body weighs as much as a few minutes of
// wing, so that a butterfly's first minute doesn't tip it right over.
pub fn Wings.lean(self) -> F64 { (@drank - @waited) / (@drank + @waited + 4.0) }

// The larger wing hangs lower. Positive degrees are clockwise.
pub fn Wings.tilt(self) -> F64 { 24.0 * (2.2 * @lean()).tanh() }
