// The one scale that every wing is drawn to.
import ../rules/morning { Morning }
import ../rules/roster { Player }
import ./playhead { Playhead }
import ./point { mix }

// Both sides use one drawing of a wing. This is how much it's scaled by to show one minute.
const scale_of_one_minute = 0.048

// Both figures are in minutes.
pub data Wings { waited: F64, drank: F64 }

pub fn wings_at(morning: Morning, now: Playhead, player: Player) -> Wings {
  before = morning.frame_before(now.minute).tallies[player]
  after = morning.frames[now.minute].tallies[player]
  Wings {
    waited: mix(F64(before.waited), F64(after.waited), now.progress),
    drank: mix(F64(before.drank), F64(after.drank), now.progress),
  }
}

// Area goes as the square of the scale, so the root makes area proportional to time. There's no
// smallest size, since that would flatter those who've had nothing.
pub fn wing_scale(minutes: F64) -> F64 { scale_of_one_minute * minutes.sqrt() }

// Runs from -1, for all left wing, to 1, for all right. The body weighs as much as a few minutes of
// wing, so that a butterfly's first minute doesn't tip it right over.
pub fn Wings.lean(self) -> F64 { (@drank - @waited) / (@drank + @waited + 4.0) }

// The larger wing hangs lower. Positive degrees are clockwise.
pub fn Wings.tilt(self) -> F64 { 24.0 * (2.2 * @lean()).tanh() }
