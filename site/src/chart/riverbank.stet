// Where everyone is on the riverbank: in the reeds, in the line, or resting on the turtle's shell.
import ../rules/morning { Morning }
import ../rules/roster { Player, field_size }
import ../rules/simulation { longest_line }
import ./playhead { Playhead }
import ./point { Point, ease }

pub const drinking_spot = Point(846.0, 196.0)
pub const reed_count = 8

// How many perches the shell has in each row, from the top of its dome.
const shell_rows: List<Int> = [4, 6, 7, 7, 8, 8]

// Each place in line has a lane, and their ends curl away under the turtle's chin. Places near the
// front get more room, since that's where the game is decided.
pub fn lane_end(place: Int) -> Point {
  if place == 0 { return drinking_spot - Point(96.0, 0.0) }
  depth = F64(place - 1) / F64(longest_line - 1)
  Point(700.0 - 500.0 * depth + 240.0 * depth * depth, 232.0 + 560.0 * depth - 90.0 * depth * depth)
}

// Every other butterfly stands a step past the end of its lane, to make room for the wings.
pub fn place_spot(place: Int) -> Point {
  if place == 0 { drinking_spot } else { lane_end(place) + Point(62.0 * F64(place % 2), 0.0) }
}

pub fn reed_x(reed: Int) -> F64 { 618.0 + 31.0 * F64(reed) }

// Multiplying by a number that has no factor in common with the field's size mixes the teams up,
// and still gives everyone a perch of their own.
fn perch_of(player: Player) -> Int { player * 17 % field_size }

fn reed_spot(player: Player) -> Point {
  (reed, height) = (perch_of(player) % reed_count, perch_of(player) / reed_count)
  Point(reed_x(reed), 530.0 + 36.0 * F64(height) + 16.0 * F64((reed + 1) % 2))
}

fn shell_spot(player: Player) -> Point {
  var seat = perch_of(player), row = 0
  while seat >= shell_rows[row] {
    seat -= shell_rows[row]
    row += 1
  }

  Point(1250.0 - 47.0 * F64(seat) - 12.0 * F64(row % 2), 368.0 + 55.0 * F64(row))
}

// A newcomer flies to the back of the line in the minute before joining it, so that one who cuts in
// is seen to pass everybody.
pub type Whereabouts = in_reeds | arriving | in_line(place: Int) | on_shell

pub fn whereabouts(morning: Morning, minute: Int, player: Player) -> Whereabouts {
  frame = morning.frames[minute]
  if frame.line.place_of(player) is some(place) { return :in_line(place) }
  if morning.frames.get(minute + 1) is some(next) and next.line.has(player) { return :arriving }
  if frame.has_arrived(player) { :on_shell } else { :in_reeds }
}

fn spot_after(morning: Morning, minute: Int, player: Player) -> Point {
  match whereabouts(morning, minute, player) {
    :in_reeds => reed_spot(player)
    :arriving => place_spot(morning.frames[minute].line.size())
    :in_line(place) => place_spot(place)
    :on_shell => shell_spot(player)
  }
}

pub fn riverbank_spot(morning: Morning, now: Playhead, player: Player) -> Point {
  from = spot_after(morning, max(now.minute - 1, 0), player)
  from.toward(spot_after(morning, now.minute, player), ease(now.progress))
}
