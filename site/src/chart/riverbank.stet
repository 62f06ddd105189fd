// Where everyone is on the riverbank: in the reeds, in the line, or resting on the turtle's shell.
import ../rules/morning { Morning }
import ../rules/roster { Player, everyone, field_size }
import ../rules/simulation { longest_line }
import ./playhead { Playhead }
import ./point { Point, ease }
import ./shell { perches }

pub const drinking_spot = Point(846.0, 196.0)
pub const reed_count = 5

// The line stands in trios, a left wing's span apart, and this is where the first of each is. A
// wing hangs down and to the left, so a trio has to be well to the left of the last, or to its
// right.
const trio_starts: List<F64> = [766.0, 774.0, 714.0, 654.0, 594.0, 602.0, 610.0, 618.0]
const gap_in_a_trio = 97.0

// Each place in line has a lane, and their ends curl away under the turtle's chin.
pub fn lane_end(place: Int) -> Point {
  if place == 0 { return drinking_spot - Point(190.0, 0.0) }
  depth = F64(place - 1) / F64(longest_line - 1)
  Point(600.0 - 540.0 * depth + 340.0 * depth * depth, 232.0 + 500.0 * depth)
}

// A butterfly stands level with the end of its lane, and far enough past it that the largest of
// left wings covers nobody.
pub fn place_spot(place: Int) -> Point {
  if place == 0 { return drinking_spot }
  Point(trio_starts[(place - 1) / 3] - gap_in_a_trio * F64((place - 1) % 3), lane_end(place).y)
}

pub fn reed_x(reed: Int) -> F64 { 712.0 + 31.0 * F64(reed) }

// Multiplying by a number that has no factor in common with the field's size mixes the teams up,
// and still gives everyone a perch of their own.
fn perch_of(player: Player) -> Int { player * 17 % field_size }

fn reed_spot(player: Player) -> Point {
  (reed, height) = (perch_of(player) % reed_count, perch_of(player) / reed_count)
  Point(reed_x(reed), 474.0 + 31.0 * F64(height) + 16.0 * F64((reed + 1) % 2))
}

// A newcomer flies to the back of the line in the minute before joining it, so that one who cuts in
// is seen to pass everybody.
pub type Whereabouts = in_reeds | arriving | in_line(place: Int) | on_shell

pub fn whereabouts(morning: Morning, minute: Int, player: Player) -> Whereabouts {
  frame = morning.frames[minute]
  if frame.line.place_of(player) is some(place) { return :in_line(place) }
  if morning.frames.get(minute + 1) is some(next) and next.line.has(player) { return :arriving }
  if frame.has_arrived(player) { :on_shell } else { :in_reeds }
}

fn spot_after(morning: Morning, minute: Int, player: Player, perch: Point) -> Point {
  match whereabouts(morning, minute, player) {
    :in_reeds => reed_spot(player)
    :arriving => place_spot(morning.frames[minute].line.size())
    :in_line(place) => place_spot(place)
    :on_shell => perch
  }
}

// There's a spot for each player, in the roster's order.
pub fn riverbank_spots(morning: Morning, now: Playhead) -> List<Point> {
  shell = perches(morning)
  everyone().map(player => {
    from = spot_after(morning, max(now.minute - 1, 0), player, shell[player])
    from.toward(spot_after(morning, now.minute, player, shell[player]), ease(now.progress))
  })
}
