// The perches on the turtle's shell. Wings stop growing there, so each player is given just the
// room that theirs will need.
import ../rules/morning { Morning }
import ../rules/roster { everyone, field_size }
import ./picture { picture_width }
import ./point { Point }
import ./wings { wing_scale }

const right_edge = F64(picture_width) - 8.0
const lowest_floor = 688.0

// The body and its antennae stand this far above a perch.
const headroom = 19.0

// The rows narrow with the shell's dome. After a very busy morning, the last hover above it.
fn left_edge(floor: F64) -> F64 { 872.0 + max(520.0 - floor, 0.0) * 0.6 }

// How far a wing reaches out from the body, and how far it hangs below, once it's tilted.
fn span(minutes: Int) -> F64 { max(130.0 * wing_scale(F64(minutes)), 16.0) }

fn droop(minutes: Int) -> F64 { max(85.0 * wing_scale(F64(minutes)), 16.0) }

// There's a perch for each player, in the roster's order. They're set in rows like words, from the
// bottom up, with the shortest waits first so that a row's wings are much the same height. Those
// who never leave the line come last, and so take nobody's room.
pub fn perches(morning: Morning) -> List<Point> {
  last = morning.frames[morning.frames.size - 1]
  var found = List.filled(field_size, Point {})
  var x = right_edge, floor = lowest_floor, row_height = 0.0
  for player in everyone().sorted_by(each => (last.line.has(each), last.tallies[each].waited)) {
    tally = last.tallies[player]
    width = span(tally.waited) + span(tally.drank)
    if x - width < left_edge(floor) {
      (x, floor, row_height) = (right_edge, floor - row_height, 0.0)
    }

    found[player] = Point(x - span(tally.drank), floor - droop(tally.waited))
    x -= width
    row_height = max(row_height, droop(tally.waited) + headroom)
  }

  found
}
