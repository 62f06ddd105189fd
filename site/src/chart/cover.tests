// Finds whether one butterfly's left wing lies over another, from the shapes that are really drawn.
import math { pi }
import ../rules/morning { Tally }
import ../rules/roster { everyone, name }
import ../views/butterfly { outline }
import ./point { Point }
import ./ribbons { Curve }
import ./wings { Wings, wing_scale }

const wing_edge = traced_outline()

// A wing's dark border reaches this far past its outline, before it's scaled.
const border = 8.0

// The tips of the antennae, the head, and both sides of the body down to its tail.
const body_edge: List<Point> = [
  Point(-5.0, -17.0), Point(5.0, -17.0), Point(-3.0, -8.0), Point(3.0, -8.0), Point(-2.5, 3.0),
  Point(2.5, 3.0), Point(0.0, 13.0),
]

fn traced_outline() -> List<Point> {
  numbers = outline.words().list().filter_map(word => word.to_float())
  points = List.filled_by(numbers.size / 2, i => Point(numbers[2 * i], numbers[2 * i + 1]))
  var edge = List<Point>()
  for i in 0..points.size - 1 by 3 {
    curve = Curve {
      start: points[i],
      leaving: points[i + 1],
      arriving: points[i + 2],
      end: points[i + 3],
    }

    for step in 0..10 { edge.push(curve.until(F64(step) / 10.0).end) }
  }

  edge
}

fn is_on_wing(point: Point) -> Bool {
  if point.length() > 140.0 { return false }
  var crossings = 0
  for i, start in wing_edge {
    end = wing_edge[(i + 1) % wing_edge.size]
    if (point - start).length() < border { return true }
    if (start.y > point.y) == (end.y > point.y) { continue }
    if start.toward(end, (point.y - start.y) / (end.y - start.y)).x > point.x { crossings += 1 }
  }

  crossings % 2 == 1
}

pub data Landed { spot: Point, tally: Tally }

fn Landed.tilt(self) -> F64 {
  Wings { waited: F64(@tally.waited), drank: F64(@tally.drank) }.tilt() * pi / 180.0
}

pub fn Landed.covers(self, other: Landed) -> Bool {
  if @tally.waited == 0 or (other.spot - @spot).length() > 120.0 { return false }
  right_wing = wing_edge.map(point => Point(2.0, 0.0) + point * wing_scale(F64(other.tally.drank)))
  (own_tilt, other_tilt) = (@tilt(), other.tilt())
  (body_edge + right_wing).any(point => {
    upright = (other.spot + point.turned(other_tilt) - @spot).turned(-own_tilt)
    is_on_wing(Point(-2.0 - upright.x, upright.y) * (1.0 / wing_scale(F64(@tally.waited))))
  })
}

// Both lists are in the roster's order.
pub fn coverings(spots: [Point], tallies: [Tally]) -> List<Text> {
  field = everyone().map(player => Landed { spot: spots[player], tally: tallies[player] })
  everyone().flat_map(
    player => everyone()
      .filter(other => other != player and field[player].covers(field[other]))
      .map(other => "{name(player)} covers {name(other)}")
  )
}

test "a large left wing covers a neighbor on its left or just below, and not one on its right" {
  patient = Landed { spot: Point {}, tally: Tally { waited: 180 } }
  neighbors = [Point(-47.0, 0.0), Point(-90.0, -15.0), Point(-20.0, 60.0), Point(20.0, 0.0)]
  expect neighbors.map(spot => patient.covers(Landed { spot, tally: Tally { drank: 17 } }))
    == [true, true, true, false]
}
