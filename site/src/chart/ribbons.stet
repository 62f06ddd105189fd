// A ribbon is the history of one player's place in line. Each place has a lane, and the past slides
// away to the left along it.
import ../rules/morning { Morning }
import ../rules/roster { Player, everyone, profile }
import ./playhead { Playhead }
import ./point { Point }
import ./riverbank { lane_end, riverbank_spots }
import ./tape { Tape }

// Anything older than this has left the picture.
const beats_in_view = 50.0

// The lanes fan out into the past, so that they all converge on the turtle. `age` is in beats.
pub fn lane_point(place: Int, age: F64) -> Point {
  lane_end(place).toward(Point(-40.0, 76.0 + 27.5 * F64(place)), age / beats_in_view)
}

// A cubic Bézier curve.
pub data Curve { start: Point, leaving: Point, arriving: Point, end: Point }

// The first part of the curve, by de Casteljau's construction.
pub fn Curve.until(self, progress: F64) -> Curve {
  leaving = @start.toward(@leaving, progress)
  middle = @leaving.toward(@arriving, progress)
  arriving = leaving.toward(middle, progress)
  beyond = middle.toward(@arriving.toward(@end, progress), progress)
  Curve { start: @start, leaving, arriving, end: arriving.toward(beyond, progress) }
}

// Most minutes are spent in one lane, and a plain line is quicker both to write and to paint.
pub fn Curve.svg(self) -> Text {
  is_straight = (@start.toward(@end, 1.0 / 3.0) - @leaving).length() < 0.01
  if is_straight { "L {@end.svg()}" } else { "C {@leaving.svg()} {@arriving.svg()} {@end.svg()}" }
}

// The tip is at the butterfly while it's in line, and afterward where its drink ended.
pub data Ribbon { key player: Player, curves: List<Curve>, tip: Point, is_finished: Bool }

pub fn Ribbon.path(self) -> Text {
  "M {@curves[0].start.svg()} {@curves.map(curve => curve.svg()).join(" ")} L {@tip.svg()}"
}

pub fn first_minute_in_view(tape: Tape, now: Playhead) -> Int {
  var minute: Int = now.minute
  while minute > 1 and tape.age_of(minute - 1, now) < beats_in_view { minute -= 1 }
  minute
}

// The ribbons are listed from the bottom of the pile. Going by style weaves the teams' colors over
// and under each other, and leaves the jumpers on top.
pub fn ribbons(morning: Morning, tape: Tape, now: Playhead) -> List<Ribbon> {
  first = first_minute_in_view(tape, now)
  players = everyone().sorted_by(player => -Int(profile(player).style))
  spots = riverbank_spots(morning, now)
  players.filter_map(player => ribbon(morning, tape, now, first, player, spots[player]))
}

fn ribbon(
  morning: Morning,
  tape: Tape,
  now: Playhead,
  first: Int,
  player: Player,
  spot: Point,
) -> Ribbon? {
  var curves = List<Curve>()
  for minute in first..=now.minute {
    (from, to) = morning.move_of(player, minute) else continue
    (age, beats) = (tape.age_of(minute, now), tape.beats_in(minute))

    // With its handles a third of the way along, the curve eases just as the butterfly does.
    curve = Curve {
      start: lane_point(from, age + beats),
      leaving: lane_point(from, age + beats * 2.0 / 3.0),
      arriving: lane_point(to, age + beats / 3.0),
      end: lane_point(to, age),
    }

    curves.push(if minute == now.minute { curve.until(now.progress) } else { curve })
  }

  end = (try curves.last()).end
  is_finished = not morning.frames[now.minute].line.has(player)
  tip = if is_finished { end } else { spot }
  Ribbon { player, curves, tip, is_finished }
}

// The outline of the band that one minute makes across the lanes in use.
pub fn band_across(morning: Morning, tape: Tape, now: Playhead, minute: Int) -> Text {
  (oldest, newest) = (tape.age_of(minute - 1, now), max(tape.age_of(minute, now), 0.0))
  lanes = morning.frames[minute].line.size()
  var corners = List<Text>()
  for place in 0..=lanes { corners.push(lane_point(place, oldest).svg()) }
  for place in reverse 0..=lanes { corners.push(lane_point(place, newest).svg()) }
  "M {corners.join(" L ")} Z"
}
