// The replay's camera, which stretches one minute of the ribbons across a screen of 480 by 300.
import math { tau }
import ../rules/highlights { Highlight }
import ../rules/morning { Morning }
import ../rules/roster { Player }
import ./point { Point }
import ./ribbons { Curve }

const start_x = 84.0
const finish_x = 396.0

// The replay runs up to the overtaking, freezes while that's circled, and then plays out. It has to
// be slower than a blink, which is in slow motion even when it's live.
const running_seconds = 6.0
const freeze_seconds = 1.4
pub const replay_seconds = running_seconds + freeze_seconds

pub data Run { key player: Player, curve: Curve }

// `crossing` is how far through the minute the hero and the rival are level.
pub data Closeup { hero: Run, rival: Run?, extras: List<Run>, crossing: F64 }

pub fn Closeup.new(morning: Morning, moment: Highlight) -> Closeup {
  rival = moment.rival()
  (rival_from, rival_to) = move_in(morning, moment, rival else moment.hero)
  places = [moment.from, moment.to, rival_from, rival_to].sorted()
  lanes = LanesInView { first: places[0], last: places[3] }
  extras = morning.frames[moment.minute].line.players.filter(
    player => player != moment.hero and rival != player
  )
  Closeup {
    hero: lanes.film(morning, moment, moment.hero),
    rival: rival.map(player => lanes.film(morning, moment, player)),
    extras: extras.map(player => lanes.film(morning, moment, player)),
    crossing: if rival is none {
      0.5
    } else {
      when_level(moment.from - rival_from, moment.to - rival_to)
    },
  }
}

fn move_in(morning: Morning, moment: Highlight, player: Player) -> (Int, Int) {
  morning.move_of(player, moment.minute) else panic("a highlight has only players who were in line")
}

// The gap between two players closes along `ease`, and this is that function's inverse.
fn when_level(gap_before: Int, gap_after: Int) -> F64 {
  share = F64(gap_before) / F64(gap_before - gap_after)
  0.5 - ((1.0 - 2.0 * share).asin() / 3.0).sin()
}

// The first and the last of the places whose lanes have to be in the picture.
data LanesInView { first: Int, last: Int }

fn LanesInView.height_of(self, place: Int) -> F64 {
  lane_height = 176.0 / F64(max(@last - @first, 2))
  156.0 + lane_height * (F64(place) - F64(@first + @last) / 2.0)
}

fn LanesInView.film(self, morning: Morning, moment: Highlight, player: Player) -> Run {
  (from, to) = move_in(morning, moment, player)
  (start, end) = (Point(start_x, @height_of(from)), Point(finish_x, @height_of(to)))
  handle = Point((finish_x - start_x) / 3.0, 0.0)
  Run { player, curve: Curve { start, leaving: start + handle, arriving: end - handle, end } }
}

fn Closeup.seconds_frozen(self, seconds: F64) -> F64 {
  (seconds - @crossing * running_seconds).clamp(0.0, freeze_seconds)
}

pub fn Closeup.progress_at(self, seconds: F64) -> F64 {
  min((seconds - @seconds_frozen(seconds)) / running_seconds, 1.0)
}

// How much of his circle the pundit has drawn, from 0 to 1.
pub fn Closeup.ink_at(self, seconds: F64) -> F64 {
  min(2.0 * @seconds_frozen(seconds) / freeze_seconds, 1.0)
}

// He goes round the origin more than twice, and not steadily.
pub fn scribbled_circle() -> Text {
  var points = List<Text>()
  for step in 0..=70 {
    angle = F64(step) * tau / 30.0
    radius = 46.0 + 0.16 * F64(step) + 4.0 * (1.4 * angle).sin()
    points.push(Point(1.25 * radius * angle.cos(), radius * angle.sin()).turned(-0.3).svg())
  }

  "M {points.join(" L ")}"
}
