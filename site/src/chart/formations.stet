// Where each formation puts the butterflies in the picture.
import ../rules/league { league_table }
import ../rules/morning { Frame, Morning }
import ../rules/roster { Player, field_size }
import ../rules/season { Season }
import ../rules/standings { standings, team_standings }
import ./lap { orbits }
import ./picture { picture_height, picture_width }
import ./playhead { Playhead }
import ./point { Point }
import ./riverbank { riverbank_spots }

pub table Formation | title: Str {
  queue             | "The queue"
  standings         | "Standings"
  teams             | "Teams"
  lap               | "Lap of honor"
  season            | "Season"
}

// On a board, everyone has a name, and a spot that goes by their rank.
pub fn Formation.is_board(self) -> Bool { self is :standings | :teams | :season }

// There's a spot for each player, in the roster's order.
pub fn spots(
  formation: Formation,
  morning: Morning,
  season: Season,
  now: Playhead,
  lap_seconds: F64,
) -> List<Point> {
  claim result.size == field_size

  match formation {
    :queue => riverbank_spots(morning, now)
    :standings => standings_spots(morning.frames[now.minute])
    :teams => row_spots(team_standings(morning.frames[now.minute]).map(row => row.players))
    :lap => orbits(morning.frames[now.minute]).map(orbit => orbit.spot_at(lap_seconds))
    :season => row_spots(league_table(season).map(row => row.players))
  }
}

const edge_margin = 16.0

// A wide swerve could otherwise take a butterfly out of sight.
pub fn kept_on_screen(point: Point) -> Point {
  Point(
    point.x.clamp(edge_margin, F64(picture_width) - edge_margin),
    point.y.clamp(edge_margin, F64(picture_height) - edge_margin),
  )
}

fn standings_spots(frame: Frame) -> List<Point> {
  var found = List.filled(field_size, Point {})
  for i, player in standings(frame) { found[player] = standings_spot(i + 1) }
  found
}

// The first three share a podium, and the rest read like lines of text below it.
pub fn standings_spot(position: Int) -> Point {
  match position {
    1 => Point(660.0, 84.0)
    2 => Point(510.0, 112.0)
    3 => Point(810.0, 128.0)
    else => Point(84.0 + 96.0 * F64((position - 4) % 13), 318.0 + 160.0 * F64((position - 4) / 13))
  }
}

fn row_spots(rows: [List<Player>]) -> List<Point> {
  var found = List.filled(field_size, Point {})
  for row, players in rows {
    for column, player in players {
      found[player] = Point(440.0 + 110.0 * F64(column), team_row_top(row) + 46.0)
    }
  }

  found
}

pub fn team_row_top(row: Int) -> F64 { 104.0 + 130.0 * F64(row) }
