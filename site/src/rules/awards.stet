// The prizes that are given out at full time.
import ./league { league_leaders, top_scorers, total_of }
import ./line { overtaken_by }
import ./morning { Morning }
import ./roster { Player, Team, color, name }
import ./season { Season }
import ./standings { leaders, standings, team_standings }
import ./wording { minutes, points }

pub type Winner = player(Player) | team(Team)

pub fn Winner.name(self) -> Text {
  match self {
    :player(player) => name(player)
    :team(team) => team.title
  }
}

pub fn Winner.color(self) -> Literal {
  match self {
    :player(player) => color(player)
    :team(team) => team.color
  }
}

pub data Award { key title: Text, winners: List<Winner>, citation: Text }

pub fn awards(morning: Morning) -> List<Award> {
  last = morning.frames[morning.frames.size - 1]
  ranked = standings(last)
  champions = leaders(last)

  // A tie for patience goes to whoever is lower in the standings, since they need it more.
  saint = ranked.reversed().sorted_by(player => -last.tallies[player].waited)[0]
  pushiest = ranked.sorted_by(player => -overtakes(morning, player))[0]
  teams = team_standings(last)
  best_teams = teams.filter(row => row.total == teams[0].total)
  [
    award(
      "The Golden Tear",
      champions.map(player => Winner.player(player)),
      "drank for {minutes(last.tallies[champions[0]].drank)}",
    ),
    award(
      "Patience of a Saint",
      [Winner.player(saint)],
      "waited {minutes(last.tallies[saint].waited)}",
    ),
    award(
      "Sharpest Elbows",
      [Winner.player(pushiest)],
      overtakes(morning, pushiest).with_noun("deliberate overtake", "deliberate overtakes"),
    ),
    award(
      "The Salt Cellar",
      best_teams.map(row => Winner.team(row.team)),
      "drank for {minutes(teams[0].total.drank)}",
    ),
  ]
}

pub fn season_honors(finished: Season) -> List<Award> {
  (champions, stars) = (league_leaders(finished), top_scorers(finished))
  [
    award(
      "Season {finished.number} champions",
      champions.map(row => Winner.team(row.team)),
      points(champions[0].total),
    ),
    award(
      "Player of the Season",
      stars.map(player => Winner.player(player)),
      points(total_of(finished, stars[0])),
    ),
  ]
}

fn award(title: Str, winners: [Winner], feat: Str) -> Award {
  Award { title, winners, citation: if winners.size > 1 { "{feat} each" } else { feat } }
}

// Being thrown past someone by a blink doesn't count.
fn overtakes(morning: Morning, player: Player) -> Int {
  var total = 0
  for minute, frame in morning.frames {
    if frame.eye == :shut { continue }
    total += overtaken_by(player, morning.frame_before(minute).line, frame.line).size
  }

  total
}
