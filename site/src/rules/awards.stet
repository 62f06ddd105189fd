// The prizes that are given out at full time.
import ./commentary { minutes }
import ./line { overtaken_by }
import ./morning { Morning }
import ./roster { Player, Team, name, profile }
import ./standings { standings, team_standings }

pub data Award { key title: Text, winner: Text, team: Team, citation: Text }

pub fn awards(morning: Morning) -> List<Award> {
  last = morning.frames[morning.frames.size - 1]
  ranked = standings(last)
  champion = ranked[0]

  // A tie for patience goes to whoever is lower in the standings, since they need it more.
  saint = ranked.reversed().sorted_by(player => -last.tallies[player].waited)[0]
  pushiest = ranked.sorted_by(player => -overtakes(morning, player))[0]
  squad = team_standings(last)[0]
  [
    award("The Golden Tear", champion, "drank for {minutes(last.tallies[champion].drank)}"),
    award("Patience of a Saint", saint, "waited {minutes(last.tallies[saint].waited)}"),
    award(
      "Sharpest Elbows",
      pushiest,
      overtakes(morning, pushiest).with_noun("deliberate overtake", "deliberate overtakes"),
    ),
    Award {
      title: "The Salt Cellar",
      winner: squad.team.title,
      team: squad.team,
      citation: "drank for {minutes(squad.total.drank)}",
    },
  ]
}

fn award(title: Str, player: Player, citation: Str) -> Award {
  Award { title, winner: name(player), team: profile(player).team, citation }
}

// Being thrown past someone by a blink doesn't count.
fn overtakes(morning: Morning, player: Player) -> Int {
  var total = 0
  for minute, frame in morning.frames {
    if frame.eye == :shut { continue }
    total += overtaken_by(player, morning.frame_before(minute).line, frame.line).size
  }

  total
}
