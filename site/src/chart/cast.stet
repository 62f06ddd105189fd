// Who is drawn on the big screen. Everyone keeps their spot, whether they're drawn there or not.
import ../rules/roster { Player, Team, profile }
import ./formations { Formation }

// `team` is none for all teams. Whoever is followed is drawn regardless, since anyone can be
// followed through every transition.
pub fn is_drawn(player: Player, formation: Formation, team: Team?, is_followed: Bool) -> Bool {
  claim if formation == :queue and not is_followed {
    result == (team is none or team == profile(player).team)
  }

  claim if formation != :queue or is_followed { result }

  chosen = team else return true
  formation != :queue or is_followed or profile(player).team == chosen
}
