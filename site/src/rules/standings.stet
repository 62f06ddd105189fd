// Who's winning, as of one frame.
import ./morning { Frame, Tally }
import ./roster { Player, Team, everyone, field_size, profile }

// Drinking decides. Between equal drinkers, the longer wait wins as a consolation.
spec fn is_no_worse(tally: Tally, other: Tally) -> Bool {
  tally.drank > other.drank or (tally.drank == other.drank and tally.waited >= other.waited)
}

// Players with the same tally stay in the roster's order.
pub fn standings(frame: Frame) -> List<Player> {
  claim is_permutation(result, everyone())
  claim every i in 1..field_size {
    is_no_worse(frame.tallies[result[i - 1]], frame.tallies[result[i]])
  }

  everyone().sorted_by(player => (-frame.tallies[player].drank, -frame.tallies[player].waited))
}

// The leader's rank is 1.
pub fn rank_of(frame: Frame, player: Player) -> Int {
  claim standings(frame).get(result - 1) == player

  1 + (standings(frame).find(player) else panic("the standings have every player"))
}

// Nobody is ranked below an equal, or level with someone who did better or worse.
pub proof fn only_equals_share_a_rank(frame: Frame, one: Player, other: Player) {
  claim (rank_of(frame, one) == rank_of(frame, other))
    == (frame.tallies[one] == frame.tallies[other])
}

pub data Squad { key team: Team, players: List<Player>, total: Tally }

// A squad has each of its team's players once and nobody else, and its total is theirs.
spec fn adds_up(side: Squad, frame: Frame) -> Bool {
  is_permutation(side.players, everyone().filter(player => profile(player).team == side.team))
    and side.total.waited == side.players.sum(player => frame.tallies[player].waited)
    and side.total.drank == side.players.sum(player => frame.tallies[player].drank)
}

fn squad(frame: Frame, team: Team) -> Squad {
  players = standings(frame).filter(player => profile(player).team == team)
  waited = players.sum(player => frame.tallies[player].waited)
  drank = players.sum(player => frame.tallies[player].drank)
  Squad { team, players, total: Tally { waited, drank } }
}

// Teams are ranked as players are, and each lists its best player first.
pub fn team_standings(frame: Frame) -> List<Squad> {
  claim every i in 1..result.size { is_no_worse(result[i - 1].total, result[i].total) }
  claim result.size == Team.all.size and every team: Team {
    any each in result { each.team == team }
  }

  claim every each in result { adds_up(each, frame) }
  claim every each in result {
    each.players == standings(frame).filter(player => profile(player).team == each.team)
  }

  squads = Team.all.map(team => squad(frame, team))
  squads.sorted_by(each => (-each.total.drank, -each.total.waited))
}

pub fn ordinal(number: Int) -> Text {
  suffix = match number % 10 {
    _ if 11 <= number % 100 <= 13 => "th"
    1 => "st"
    2 => "nd"
    3 => "rd"
    else => "th"
  }

  "{number}{suffix}"
}
