// Who's winning, as of one frame.
import ./morning { Frame, Tally }
import ./rank { Rank, rank_among }
import ./roster { Player, Team, everyone, field_size, profile }

// Drinking decides. Between equal drinkers, the longer wait wins as a consolation.
pub spec fn is_no_worse(tally: Tally, other: Tally) -> Bool {
  tally.drank > other.drank or (tally.drank == other.drank and tally.waited >= other.waited)
}

// What a tally is ranked by.
pub fn score(tally: Tally) -> (Int, Int) { (tally.drank, tally.waited) }

// Players with the same tally stay in the roster's order.
pub fn standings(frame: Frame) -> List<Player> {
  claim is_permutation(result, everyone())
  claim every i in 1..field_size {
    is_no_worse(frame.tallies[result[i - 1]], frame.tallies[result[i]])
  }

  everyone().sorted_by(player => (-frame.tallies[player].drank, -frame.tallies[player].waited))
}

pub fn rank_of(frame: Frame, player: Player) -> Rank {
  spec own = frame.tallies[player]
  claim result.number == 1 + frame.tallies.count(other => not is_no_worse(own, other))
  claim result.is_shared == any other: Player { other != player and frame.tallies[other] == own }

  rank_among(frame.tallies, frame.tallies[player], score)
}

// Everyone who has nobody ahead of them, in the roster's order.
pub fn leaders(frame: Frame) -> List<Player> {
  claim result.size > 0 and result == everyone().filter(player => result.has(player))
  claim every player: Player {
    result.has(player) == every other in frame.tallies { is_no_worse(frame.tallies[player], other) }
  }

  best = frame.tallies[standings(frame)[0]]
  prove every player in standings(frame) { is_no_worse(best, frame.tallies[player]) }
  prove every player: Player { standings(frame).has(player) }
  everyone().filter(player => frame.tallies[player] == best)
}

// Nobody is ranked below an equal, or level with someone who did better or worse.
pub proof fn only_equals_share_a_rank(frame: Frame, one: Player, other: Player) {
  claim (rank_of(frame, one).number == rank_of(frame, other).number)
    == (frame.tallies[one] == frame.tallies[other])
}

pub data Squad { key team: Team, players: List<Player>, total: Tally }

// A squad has each of its team's players once and nobody else, and its total is theirs.
spec fn adds_up(side: Squad, frame: Frame) -> Bool {
  is_permutation(side.players, everyone().filter(player => profile(player).team == side.team))
    and side.total.waited == side.players.sum(player => frame.tallies[player].waited)
    and side.total.drank == side.players.sum(player => frame.tallies[player].drank)
}

fn squad(frame: Frame, team: Team) -> Squad {
  players = standings(frame).filter(player => profile(player).team == team)
  waited = players.sum(player => frame.tallies[player].waited)
  drank = players.sum(player => frame.tallies[player].drank)
  Squad { team, players, total: Tally { waited, drank } }
}

// Teams are ranked as players are, and each lists its best player first.
pub fn team_standings(frame: Frame) -> List<Squad> {
  claim every i in 1..result.size { is_no_worse(result[i - 1].total, result[i].total) }
  claim result.size == Team.all.size and every team: Team {
    any each in result { each.team == team }
  }

  claim every each in result { adds_up(each, frame) }
  claim every each in result {
    each.players == standings(frame).filter(player => profile(player).team == each.team)
  }

  squads = Team.all.map(team => squad(frame, team))
  squads.sorted_by(each => (-each.total.drank, -each.total.waited))
}

pub fn team_rank(squads: [Squad], row: Size) -> Rank {
  require row < squads.size

  spec own = squads[row].total
  claim result.number == 1 + squads.count(other => not is_no_worse(own, other.total))
  claim result.is_shared
    == any other in 0..squads.size { other != row and squads[other].total == own }

  rank_among(squads, squads[row], each => score(each.total))
}

pub proof fn only_equal_teams_share_a_rank(squads: [Squad], one: Size, other: Size) {
  require one < squads.size and other < squads.size
  claim (team_rank(squads, one).number == team_rank(squads, other).number)
    == (squads[one].total == squads[other].total)
}
