// Who's winning, as of one frame.
import ./morning { Frame, Tally }
import ./rank { Rank, rank_among }
import ./roster { Player, Team, everyone, field_size, profile }

// Drinking decides. Between equal drinkers, the longer wait wins as a consolation.
pub spec fn is_no_worse(tally: Tally, other: Tally) -> Bool {
  tally.drank > other.drank or (tally.drank == other.drank and tally.waited >= other.waited)
}

// What a tally is ranked by.
pub fn score(tally: Tally) -> (Int, Int) { (tally.drank, tally.waited) }

// Players with the same tally stay in the roster's order.
pub fn standings(frame: Frame) -> List<Player> {
  claim is_permutation(result, everyone())
  claim every i in 1..field_size {
    is_no_worse(frame.tallies[result[i - 1]], frame.tallies[result[i]])
  }

  everyone().sorted_by(player => (-frame.tallies[player].drank, -frame.tallies[player].waited))
}

pub fn rank_of(frame: Frame, player: Player) -> Rank {
  spec own = frame.tallies[player]
  claim result.number == 1 + frame.tallies.count(other => not is_no_worse(own, other))
  claim result.is_shared == any other: Player { other != player and frame.tallies[other] == own }

  rank_among(frame.tallies, frame.tallies[player], score)
}

// Everyone who has nobody ahead of them, in the roster's order.
pub fn leaders(frame: Frame) -> List<Player> {
  claim result.size > 0 and result == everyone().filter(player => result.has(player))
  claim every player: Player {
    result.has(player) == every other in frame.tallies { is_no_worse(frame.tallies[player], other) }
  }

  best = frame.tallies[standings(frame)[0]]
  prove every player in standings(frame) { is_no_worse(best, frame.tallies[player]) }
  prove every player: Player { standings(frame).has(player) }
  everyone().filter(player => frame.tallies[player] == best)
}

// Nobody is ranked below an equal, or level with someone who did better or worse.
pub proof fn only_equals_share_a_rank(frame: Frame, one: Player, other: Player) {
  claim (rank_of(frame, one).number == rank_of(frame, other).number)
    == (frame.tallies[one] == frame.tallies[other])
}

// A team's figures for this morning.
pub data TeamStandingsRow { key team: Team, players: List<Player>, total: Tally }

// A row has each of its team's players once and nobody else, and its total is theirs.
spec fn adds_up(row: TeamStandingsRow, frame: Frame) -> Bool {
  is_permutation(row.players, everyone().filter(player => profile(player).team == row.team))
    and row.total.waited == row.players.sum(player => frame.tallies[player].waited)
    and row.total.drank == row.players.sum(player => frame.tallies[player].drank)
}

fn team_standings_row(frame: Frame, team: Team) -> TeamStandingsRow {
  players = standings(frame).filter(player => profile(player).team == team)
  waited = players.sum(player => frame.tallies[player].waited)
  drank = players.sum(player => frame.tallies[player].drank)
  TeamStandingsRow { team, players, total: Tally { waited, drank } }
}

// Teams are ranked as players are, and each lists its best player first.
pub fn team_standings(frame: Frame) -> List<TeamStandingsRow> {
  claim every i in 1..result.size { is_no_worse(result[i - 1].total, result[i].total) }
  claim result.size == Team.all.size and every team: Team {
    any each in result { each.team == team }
  }

  claim every each in result { adds_up(each, frame) }
  claim every each in result {
    each.players == standings(frame).filter(player => profile(player).team == each.team)
  }

  rows = Team.all.map(team => team_standings_row(frame, team))
  rows.sorted_by(each => (-each.total.drank, -each.total.waited))
}

pub fn team_rank(rows: [TeamStandingsRow], at: Size) -> Rank {
  require at < rows.size

  spec own = rows[at].total
  claim result.number == 1 + rows.count(other => not is_no_worse(own, other.total))
  claim result.is_shared == any other in 0..rows.size { other != at and rows[other].total == own }

  rank_among(rows, rows[at], each => score(each.total))
}

pub proof fn only_equal_teams_share_a_rank(rows: [TeamStandingsRow], one: Size, other: Size) {
  require one < rows.size and other < rows.size
  claim (team_rank(rows, one).number == team_rank(rows, other).number)
    == (rows[one].total == rows[other].total)
}
