// Who's winning the season.
import ./rank { Rank, rank_among }
import ./roster { Player, Team, everyone, field_size, profile }
import ./season { Round, Season }

pub fn total_of(season: Season, player: Player) -> Int { season.rounds.sum(round => round[player]) }

pub fn season_rank(season: Season, player: Player) -> Rank {
  spec own = total_of(season, player)
  claim result.number == 1 + everyone().count(other => total_of(season, other) > own)
  claim result.is_shared == any other: Player { other != player and total_of(season, other) == own }

  totals = everyone().map(other => total_of(season, other))
  prove every other: Player { totals[other] == total_of(season, other) }
  rank_among(totals, totals[player], total => total)
}

// Nobody is ranked below an equal, or level with someone who has more or fewer points.
pub proof fn only_equals_share_a_season_rank(season: Season, one: Player, other: Player) {
  claim (season_rank(season, one).number == season_rank(season, other).number)
    == (total_of(season, one) == total_of(season, other))
}

// A team's points for the season. `rounds` has its points in each round so far.
pub data LeagueTableRow { key team: Team, players: List<Player>, rounds: List<Int>, total: Int }

// A row has each of its team's players once, best first, and its points are theirs.
spec fn adds_up(row: LeagueTableRow, season: Season) -> Bool {
  members = everyone().filter(player => profile(player).team == row.team)
  is_permutation(row.players, members)
    and (every i in 1..row.players.size {
      total_of(season, row.players[i - 1]) >= total_of(season, row.players[i])
    })
    and row.rounds == season.rounds.map(round => members.sum(player => round[player]))
    and row.total == row.rounds.sum()
    and row.total == row.players.sum(player => total_of(season, player))
}

// Points add up the same way by round as by player.
proof fn sums_agree(rounds: [Round], players: [Player]) {
  claim rounds.map(round => players.sum(player => round[player])).sum()
    == players.sum(player => rounds.sum(round => round[player]))

  if rounds.size > 0 { sums_agree(rounds[1..], players) }
}

fn league_table_row(season: Season, team: Team) -> LeagueTableRow {
  claim result.team == team and adds_up(result, season)

  members = everyone().filter(player => profile(player).team == team)
  proof sums_agree(season.rounds, members)
  LeagueTableRow {
    team,
    players: members.sorted_by(player => -total_of(season, player)),
    rounds: season.rounds.map(round => members.sum(player => round[player])),
    total: members.sum(player => total_of(season, player)),
  }
}

// Teams with the same total stay in the roster's order, and so do players.
pub fn league_table(season: Season) -> List<LeagueTableRow> {
  claim every i in 1..result.size { result[i - 1].total >= result[i].total }
  claim result.size == Team.all.size and every team: Team {
    any each in result { each.team == team }
  }

  claim every each in result { adds_up(each, season) }

  Team.all.map(team => league_table_row(season, team)).sorted_by(each => -each.total)
}

pub fn league_rank(rows: [LeagueTableRow], at: Size) -> Rank {
  require at < rows.size

  spec own = rows[at].total
  claim result.number == 1 + rows.count(other => other.total > own)
  claim result.is_shared == any other in 0..rows.size { other != at and rows[other].total == own }

  rank_among(rows, rows[at], each => each.total)
}

// The teams with nobody ahead of them, in the roster's order.
pub fn league_leaders(season: Season) -> List<LeagueTableRow> {
  spec rows = league_table(season)
  claim result.size > 0
  claim result == rows.filter(each => rows.all(other => other.total <= each.total))

  ranked = league_table(season)
  ranked.filter(each => each.total == ranked[0].total)
}

// The players with nobody ahead of them, in the roster's order.
pub fn top_scorers(season: Season) -> List<Player> {
  claim result.size > 0 and result == everyone().filter(player => result.has(player))
  claim every player: Player {
    result.has(player)
      == every other: Player { total_of(season, other) <= total_of(season, player) }
  }

  best = everyone().map(player => total_of(season, player)).max() else panic("the field is empty")
  everyone().filter(player => total_of(season, player) == best)
}
