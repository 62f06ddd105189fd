// Who's winning the season.
import ./rank { Rank, rank_among }
import ./roster { Player, Team, everyone, field_size, profile }
import ./season { Round, Season }

pub fn total_of(season: Season, player: Player) -> Int { season.rounds.sum(round => round[player]) }

pub fn season_rank(season: Season, player: Player) -> Rank {
  spec own = total_of(season, player)
  claim result.number == 1 + everyone().count(other => total_of(season, other) > own)
  claim result.is_shared == any other: Player { other != player and total_of(season, other) == own }

  totals = everyone().map(other => total_of(season, other))
  prove every other: Player { totals[other] == total_of(season, other) }
  rank_among(totals, totals[player], total => total)
}

// Nobody is ranked below an equal, or level with someone who has more or fewer points.
pub proof fn only_equals_share_a_season_rank(season: Season, one: Player, other: Player) {
  claim (season_rank(season, one).number == season_rank(season, other).number)
    == (total_of(season, one) == total_of(season, other))
}

// A team's row in the league table. `rounds` has its points in each round so far.
pub data Club { key team: Team, players: List<Player>, rounds: List<Int>, total: Int }

// A club has each of its team's players once, best first, and its points are theirs.
spec fn adds_up(side: Club, season: Season) -> Bool {
  members = everyone().filter(player => profile(player).team == side.team)
  is_permutation(side.players, members)
    and (every i in 1..side.players.size {
      total_of(season, side.players[i - 1]) >= total_of(season, side.players[i])
    })
    and side.rounds == season.rounds.map(round => members.sum(player => round[player]))
    and side.total == side.rounds.sum()
    and side.total == side.players.sum(player => total_of(season, player))
}

// Points add up the same way by round as by player.
proof fn sums_agree(rounds: [Round], players: [Player]) {
  claim rounds.map(round => players.sum(player => round[player])).sum()
    == players.sum(player => rounds.sum(round => round[player]))

  if rounds.size > 0 { sums_agree(rounds[1..], players) }
}

fn club(season: Season, team: Team) -> Club {
  claim result.team == team and adds_up(result, season)

  members = everyone().filter(player => profile(player).team == team)
  proof sums_agree(season.rounds, members)
  Club {
    team,
    players: members.sorted_by(player => -total_of(season, player)),
    rounds: season.rounds.map(round => members.sum(player => round[player])),
    total: members.sum(player => total_of(season, player)),
  }
}

// Teams with the same total stay in the roster's order, and so do players.
pub fn league_table(season: Season) -> List<Club> {
  claim every i in 1..result.size { result[i - 1].total >= result[i].total }
  claim result.size == Team.all.size and every team: Team {
    any each in result { each.team == team }
  }

  claim every each in result { adds_up(each, season) }

  Team.all.map(team => club(season, team)).sorted_by(each => -each.total)
}

pub fn club_rank(clubs: [Club], row: Size) -> Rank {
  require row < clubs.size

  spec own = clubs[row].total
  claim result.number == 1 + clubs.count(other => other.total > own)
  claim result.is_shared
    == any other in 0..clubs.size { other != row and clubs[other].total == own }

  rank_among(clubs, clubs[row], each => each.total)
}

// The teams with nobody ahead of them, in the roster's order.
pub fn leading_clubs(season: Season) -> List<Club> {
  spec clubs = league_table(season)
  claim result.size > 0
  claim result == clubs.filter(each => clubs.all(other => other.total <= each.total))

  ranked = league_table(season)
  ranked.filter(each => each.total == ranked[0].total)
}

// The players with nobody ahead of them, in the roster's order.
pub fn top_scorers(season: Season) -> List<Player> {
  claim result.size > 0 and result == everyone().filter(player => result.has(player))
  claim every player: Player {
    result.has(player)
      == every other: Player { total_of(season, other) <= total_of(season, player) }
  }

  best = everyone().map(player => total_of(season, player)).max() else panic("the field is empty")
  everyone().filter(player => total_of(season, player) == best)
}
