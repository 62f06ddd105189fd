// The boards behind the butterflies in the standings, the teams and the season.
import ../broadcast
import ../chart/formations { standings_spot, team_row_top }
import ../rules/league { league_rank, league_table }
import ../rules/morning { full_time }
import ../rules/rank { Rank }
import ../rules/roster { Player, Team }
import ../rules/season { rounds_in_a_season }
import ../rules/standings { rank_of, standings, team_rank, team_standings }

pub view StandingsBoard() {
  <Heading title="Standings" rule="Most minutes drunk wins, then most waited."/>
  for i, player in standings(broadcast.frame) key i {
    <RankPlate position={i + 1} player={player}/>
  }
}

// Players who share a rank still have a position each.
view RankPlate(position: Int, player: Player) {
  live spot = standings_spot(position)
  live rank = rank_of(broadcast.frame, player)
  live tally = broadcast.frame.tallies[player]

  <g id="rank-{position}" transform="translate({@spot.svg()})">
    if position <= 3 {
      <path class="spotlight" d="M -30 -140 H 2 L 50 78 H -90 Z"/>
      <rect
        class="medal-{@rank.number}"
        x="-92"
        y="76"
        width="144"
        height={180.0 - @spot.y}
        rx="6"
      />
      <text class="podium-rank" x="-64" y="117">{@rank.in_figures()}</text>
      <text class="podium-figure" x="-38" y="98">"drank {@tally.drank}"</text>
      <text class="podium-figure" x="-38" y="118">"waited {@tally.waited}"</text>
    } else {
      <rect class="plate" x="-66" y="-48" width="92" height="156" rx="8"/>
      <text class="rank" x="20" y="-28">{@rank.in_figures()}</text>
      <text class="figure drank" x="-20" y="84">"drank {@tally.drank}"</text>
      <text class="figure" x="-20" y="101">"waited {@tally.waited}"</text>
    }
  </g>
}

pub view TeamsBoard() {
  live table = team_standings(broadcast.frame)

  <Heading
    title="Species teams"
    rule="Ranked by minutes drunk, with each team's best player first."
  />

  // The rows keep their order in the page, so that a transition can slide them past each other.
  for team in Team.all {
    row = @table.find_where(each => each.team == team) else continue
    total = @table[row].total
    <TeamRow team={team} row={row} rank={team_rank(@table, row)}>
      <text class="species" x="108" y="66">{team.species}</text>
      <text class="total" x="108" y="100">"drank {total.drank} · waited {total.waited}"</text>
    </TeamRow>
  }
}

pub view SeasonBoard() {
  live table = league_table(broadcast.season)
  live caveat = if broadcast.minute < full_time { ", as it stands" } else { "" }

  <Heading
    title="Season {broadcast.season.number}, round {broadcast.season.rounds.size}{@caveat}"
    rule="Each morning, the best three drinkers of each style earn 5, 3 and 1 points. A longer wait breaks a tie, and equals earn alike."
  />
  for team in Team.all {
    row = @table.find_where(each => each.team == team) else continue
    <TeamRow team={team} row={row} rank={league_rank(@table, row)}>
      for i in 0..rounds_in_a_season {
        <g class="round" transform="translate({122 + 36 * i} 70)">
          <text class="label">"R{i + 1}"</text>
          <rect x="-16" y="8" width="32" height="32" rx="5"/>
          <text class="points" y="32">
            if @table[row].rounds.get(i) is some(points) { {points} }
          </text>
        </g>
      }
      <g class="season-total" transform="translate(318 70)">
        <text class="label">"Total"</text>
        <text class="points" y="38">{@table[row].total}</text>
      </g>
    </TeamRow>
  }
}

view TeamRow(team: Team, row: Int, rank: Rank, children: view()) {
  <g
    id="team-{team.name}"
    class="team"
    style.color={team.color}
    style.translate="0 {team_row_top(row)}px"
  >
    <rect class="plate" x="18" width="1244" height="124" rx="10"/>
    <path fill="currentColor" d="M 28 0 H 92 L 70 124 H 28 q -10 0 -10 -10 V 10 q 0 -10 10 -10"/>
    <text class="podium-rank" x="48" y="76">{rank.in_figures()}</text>
    <text class="team-name" x="108" y="42">{team.title}</text>
    children()
  </g>
}

pub view Heading(title: Str, rule: Str) {
  <text class="title" x="24" y="54">{title}</text>
  <text x="24" y="82">{rule}</text>
}
