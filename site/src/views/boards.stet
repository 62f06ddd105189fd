// The boards behind the butterflies in the standings and in the teams.
import ../broadcast
import ../chart/formations { standings_spot, team_row_top }
import ../rules/roster { Player, Team }
import ../rules/standings { Rank, Squad, rank_of, standings, team_rank, team_standings }

pub view StandingsBoard() {
  <Heading title="Standings" rule="Most minutes drunk wins, then most waited."/>
  for i, player in standings(broadcast.frame) key i {
    <RankPlate position={i + 1} player={player}/>
  }
}

// Players who share a rank still have a position each.
view RankPlate(position: Int, player: Player) {
  live spot = standings_spot(position)
  live rank = rank_of(broadcast.frame, player)
  live tally = broadcast.frame.tallies[player]

  <g id="rank-{position}" transform="translate({@spot.svg()})">
    if position <= 3 {
      <path class="spotlight" d="M -30 -140 H 2 L 50 78 H -90 Z"/>
      <rect
        class="medal-{@rank.number}"
        x="-92"
        y="76"
        width="144"
        height={180.0 - @spot.y}
        rx="6"
      />
      <text class="podium-rank" x="-64" y="117">{@rank.in_figures()}</text>
      <text class="podium-figure" x="-38" y="98">"drank {@tally.drank}"</text>
      <text class="podium-figure" x="-38" y="118">"waited {@tally.waited}"</text>
    } else {
      <rect class="plate" x="-66" y="-48" width="92" height="156" rx="8"/>
      <text class="rank" x="20" y="-28">{@rank.in_figures()}</text>
      <text class="figure drank" x="-20" y="84">"drank {@tally.drank}"</text>
      <text class="figure" x="-20" y="101">"waited {@tally.waited}"</text>
    }
  </g>
}

pub view TeamsBoard() {
  live squads = team_standings(broadcast.frame)

  <Heading
    title="Species teams"
    rule="Ranked by minutes drunk, with each team's best player first."
  />

  // The rows keep their order in the page, so that a transition can slide them past each other.
  for team in Team.all {
    row = @squads.find_where(squad => squad.team == team) else continue
    <TeamRow row={row} rank={team_rank(@squads, row)} squad={@squads[row]}/>
  }
}

view TeamRow(row: Int, rank: Rank, squad: Squad) {
  <g
    id="team-{squad.team.name}"
    class="team"
    style.color={squad.team.color}
    style.translate="0 {team_row_top(row)}px"
  >
    <rect class="plate" x="18" width="1244" height="124" rx="10"/>
    <path fill="currentColor" d="M 28 0 H 92 L 70 124 H 28 q -10 0 -10 -10 V 10 q 0 -10 10 -10"/>
    <text class="podium-rank" x="48" y="76">{rank.in_figures()}</text>
    <text class="team-name" x="108" y="42">{squad.team.title}</text>
    <text class="species" x="108" y="66">{squad.team.species}</text>
    <text class="total" x="108" y="100">
      "drank {squad.total.drank} · waited {squad.total.waited}"
    </text>
  </g>
}

pub view Heading(title: Str, rule: Str) {
  <text class="title" x="24" y="54">{title}</text>
  <text x="24" y="82">{rule}</text>
}
