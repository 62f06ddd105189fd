import test_tabs { css }
import ../chart/point { Point }
import ../rules/roster { Team, everyone, name, profile }
import ../rules/samples { rank_on_a_board }
import ../rules/simulation { simulate_morning }
import ../viewer { let_everyone_land, numbers_in, paused_at, spot_of, text_of }

with test_tabs

test "each plate in the standings has one butterfly, and that butterfly's figures, best first" {
  tallies = simulate_morning(1).frames[130].tallies
  tab = paused_at(130)
  tab.click("Standings")
  let_everyone_land()
  spots = everyone().map(player => spot_of(tab, player))
  var scores = List<(Int, Int)>()
  for rank in 1..=40 {
    plate = numbers_in(tab, "#rank-{rank}", "transform")
    player = spots.find(Point(plate[0], plate[1])) else panic("plate {rank} is empty")
    tally = tallies[player]
    expect text_of(tab, "#rank-{rank} text")
      == "{rank_on_a_board(tally, tallies)} | drank {tally.drank} | waited {tally.waited}"
    expect text_of(tab, "#player-{player} text") == name(player)
    scores.push((tally.drank, tally.waited))
  }

  expect scores == scores.sorted().reversed()
}

test "each team's row has its own eight players and their totals" {
  tallies = simulate_morning(1).frames[130].tallies
  tab = paused_at(130)
  tab.click("Teams")
  let_everyone_land()
  var drank_by_rank = List.filled(5, -1)
  for team in Team.all {
    players = everyone().filter(player => profile(player).team == team)
    drank = players.sum(player => tallies[player].drank)
    waited = players.sum(player => tallies[player].waited)
    texts = tab.texts(css("#team-{team.name} text"))
    expect texts[1] == team.title and texts[3] == "drank {drank} · waited {waited}"
    row = (texts[0].to_int() else panic("the row has no rank")) - 1
    expect players.all(player => 0.0 < spot_of(tab, player).y - team_row_top(row) < 124.0)
    drank_by_rank[row] = drank
  }

  expect drank_by_rank == drank_by_rank.sorted().reversed() and not drank_by_rank.has(-1)
}

test "six players share 25th place at 9:45, and everyone shares first at 7:00" {
  tab = paused_at(165)
  tab.click("Standings")
  expect tab.texts(css(".podium-rank, .rank"))[23..31].join(" ") == "24 =25 =25 =25 =25 =25 =25 31"
  tab.type("Time of morning", "0")
  expect tab.texts(css(".podium-rank, .rank")) == List.filled(40, "=1")
  tab.click("Teams")
  expect tab.texts(css(".podium-rank")) == List.filled(5, "=1")
}
