import test_tabs { BrowserTab, css, open_blank_tab, wait }
import ../chart/point { Point }
import ../rules/roster { everyone, name, profile }
import ../rules/samples { prudence, rank_on_a_board, yolko }
import ../rules/simulation { simulate_morning }
import ../viewer { let_everyone_land, numbers_in, paused_at, spot_of, text_of }

with test_tabs

test "each plate in the standings has one butterfly, and that butterfly's figures, best first" {
  tallies = simulate_morning(1).frames[130].tallies
  tab = paused_at(130)
  tab.click("Standings")
  let_everyone_land()
  spots = everyone().map(player => spot_of(tab, player))
  var scores = List<(Int, Int)>()
  for rank in 1..=40 {
    plate = numbers_in(tab, "#rank-{rank}", "transform")
    player = spots.find(Point(plate[0], plate[1])) else panic("plate {rank} is empty")
    tally = tallies[player]
    expect text_of(tab, "#rank-{rank} text")
      == "{rank_on_a_board(tally, tallies)} | drank {tally.drank} | waited {tally.waited}"
    expect text_of(tab, "#player-{player} text") == name(player)
    scores.push((tally.drank, tally.waited))
  }

  expect scores == scores.sorted().reversed()
}

test "each team's row has its own eight players and their totals" {
  tallies = simulate_morning(1).frames[130].tallies
  tab = paused_at(130)
  tab.click("Teams")
  let_everyone_land()
  var drank_by_rank = List.filled(5, -1)
  for team in Team.all {
    players = everyone().filter(player => profile(player).team == team)
    drank = players.sum(player => tallies[player].drank)
    waited = players.sum(player => tallies[player].waited)
    texts = tab.texts(css("#team-{team.name} text"))
    expect texts[1] == team.title and texts[3] == "drank {drank} · waited {waited}"
    row = (texts[0].to_int() else panic("the row has no rank")) - 1
    expect players.all(player => 0.0 < spot_of(tab, player).y - team_row_top(row) < 124.0)
    drank_by_rank[row] = drank
  }

  expect drank_by_rank == drank_by_rank.sorted().reversed() and not drank_by_rank.has(-1)
}

test "six players share 25th place at 9:45, and everyone shares first at 7:00" {
  tab = paused_at(165)
  tab.click("Standings")
  expect tab.texts(css(".podium-rank, .rank"))[23..31].join(" ") == "24 =25 =25 =25 =25 =25 =25 31"
  tab.type("Time of morning", "0")
  expect tab.texts(css(".podium-rank, .rank")) == List.filled(40, "=1")
  tab.click("Teams")
  expect tab.texts(css(".podium-rank")) == List.filled(5, "=1")
}

// Each row of the league table, from the top, with a dash for a blank round.
fn league_rows(tab: BrowserTab) -> List<Text> {
  let_everyone_land()
  Team.all.sorted_by(team => spot_of(tab, 8 * Int(team)).y.to_int_clamped()).map(team => {
    texts = tab.texts(css("#team-{team.name} :is(.podium-rank, .team-name, .points)"))
    texts.map(text => if text == "" { "-" } else { text }).join(" ")
  })
}

test "the league table has each team's rank, rounds and total, and leaves later rounds blank" {
  set_time_limit(120s)
  tab = paused_at(0)
  tab.press_in("Play", "5")
  expect league_rows(tab) == Team.all.map(team => "=1 {team.title} 0 - - - - 0")
  tab.type("Time of morning", "75")
  expect text_of(tab, ".stage .title") == "Season 1, round 1, as it stands"
  expect league_rows(tab) == [
    "1 Orchid Nudgers 11 - - - - 11",
    "=2 Ember Bandits 8 - - - - 8",
    "=2 Sulphur Chancers 8 - - - - 8",
    "4 Azure Saints 4 - - - - 4",
    "5 Verdigris Rovers 1 - - - - 1",
  ]
  expect text_of(tab, "#player-{yolko} text") == "Yolko | 5"
  tab.type("Time of morning", "180")
  expect text_of(tab, ".stage .title") == "Season 1, round 1"
  expect league_rows(tab)[0] == "1 Azure Saints 14 - - - - 14"
}

test "each team's players are on its row of the league table, best first and then by the roster" {
  set_time_limit(120s)
  tab = paused_at(180, morning: 5)
  tab.click("Season")
  expect league_rows(tab)[0] == "1 Azure Saints 14 16 8 11 13 62"
  points = everyone().filter_map(player => text_of(tab, "#player-{player} .points").to_int())
  for row, team in [Team.saints, :nudgers, :bandits, :rovers, :chancers] {
    players = everyone().filter(player => profile(player).team == team)
    top = tab.bounding_box(css("#team-{team.name} .plate")).y
    expect tab.bounding_boxes(css(".team .plate")).count(plate => plate.y < top) == row
    expect players.all(player => 0.0 < spot_of(tab, player).y - team_row_top(row) < 124.0)
    expect players.sorted_by(player => spot_of(tab, player).x.to_int_clamped())
      == players.sorted_by(player => (-points[player], player))
  }
}

test "morning 10 has the same table by its address as by nine presses of New morning" {
  set_time_limit(180s)
  tab = open_blank_tab()
  tab.set_reduced_motion(true)
  is_linked = each(true, false)
  tab.visit(if is_linked { "/?morning=10" } else { "/" })
  tab.set_frame_rate(5)
  if not is_linked {
    for _ in 0..9 { tab.click("New morning") }
    tab.click("Pause")
    tab.type("Time of morning", "49")
  }

  tab.click("Season")
  expect text_of(tab, ".clock dd, .stage .title") == "7:49 | Season 2, round 5, as it stands"
  expect text_of(tab, ".podium-rank, .season-total .points")
    == "=2 | 34 | 1 | 44 | 4 | 29 | 5 | 28 | =2 | 34"
  tab.type("Time of morning", "150")
  for detour in ["Season", "Lap of honor"] {
    tab.click(detour)
    tab.click("Season")
    expect text_of(tab, ".clock dd, :is(#team-saints, #team-rovers) .season-total .points")
      == "9:30 | 44 | 48"
  }
}

test "a change of place in the league table is flown" {
  set_time_limit(120s)
  tab = paused_at(0)
  tab.click("Season")
  let_everyone_land()

  // Prudence's first sip takes the Saints to the top.
  start = spot_of(tab, prudence)
  tab.set_frame_rate(30)
  tab.click("Play")
  var last = start, longest_step = 0.0
  for _ in 0..20 {
    wait(33ms)
    longest_step = max(longest_step, (spot_of(tab, prudence) - last).length())
    last = spot_of(tab, prudence)
  }

  expect start.y - last.y > 60.0 and longest_step < 15.0
}
