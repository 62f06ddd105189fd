import test_tabs { BrowserTab, css, wait }
import ../chart/formations { Formation }
import ../rules/roster { everyone }
import ../rules/simulation { simulate_morning }
import ../viewer { area_of, let_everyone_land, numbers_in, paused_at, spot_of, tilt_of }

with test_tabs

test "nobody jumps at a cut, even one that interrupts a flight" {
  set_time_limit(120s)
  tab = paused_at(90)
  for cut in [
    "Standings", "Teams", "Season", "The queue", "Next blink", "Lap of honor", "New morning",
  ] {
    before = everyone().map(player => spot_of(tab, player))
    tab.click(cut)
    expect everyone().all(player => (spot_of(tab, player) - before[player]).length() < 0.2)
    wait(500ms)
    expect everyone().count(player => spot_of(tab, player) != before[player]) > 30
  }
}

test "nobody jumps when the time or the morning changes, in any formation" {
  formation = Formation.all[each(0..5)]
  tab = paused_at(90)
  tab.click(formation.title)
  let_everyone_land()
  before = everyone().map(player => spot_of(tab, player))
  if each(true, false) { tab.type("Time of morning", "20") } else { tab.click("New morning") }
  expect everyone().all(player => (spot_of(tab, player) - before[player]).length() < 0.2)
  wait(500ms)
  expect everyone().count(player => spot_of(tab, player) != before[player]) > 20
}

test "wings keep their areas in every formation" {
  tallies = simulate_morning(1).frames[90].tallies
  tab = paused_at(90)
  tab.click(each("Standings", "Teams", "Season"))
  for player in everyone() {
    expect area_of(tab, "#player-{player} .waiting-wing") == -tallies[player].waited
    expect area_of(tab, "#player-{player} .drinking-wing") == tallies[player].drank
  }
}

test "a paused butterfly holds its wings flat, and tilts toward the larger one" {
  tallies = simulate_morning(1).frames[170].tallies
  tab = paused_at(170)
  for player in everyone() {
    pose = numbers_in(tab, "#player-{player} .pose", "transform")
    expect (pose[2] > 0.0) == (tallies[player].drank > tallies[player].waited)
    expect pose[3..] == [1.0, 1.0]
  }
}

test "a change of rank on either board is flown too" {
  climber = simulate_morning(1).frames[52].line.players[0]
  tab = paused_at(51)
  tab.click(each("Standings", "Teams"))
  let_everyone_land()
  start = spot_of(tab, climber)
  tab.set_frame_rate(30)
  tab.click("Play")
  var last = start, longest_step = 0.0
  for _ in 0..20 {
    wait(33ms)
    longest_step = max(longest_step, (spot_of(tab, climber) - last).length())
    last = spot_of(tab, climber)
  }

  trip = (last - start).length()
  expect trip > 100.0 and longest_step < trip / 5.0
}

// `group` is the element that tilts the butterfly. Wings that round to the same area may go either
// way.
fn expect_lean_to_larger_wing(tab: BrowserTab, group: Str) {
  excess = area_of(tab, "{group} .drinking-wing") + area_of(tab, "{group} .waiting-wing")
  expect excess == 0 or F64(excess) * tilt_of(tab, group) > 0.0
}

test "in play, everyone hovers and leans toward their larger wing, in every formation" {
  set_time_limit(120s)
  tab = paused_at(120)
  tab.click("Play")
  for formation in Formation.all {
    tab.click(formation.title)
    poses = everyone().map(player => numbers_in(tab, "#player-{player} .pose", "transform"))
    wait(600ms)
    for player in everyone() {
      expect numbers_in(tab, "#player-{player} .pose", "transform") != poses[player]
      expect_lean_to_larger_wing(tab, "#player-{player} .pose")
    }
  }
}

test "everyone leans toward their larger wing on their card and in their replay" {
  set_time_limit(120s)
  tab = paused_at(120)
  for player in everyone() {
    tab.hover(css("#handle-{player}"))
    expect_lean_to_larger_wing(tab, "#card header svg > g")
    expect_lean_to_larger_wing(tab, "#runner-{player} > g")
  }
}

test "each flight to a new formation curves toward that butterfly's own larger wing" {
  tallies = simulate_morning(1).frames[170].tallies
  tab = paused_at(170)
  starts = everyone().map(player => spot_of(tab, player))
  tab.click("Standings")
  wait(600ms)
  midway = everyone().map(player => spot_of(tab, player))
  let_everyone_land()
  for player, tally in tallies {
    if tally.drank == tally.waited { continue }
    (first, second) = (midway[player] - starts[player], spot_of(tab, player) - midway[player])
    is_clockwise = first.x * second.y > first.y * second.x
    expect is_clockwise == (tally.drank > tally.waited)
  }
}
