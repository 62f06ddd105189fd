import test_tabs { wait }
import ../rules/roster { everyone }
import ../rules/simulation { simulate_morning }
import ../viewer { area_of, let_everyone_land, numbers_in, paused_at, spot_of }

with test_tabs

test "nobody jumps at a cut, even one that interrupts a flight" {
  set_time_limit(120s)
  tab = paused_at(90)
  for cut in ["Standings", "Teams", "The queue", "Next blink", "Lap of honor", "New morning"] {
    before = everyone().map(player => spot_of(tab, player))
    tab.click(cut)
    expect everyone().all(player => (spot_of(tab, player) - before[player]).length() < 0.2)
    wait(500ms)
    expect everyone().count(player => spot_of(tab, player) != before[player]) > 30
  }
}

test "wings keep their areas in every formation" {
  tallies = simulate_morning(1).frames[90].tallies
  tab = paused_at(90)
  tab.click(each("Standings", "Teams"))
  for player in everyone() {
    expect area_of(tab, "#player-{player} .waiting-wing") == -tallies[player].waited
    expect area_of(tab, "#player-{player} .drinking-wing") == tallies[player].drank
  }
}

test "a paused butterfly holds its wings flat, and tilts toward the larger one" {
  tallies = simulate_morning(1).frames[170].tallies
  tab = paused_at(170)
  for player in everyone() {
    pose = numbers_in(tab, "#player-{player} .pose", "transform")
    expect (pose[2] > 0.0) == (tallies[player].drank > tallies[player].waited)
    expect pose[3..] == [1.0, 1.0]
  }
}

test "a change of rank in the standings is flown too" {
  climber = simulate_morning(1).frames[52].line.players[0]
  tab = paused_at(51)
  tab.click("Standings")
  let_everyone_land()
  start = spot_of(tab, climber)
  tab.set_frame_rate(30)
  tab.click("Play")
  var last = start, longest_step = 0.0
  for _ in 0..20 {
    wait(33ms)
    longest_step = max(longest_step, (spot_of(tab, climber) - last).length())
    last = spot_of(tab, climber)
  }

  trip = (last - start).length()
  expect trip > 100.0 and longest_step < trip / 5.0
}
