import test_tabs { BrowserTab, css, wait }
import ../chart/cover { coverings }
import ../rules/roster { everyone }
import ../rules/samples { counted_blinks }
import ../rules/simulation { simulate_morning }
import ../viewer { area_of, minute_on_slider, numbers_in, paused_at, spot_of, text_of }

with test_tabs

test "each wing's area is the minutes that were spent in line or at the open eye" {
  minute = each(0, 72, 180)
  played = simulate_morning(1).frames[1..minute + 1].map(frame => (frame.line.players, frame.eye))
  tab = paused_at(minute)
  for player in everyone() {
    in_line = played.count(((line, _)) => line.has(player))
    drank = played.count(((line, eye)) => line[0] == player and eye == :open)
    expect area_of(tab, "#player-{player} .waiting-wing") == -(in_line - drank)
    expect area_of(tab, "#player-{player} .drinking-wing") == drank
  }
}

// The point at which a path starts, and then at which each of its pieces ends.
fn corners_of(tab: BrowserTab, selector: Str) -> List<Point> {
  path = tab.attribute(css(selector), "d") else panic("{selector} isn't a path")
  path.replace("L", "C").replace("Q", "C").split('C').list().map(piece => {
    numbers = piece.words().list().filter_map(word => word.to_float())
    Point(numbers[numbers.size - 2], numbers[numbers.size - 1])
  })
}

test "the ribbons are stacked in the order of the line in every minute, blink and all" {
  number = each(1, 2)
  frames = simulate_morning(number).frames
  tab = paused_at(24, morning: number)
  for minute in 1..=24 {
    heights = frames[minute].line.players.map(player => {
      curves = frames[1..minute + 1].count(frame => frame.line.has(player))
      corners_of(tab, "#ribbon-{player}")[curves].y
    })

    expect every i in 1..heights.size { heights[i] > heights[i - 1] + 10.0 }
  }
}

test "each ribbon ends at its butterfly, and only the drinker is at the eye" {
  number = each(1, 2)
  line = simulate_morning(number).frames[100].line.players
  tab = paused_at(100, morning: number)
  for player in line {
    path = numbers_in(tab, "#ribbon-{player}", "d")
    expect Point(path[path.size - 2], path[path.size - 1]) == spot_of(tab, player)
  }

  eye = Point(numbers_in(tab, ".stage .iris", "cx")[0], numbers_in(tab, ".stage .iris", "cy")[0])
  expect everyone().filter(player => (spot_of(tab, player) - eye).length() < 100.0) == [line[0]]
}

test "in a blink the eye is shut and nobody drinks" {
  tab = paused_at(39)
  expect tab.count(css(".stage .shut")) == 1 and tab.count(css(".proboscis")) == 0
  expect text_of(tab, ".tick text") == "7:10 | Blink 1 | 7:20 | 7:30 | Blink 2"
  tab.type("Time of morning", "41")
  expect tab.count(css(".stage .shut")) == 0 and tab.count(css(".proboscis")) == 1
}

test "each place's label is beside the butterfly who holds it" {
  line = simulate_morning(1).frames[100].line.players
  tab = paused_at(100)
  for (label, place) in [("5th", 4), ("8th", 7), ("11th", 10), ("14th", 13), ("17th", 16)] {
    [x, y] = ["x", "y"].filter_map(
      axis => tab.attribute(css(".stage .place", text: label), axis)?.to_float()
    ) else panic("{label} has no position")
    expect everyone().min_by(player => (spot_of(tab, player) - Point(x, y)).length()) == line[place]
    expect spot_of(tab, line[place]).y.is_near(y, 10.0)
  }
}

test "ribbons and the proboscis stay on their butterflies while a blink plays" {
  set_time_limit(120s)
  morning = simulate_morning(2)
  blink = counted_blinks(morning, 180)[3]
  tab = paused_at(blink - 3, morning: 2)
  tab.click("Play")
  var minute = 0
  while minute < blink + 4 {
    wait(600ms)
    minute = minute_on_slider(tab)
    frame = morning.frames[minute]
    for player in frame.line.players {
      expect corners_of(tab, "#ribbon-{player}").last() == spot_of(tab, player)
    }

    if frame.eye == :open {
      expect (corners_of(tab, ".proboscis")[0] - spot_of(tab, frame.line.players[0])).length() < 9.0
    }
  }
}

test "late in the morning, the ribbons still keep the line's order back to the screen's edge" {
  frames = simulate_morning(2).frames
  tab = paused_at(150, morning: 2)

  // A trail starts at its butterfly, and then has a point for each minute, going back in time.
  regulars = frames[150].line.players.filter(player => frames[90].line.has(player))
  trails = Map.of(regulars, player => (player, corners_of(tab, "#ribbon-{player}").reversed()))
  expect regulars.size > 5 and trails.all((_, trail) => trail[trail.size - 1].x < 0.0)
  for age in 0..trails[regulars[0]].size - 1 {
    in_order = frames[150 - age].line.players.filter(player => regulars.has(player))
    heights = in_order.map(player => trails[player][age + 1].y)
    expect every i in 1..heights.size { heights[i] > heights[i - 1] + 10.0 }
  }
}

test "a blink's label and band are on its tangle, which is stretched out" {
  number = each(1, 2, 3)
  morning = simulate_morning(number)
  blink = counted_blinks(morning, 180)[0]
  tab = paused_at(blink + 5, morning: number)
  front = morning.frames[blink].line.players[0]
  minutes_in_line = morning.frames[1..blink + 1].count(frame => frame.line.has(front))
  corners = corners_of(tab, "#ribbon-{front}")
  at_the_eye = corners[minutes_in_line]
  expect numbers_in(tab, ".tick.blink", "transform") == [at_the_eye.x, at_the_eye.y]

  expect tab.count(css(".blink-band")) == 2
  band = corners_of(tab, ".blink-band:first-of-type")
  expect band.last() == at_the_eye and at_the_eye.x - band[0].x > 60.0
}

test "at 9:45, no left wing covers anyone else's body or right wing" {
  tab = paused_at(165)
  spots = everyone().map(player => spot_of(tab, player))
  expect coverings(spots, simulate_morning(1).frames[165].tallies) == []
}
