import test_tabs { BrowserTab, css }
import ../rules/roster { everyone }
import ../rules/simulation { simulate_morning }
import ../viewer { area_of, numbers_in, paused_at, spot_of, text_of }

with test_tabs

test "each wing's area is the minutes that were spent in line or at the open eye" {
  minute = each(0, 72, 180)
  played = simulate_morning(1).frames[1..minute + 1].map(frame => (frame.line.players, frame.eye))
  tab = paused_at(minute)
  for player in everyone() {
    in_line = played.count(((line, _)) => line.has(player))
    drank = played.count(((line, eye)) => line[0] == player and eye == :open)
    expect area_of(tab, "#player-{player} .waiting-wing") == -(in_line - drank)
    expect area_of(tab, "#player-{player} .drinking-wing") == drank
  }
}

// The height at which a ribbon starts, and then at which each of its minutes ends.
fn heights_along(tab: BrowserTab, player: Int) -> List<F64> {
  path = tab.attribute(css("#ribbon-{player}"), "d") else panic("there's no ribbon")
  path.replace("L", "C")
    .split('C')
    .list()
    .filter_map(piece => piece.trim().cut_last(' ').1?.to_float())
}

test "the ribbons are stacked in the order of the line in every minute, blink and all" {
  frames = simulate_morning(1).frames
  tab = paused_at(24)
  for minute in 1..=24 {
    heights = frames[minute].line.players.map(player => {
      curves = frames[1..minute + 1].count(frame => frame.line.has(player))
      heights_along(tab, player)[curves]
    })

    expect every i in 1..heights.size { heights[i] > heights[i - 1] + 10.0 }
  }
}

test "each ribbon ends at its butterfly, and only the drinker is at the eye" {
  line = simulate_morning(1).frames[100].line.players
  tab = paused_at(100)
  for player in line {
    path = numbers_in(tab, "#ribbon-{player}", "d")
    expect Point(path[path.size - 2], path[path.size - 1]) == spot_of(tab, player)
  }

  eye = Point(numbers_in(tab, ".stage .iris", "cx")[0], numbers_in(tab, ".stage .iris", "cy")[0])
  expect everyone().filter(player => (spot_of(tab, player) - eye).length() < 100.0) == [line[0]]
}

test "in a blink the eye is shut and nobody drinks" {
  tab = paused_at(39)
  expect tab.count(css(".stage .shut")) == 1 and tab.count(css(".proboscis")) == 0
  expect text_of(tab, ".tick text") == "7:10 | Blink 1 | 7:20 | 7:30 | Blink 2"
  tab.type("Time of morning", "41")
  expect tab.count(css(".stage .shut")) == 0 and tab.count(css(".proboscis")) == 1
}

test "each place's label is beside the butterfly who holds it" {
  line = simulate_morning(1).frames[100].line.players
  tab = paused_at(100)
  for (label, place) in [("4th", 3), ("8th", 7), ("12th", 11), ("16th", 15)] {
    [x, y] = ["x", "y"].filter_map(
      axis => tab.attribute(css(".stage .place", text: label), axis)?.to_float()
    ) else panic("{label} has no position")
    expect everyone().min_by(player => (spot_of(tab, player) - Point(x, y)).length()) == line[place]
    expect spot_of(tab, line[place]).y.is_near(y, 10.0)
  }
}
