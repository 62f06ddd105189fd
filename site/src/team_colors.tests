// Team colors, as the markup gives them. test/team_colors.py checks how they're painted.
import test_tabs { css }
import ./rules/roster { color, everyone, name }
import ./rules/samples { afteryou, fern_gully, paprika }
import ./rules/simulation { simulate_morning }
import ./viewer { let_everyone_land, paused_at, spot_of, text_of, wears_color }

with test_tabs

test "each ribbon is its butterfly's color, both in the tangle and lifted out of it" {
  set_time_limit(120s)
  frames = simulate_morning(1).frames
  tab = paused_at(0)
  for player in everyone() {
    frame = frames.last_where(each => each.line.has(player)) else panic("{player} never queues")
    tab.type("Time of morning", "{frame.minute}")
    expect wears_color(tab, "#player-{player} .butterfly", player)
    expect wears_color(tab, ".ribbons > :has(> #ribbon-{player})", player)
    tab.hover(css("#handle-{player}"))
    expect wears_color(tab, ".lit > :has(> #ribbon-{player})", player)
    expect tab.count(css(".lit .ribbon")) == 1 and tab.count(css(".ribbon[style]")) == 0
  }
}

test "a player keeps their color on their name, their tag, their card and their replay" {
  set_time_limit(120s)
  tab = paused_at(120)
  tab.click("Teams")
  let_everyone_land()
  for player in everyone() {
    tab.hover(css("#handle-{player}"))
    expect tab.attribute(css("#player-{player} .name"), "fill") == "{color(player)}"
    expect tab.attribute(css(".marker path"), "fill") == "{color(player)}"
    expect tab.attribute(css(".replay .hero"), "stroke") == "{color(player)}"
    for place in ["#player-{player}", "#card header", "#runner-{player}"] {
      expect wears_color(tab, "{place} .butterfly", player)
    }

    expect text_of(tab, "#runner-{player} .name") == name(player)
  }
}

test "in the lap of honor, everyone trails a streamer of their own color" {
  tab = paused_at(180)
  tab.click("Lap of honor")
  tab.click("Play")
  let_everyone_land()
  for player in everyone() {
    streamer = css(".streamer[d^='M {spot_of(tab, player).svg()} ']")
    expect tab.attribute(streamer, "stroke") == "{color(player)}"
    expect wears_color(tab, "#player-{player} .butterfly", player)
  }
}

test "a remark is edged in the color of the player that it's about" {
  tab = paused_at(100)
  for (row, player) in [(1, paprika), (2, afteryou), (3, fern_gully)] {
    remark = ".transcript li:nth-child({row}) p"
    expect text_of(tab, remark).starts_with(name(player)) and wears_color(tab, remark, player)
  }
}
