import test_tabs { css }
import ../audit { Audit }
import ../rules/samples { moss, sister_sky, wallflower }
import ../rules/simulation { simulate_morning }
import ../viewer { paused_at, text_of, wears_color }

with test_tabs

test "when morning 46556's line empties at 9:59, Pardon Mimi is still the last to drink" {
  set_time_limit(120s)
  tab = paused_at(178, morning: 46556)
  expect text_of(tab, ".drinker *") == "Drinking | Pardon Mimi"
  tab.type("Time of morning", "179")
  expect text_of(tab, ".drinker *") == "Drinking | Nobody"
  tab.type("Time of morning", "180")
  expect text_of(tab, ".drinker *") == "Last to drink | Pardon Mimi"
}

test "the lap of honor names the last to drink in their team's color, even if the line is empty" {
  set_time_limit(120s)
  (number, player, last) =
    each((91263, sister_sky, "Sister Sky"), (94954, wallflower, "Wallflower"), (1, moss, "Moss"))
  tab = paused_at(49, morning: number)
  tab.click("Lap of honor")
  expect text_of(tab, ".drinker *") == "Last to drink | {last}"
  expect wears_color(tab, ".drinker dd", player)
  Audit(number, 180).expect_agreement(tab)
}

test "the score bug and the bar over the slider agree with the morning" {
  frame = simulate_morning(1).frames[60]
  drinker = frame.line.players[0]
  tab = paused_at(60)
  expect text_of(tab, ".score-bug dd") == "8:00 | {name(drinker)} | {frame.line.size()} | 3 | 1"
  expect tab.count(css(".sip")) == 54 and tab.count(css(".blink-mark")) == 9
  expect tab.attribute(css(".sip[x='59']"), "fill") == "{color(drinker)}"
  tab.type("Time of morning", "18")
  expect text_of(tab, ".score-bug dd") == "7:18 | Nobody | 20 | 1 | 1"
}
