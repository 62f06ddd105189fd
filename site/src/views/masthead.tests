import test_tabs
import ../audit { Audit }
import ../rules/samples { moss, sister_sky, wallflower }
import ../viewer { paused_at, text_of, wears_color }

with test_tabs

test "when morning 46556's line empties at 9:59, Pardon Mimi is still the last to drink" {
  set_time_limit(120s)
  tab = paused_at(178, morning: 46556)
  expect text_of(tab, ".drinker *") == "Drinking | Pardon Mimi"
  tab.type("Time of morning", "179")
  expect text_of(tab, ".drinker *") == "Drinking | Nobody"
  tab.type("Time of morning", "180")
  expect text_of(tab, ".drinker *") == "Last to drink | Pardon Mimi"
}

test "the lap of honor names the last to drink in their team's color, even if the line is empty" {
  set_time_limit(120s)
  (number, player, last) =
    each((91263, sister_sky, "Sister Sky"), (94954, wallflower, "Wallflower"), (1, moss, "Moss"))
  tab = paused_at(49, morning: number)
  tab.click("Lap of honor")
  expect text_of(tab, ".drinker *") == "Last to drink | {last}"
  expect wears_color(tab, ".drinker dd", player)
  Audit(number, 180).expect_agreement(tab)
}
