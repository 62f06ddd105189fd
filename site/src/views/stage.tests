import test_tabs { css }
import ../rules/roster { everyone }
import ../rules/simulation { simulate_morning }
import ../viewer { paused_at }

with test_tabs

test "butterflies are piled by their waits at the last tenth minute, with the shortest on top" {
  tallies = simulate_morning(1).frames[40].tallies
  tab = paused_at(each(40, 49))
  for layer, player in everyone().sorted_by(each => -tallies[each].waited) {
    expect tab.count(css("#player-{player} ~ .flier")) == 39 - layer
  }
}

test "the picture zooms at just the widths at which the style sheets lay the page out for a phone" {
  tab = paused_at(49)
  for (width, is_phone) in [(767, true), (768, false)] {
    tab.resize(width, 900)
    expect tab.is_visible("Zoom in") == is_phone
    expect tab.is_visible(css(".ticker li + li")) != is_phone
  }
}
