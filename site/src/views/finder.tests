import test_tabs { css }
import ../viewer { focus_of, on_a_desktop, paused_at, text_of }

with test_tabs

test "the keyboard alone can find a player, change formation and let them go" {
  set_time_limit(120s)
  tab = paused_at(60)
  tab.type("Find a player", " kEVin")
  tab.press("enter")
  expect text_of(tab, "#card h2") == "Just Kevin" and tab.value("Find a player") == ""
  tab.focus("Play")
  tab.press("3")
  expect tab.is_visible("Species teams") and text_of(tab, ".marker") == "Just Kevin"
  tab.press("escape")
  expect tab.count(css(".marker")) == 0
  tab.press("b")
  expect text_of(tab, ".clock *") == "Live | 8:11" and tab.is_visible("Warming up")
  tab.press("p")
  expect text_of(tab, ".clock dt") == "Paused"
}

test "a search that finds nobody says so, and its letters aren't shortcuts" {
  set_time_limit(120s)
  tab = paused_at(60)
  tab.type("Find a player", "moth")
  tab.press("p")
  expect tab.is_visible("Nobody on the riverbank goes by that.")
  tab.press("enter")
  expect tab.count(css(".marker")) == 0 and text_of(tab, ".clock dt") == "Paused"
  tab.type("Find a player", "turtle")
  tab.press("enter")
  expect text_of(tab, "#card h2") == "Dolores"
}

test "a team's name finds just its players, in the roster's order, and Enter follows the first" {
  saints = [
    "Prudence", "Afteryou", "Old Cobalt", "Sister Sky", "Godot", "Bluebell", "Deacon", "Lucy Fur",
  ]
  tab = on_a_desktop(49)
  tab.type("Find a player", "saints")
  expect tab.texts(css("[role=option]")) == saints.map(saint => "{saint}, Azure Saints")
  tab.press("enter")
  expect focus_of(tab) == "Prudence | Prudence | Unfollow"
}
