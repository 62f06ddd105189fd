import test_tabs { BrowserTab, css }
import ../chart/point { Point }
import ../rules/roster { Player, name }
import ../viewer { numbers_in, paused_at, text_of }

with test_tabs

const julep = 34

fn point_to(tab: BrowserTab, spot: Point) { tab.point_at(css(".stage"), spot.x, spot.y) }

// Leaves the pointer on a part of a player's ribbon that nothing covers, with nobody lit.
fn rest_on_ribbon(tab: BrowserTab, player: Player) -> Point {
  numbers = numbers_in(tab, "#ribbon-{player}", "d")
  for pair in numbers.chunks(2) {
    spot = Point(pair[0], pair[1])
    if spot.x < 100.0 { continue }
    point_to(tab, spot)
    is_uncovered = text_of(tab, ".marker") == name(player)
    tab.press("escape")
    if is_uncovered { return spot }
  }

  panic("{name(player)}'s ribbon is covered")
}

// The card, its button and the rings.
fn focus_of(tab: BrowserTab) -> Text { text_of(tab, ".marker, #card h2, .about button") }

// Clicks where the pointer rests, and moves it about a pixel while the button is down.
fn click_and_slip(tab: BrowserTab, spot: Point) {
  tab.pointer_down()
  point_to(tab, spot + Point(1.3, 0.0))
  tab.pointer_up()
}

test "a click on Julep's unlit ribbon follows her though it slips a pixel, and another lets her go" {
  set_time_limit(120s)
  tab = paused_at(49)
  tab.resize(1440, 900)
  spot = rest_on_ribbon(tab, julep)
  expect tab.count(css(".lit .ribbon")) == 0
  click_and_slip(tab, spot)
  tab.hover("New morning")
  expect focus_of(tab) == "Julep | Julep | Unfollow"

  point_to(tab, spot)
  click_and_slip(tab, spot)
  tab.hover("New morning")
  expect focus_of(tab) == "Lady Barge | Follow"
}
