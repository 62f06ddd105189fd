import test_tabs { BrowserTab, css, wait }
import ../audit { Audit }
import ../chart/point { Point }
import ../rules/roster { everyone }
import ../rules/samples { lucy, tiptoe }
import ../rules/simulation { simulate_morning }
import ../viewer {
  clock_and_formation, formation_of, let_everyone_land, paused_at, spot_of, text_of,
}

with test_tabs

test "the lap begins at full time, and doesn't drag back a viewer who leaves it" {
  tab = paused_at(178)
  tab.click("Play")
  wait(4s)
  expect formation_of(tab) == "Lap of honor"
  expect tab.texts(css(".award text"))[..2]
    == ["The Golden Tear", "Lucy Fur · drank for 17 minutes"]
  expect tab.attribute(css(".crown"), "transform")
    == tab.attribute(css("#player-{lucy}"), "transform")
  tab.click("Standings")
  wait(2s)
  expect formation_of(tab) == "Standings"
  expect text_of(tab, ".clock *") == "Full time | 10:00"
}

test "choosing the lap skips to full time, and rewinding returns to the queue" {
  tab = paused_at(30)
  tab.click("Lap of honor")
  tab.click("Play")
  expect text_of(tab, ".clock *") == "Full time | 10:00"
  tab.type("Time of morning", "90")
  expect formation_of(tab) == "The queue"
}

test "arrowing across the lap's tab comes back to the same minute, unless the slider has moved" {
  tab = paused_at(75)
  at_the_eye = spot_of(tab, tiptoe)
  tab.press_in("The queue", "left")
  expect clock_and_formation(tab) == "Paused | 8:15 | Season"
  tab.press("left")
  expect clock_and_formation(tab) == "Full time | 10:00 | Lap of honor"
  let_everyone_land()
  on_the_lap = spot_of(tab, tiptoe)
  tab.press("right")
  tab.press("right")
  expect clock_and_formation(tab) == "Paused | 8:15 | The queue"
  expect text_of(tab, ".drinker dd") == "Tiptoe" and spot_of(tab, tiptoe) == on_the_lap
  let_everyone_land()
  expect spot_of(tab, tiptoe) == at_the_eye

  tab.click("Lap of honor")
  tab.type("Time of morning", "120")
  tab.click("Teams")
  expect clock_and_formation(tab) == "Paused | 9:00 | Teams"
  tab.type("Time of morning", "180")
  tab.click("Lap of honor")
  tab.click("Standings")
  expect clock_and_formation(tab) == "Full time | 10:00 | Standings"
}

test "everyone laps in the direction of their larger wing" {
  tallies = simulate_morning(1).frames[180].tallies
  tab = paused_at(180)
  tab.click("Lap of honor")
  let_everyone_land()
  before = everyone().map(player => spot_of(tab, player) - Point(640.0, 420.0))
  tab.click("Play")
  wait(1s)
  for player, was in before {
    now = spot_of(tab, player) - Point(640.0, 420.0)
    is_clockwise = was.x * now.y > was.y * now.x
    expect is_clockwise == (tallies[player].drank > tallies[player].waited)
  }
}

test "morning 7's two champions share the Golden Tear and the top of the podium" {
  tab = paused_at(180, morning: 7)
  tab.click("Standings")
  expect text_of(tab, ".podium-rank") == "=1 | =1 | 3"
  expect tab.texts(css(".box-score td button"))[..3] == ["Elbows", "Wrong Way", "Lady Barge"]
  tab.click("Lap of honor")
  expect tab.count(css(".crown")) == 2
    and tab.count(css(".flier ~ .crown:not(:has(~ .flier))")) == 2
  prizes = tab.texts(css(".award text"))
  expect prizes[..3]
    == ["The Golden Tear", "Elbows and Wrong Way drank for 16 minutes each", "Patience of a Saint"]
  expect prizes[3].starts_with("Rhubarb · ")
}

test "morning 69 has three crowns, and nobody laps across its champions' names" {
  set_time_limit(180s)
  tab = paused_at(180, morning: 69)
  tab.click("Lap of honor")
  let_everyone_land()
  expect tab.count(css(".crown")) == 3
  expect tab.texts(css(".award text"))[..2]
    == ["The Golden Tear", "Zip Malone, Lucky Dip and Elbows · drank for 17 minutes each"]
  names = tab.bounding_boxes(css(".winner"))[..3]
  titles = tab.bounding_boxes(css(".prize"))
  expect names.all(box => titles[0].y < box.y and box.y + box.height < titles[1].y)

  // This is long enough for someone to pass every point of the lap.
  tab.click("Play")
  for _ in 0..12 {
    wait(400ms)
    expect not tab.bounding_boxes(css(".flier")).any(flier => names.any(box => box.overlaps(flier)))
  }
}

// A few seconds are enough for someone to pass every point of the outer ring, and chart/lap.tests
// follows the inner one all the way round.
fn expect_clear_words(tab: BrowserTab) {
  words = tab.bounding_boxes(css(".scene text, .wing-key text"))
  picture = tab.bounding_box(css(".stage"))
  zoom = 1280.0 / picture.width
  for box in tab.bounding_boxes(css(".award")) {
    corner = Point(box.x - picture.x, box.y - picture.y) * zoom
    expect corner.x >= infield.left - 2.0 and corner.x + box.width * zoom <= infield.right
    expect corner.y >= infield.top and corner.y + box.height * zoom <= infield.bottom
  }

  pieces = tab.bounding_boxes(css(".award, .stage .turtle"))
  for i, piece in pieces { expect not pieces[..i].any(other => other.overlaps(piece)) }

  tab.click("Play")
  for _ in 0..8 {
    wait(600ms)
    fliers = tab.bounding_boxes(css(".flier, .crown, .marker"))
    expect not fliers.any(flier => words.any(box => box.overlaps(flier)))
  }
}

test "morning 6740's four champions are all named, and nobody crosses the lap's words" {
  set_time_limit(180s)
  tab = paused_at(180, morning: 6740)
  tab.click("Follow Elbows")
  tab.click("Lap of honor")
  let_everyone_land()
  expect tab.texts(css(".award text"))[1]
    .starts_with("Lady Barge, Lucky Dip, Elbows and Wrong Way ")
  expect tab.texts(css(".award text"))[8..] == [
    "Season 1348 champions",
    "Sulphur Chancers · 47 points",
    "Player of the Season",
    "Lucky Dip · 14 points",
  ]
  expect_clear_words(tab)
}

// Of all 20000 seasons, these have the most champions, the most Players of the Season, and the
// most of both together.
test "the most widely shared honors are all named, and stay clear too" {
  set_time_limit(180s)
  number = each(5385, 56405, 47760)
  tab = paused_at(180, morning: number)
  tab.click("Lap of honor")
  let_everyone_land()
  Audit(number, 180).expect_agreement(tab)
  expect_clear_words(tab)
}

test "the lap has the season's honors in round 5 alone, even when it's chosen early" {
  set_time_limit(120s)
  tab = paused_at(150, morning: 10)
  tab.click("Lap of honor")
  expect tab.texts(css(".award text"))[8..10]
    == ["Season 2 champions", "Verdigris Rovers · 44 points"]
  tab.click(each("Previous morning", "New morning"))
  tab.click("Lap of honor")
  expect tab.count(css(".award")) == 4
}
