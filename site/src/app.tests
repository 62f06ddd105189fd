import random
import test_tabs { BoundingBox, BrowserTab, becomes_true, css, open_blank_tab, wait }
import ./rules/morning { time_of_day }
import ./rules/roster { color, name }
import ./rules/samples { counted_blinks, kevin, lichen, mimi }
import ./rules/simulation { simulate_morning }
import ./viewer {
  area_of, formation_of, let_everyone_land, paused_at, paused_phone, text_of, tune_in,
}

with test_tabs

test "the broadcast is under way when the page opens, and Pause holds it" {
  tab = tune_in()
  expect tab.count(css(".flier")) == 40
  expect text_of(tab, ".clock *") == "Live | 7:49"
  wait(2500ms)
  tab.click("Pause")
  wait(5s)
  expect text_of(tab, ".clock *") == "Paused | 7:52"
}

test "a higher speed covers more of the morning" {
  tab = paused_at(7)
  tab.click("4×")
  tab.click("Play")
  wait(1300ms)
  expect text_of(tab, ".clock dd") == "7:12"
}

test "someone who prefers less motion gets a still picture" {
  tab = open_blank_tab()
  tab.set_reduced_motion(true)
  tab.visit("/")
  wait(3s)
  expect text_of(tab, ".clock *") == "Paused | 7:49"
}

test "the score bug and the strip over the slider agree with the morning" {
  frame = simulate_morning(1).frames[60]
  drinker = frame.line.players[0]
  tab = paused_at(60)
  expect text_of(tab, ".score-bug dd") == "8:00 | {name(drinker)} | {frame.line.size()} | 3 | 1"
  expect tab.count(css(".sip")) == 54 and tab.count(css(".blink-mark")) == 9
  expect tab.attribute(css(".sip[x='59']"), "fill") == "{color(drinker)}"
  tab.type("Time of morning", "18")
  expect text_of(tab, ".score-bug dd") == "7:18 | Nobody | 20 | 1 | 1"
}

test "Next blink goes to one blink after another, until there are no more" {
  tab = paused_at(140)
  tab.click("Next blink")
  expect text_of(tab, ".clock *") == "Live | 9:35"
  tab.click("Next blink")
  expect text_of(tab, ".clock dd") == "9:51" and tab.is_disabled("Next blink")
}

test "Next blink offers the last blink to someone who's paused a minute before it" {
  tab = paused_at(170)
  expect tab.is_enabled("Next blink")
}

test "from any minute, Next blink plays the first blink that hasn't begun" {
  set_time_limit(120s)
  blinks = counted_blinks(simulate_morning(2), 180)
  tab = paused_at(0, morning: 2)
  for minute in blinks.flat_map(blink => [blink - 2, blink - 1, blink]) + [0, 180] {
    tab.type("Time of morning", "{minute}")
    next = blinks.first_where(blink => blink > minute)
    expect tab.is_disabled("Next blink") == (next is none)
    due = next else continue
    tab.click("Next blink")
    expect becomes_true(2s, () => tab.count(css(".stage .shut")) == 1)
    expect text_of(tab, ".clock *") == "Live | {time_of_day(due)}"
    tab.click("Pause")
  }
}

test "the left arrow rewinds the slider while the morning plays" {
  set_time_limit(120s)
  tab = paused_at(50)
  tab.click("Play")
  for _ in 0..5 {
    tab.press_in("Time of morning", "left")
    wait(400ms)
  }

  expect text_of(tab, ".clock *") == "Live | 7:45"
}

test "the slider shows the minute that was chosen, whether paused or playing" {
  set_time_limit(120s)
  var rng = random.new(1)
  tab = paused_at(90)
  if each(false, true) { tab.click("Play") }
  for _ in 0..12 {
    chosen = 1 + rng.below(180)
    tab.type("Time of morning", "{chosen}")
    wait(400ms)  // No minute is played this quickly.
    expect text_of(tab, ".clock dd") == time_of_day(chosen)
  }
}

test "a morning that's playing ends in the lap of honor, however it gets to its end" {
  tab = tune_in()
  tab.click(each("The queue", "Standings", "Season"))
  tab.type("Time of morning", each("179", "180"))
  wait(3s)
  expect formation_of(tab) == "Lap of honor"
}

test "Play at full time starts again, and a new morning starts from its beginning" {
  tab = paused_at(180)
  expect text_of(tab, ".clock *") == "Full time | 10:00"
  tab.click("Play")
  expect text_of(tab, ".clock *") == "Live | 7:00"
  wait(2s)
  tab.click("New morning")
  expect text_of(tab, ".score-bug dd") == "7:00 | Nobody | 21 | 0 | 2"
}

test "the keyboard alone can find a player, change formation and let them go" {
  set_time_limit(120s)
  tab = paused_at(60)
  tab.type("Find a player", " kEVin")
  tab.press("enter")
  expect text_of(tab, "#card h2") == "Just Kevin" and tab.value("Find a player") == ""
  tab.focus("Play")
  tab.press("3")
  expect tab.is_visible("Species teams") and text_of(tab, ".marker") == "Just Kevin"
  tab.press("escape")
  expect tab.count(css(".marker")) == 0
  tab.press("b")
  expect text_of(tab, ".clock *") == "Live | 8:11" and tab.is_visible("Warming up")
  tab.press("p")
  expect text_of(tab, ".clock dt") == "Paused"
}

test "a search that finds nobody says so, and its letters aren't shortcuts" {
  set_time_limit(120s)
  tab = paused_at(60)
  tab.type("Find a player", "moth")
  tab.press("p")
  expect tab.is_visible("Nobody on the riverbank goes by that.")
  tab.press("enter")
  expect tab.count(css(".marker")) == 0 and text_of(tab, ".clock dt") == "Paused"
  tab.type("Find a player", "turtle")
  tab.press("enter")
  expect text_of(tab, "#card h2") == "Dolores"
}

test "the key's wings are the sizes that it says" {
  tab = tune_in()
  expect tab.is_visible("waited 60 min") and area_of(tab, ".wing-key .waiting-wing") == -60
  expect tab.is_visible("drank 15 min") and area_of(tab, ".wing-key .drinking-wing") == 15
}

test "on a phone the page fits, and a tap follows a butterfly" {
  set_time_limit(120s)
  tab = paused_phone()
  expect not tab.overflows_horizontally(css("html"))
  expect not tab.overflows_horizontally(css("[role=tablist]"))
  tab.tap(css("#handle-{kevin}"))
  expect text_of(tab, "#card h2") == "Just Kevin"
  width = tab.bounding_box(css("#handle-{kevin}")).width
  tab.click("Zoom in")
  wait(1s)
  expect tab.bounding_box(css("#handle-{kevin}")).width.is_near(2.0 * width, 1.0)
}

test "on a phone, a tap reaches a player in the bottom corner of the teams" {
  set_time_limit(120s)
  tab = paused_phone()
  tab.type("Time of morning", "170")
  tab.click("Teams")
  let_everyone_land()
  tab.tap(css("#handle-{lichen}"))
  expect text_of(tab, "#card h2") == "Lichen"
}

test "no control lies over any part of the picture, on a screen of any width" {
  set_time_limit(120s)
  tab = paused_phone()
  for width in [320, 390, 600, 767, 768, 991, 992, 1920] {
    tab.resize(width, 800)
    picture = tab.bounding_box(css(".stage"))
    expect tab.bounding_boxes(css("button, input, select")).count(box => box.overlaps(picture)) == 0
  }
}

test "at 320 pixels wide and full time, the score bug and all five tabs read whole" {
  set_time_limit(120s)
  tab = paused_phone()
  tab.resize(320, 640)
  tab.type("Time of morning", "180")
  expect [".score-bug", "[role=tablist]"].filter(part => tab.overflows_horizontally(css(part)))
    == []
}

fn expect_whole_words(tab: BrowserTab) {
  expect not tab.overflows_horizontally(css(".score-bug, .score-bug *"))
  expect not tab.overflows_horizontally(css("html, .channels, [role=tablist], [role=tab]"))
  (ticker, remark) = (tab.bounding_box(css(".ticker")), tab.bounding_boxes(css(".ticker p"))[0])
  expect remark.y + remark.height <= ticker.y + ticker.height
}

test "the score bug reads whole on the narrowest screen, whoever is drinking" {
  set_time_limit(180s)
  tab = paused_phone()
  tab.resize(320, 640)
  var seen = Set<Int>(), number = 1
  while seen.size < 40 {
    for frame in simulate_morning(number).frames {
      drinker = frame.drinker() else continue
      if seen.has(drinker) and frame.minute < 180 { continue }
      seen.add(drinker)
      tab.type("Time of morning", "{frame.minute}")
      expect text_of(tab, ".drinker dd") == name(drinker)
      expect_whole_words(tab)
    }

    tab.click("New morning")
    tab.click("Pause")
    number += 1
  }
}

test "the score bug, the tabs and the latest remark read whole at any width" {
  set_time_limit(180s)

  // Pardon Mimi has the widest name, and morning 7 has a long last call.
  sip = simulate_morning(3).frames.find_where(frame => frame.drinker() == mimi) else panic("no sip")
  (number, minute) = each((3, sip), (7, 180))
  tab = paused_at(minute, morning: number)
  for width in [320, 340, 367, 368, 384, 399, 400, 447, 448, 600, 767, 768, 850, 991, 992, 1920] {
    tab.resize(width, 640)
    expect_whole_words(tab)
  }
}

// How many rows some boxes are in. Those of one row have their middles level.
fn count_rows(boxes: [BoundingBox]) -> Int {
  middles = boxes.map(box => (box.y + box.height / 2.0).to_int_clamped()).sorted()
  var rows = 1
  for i in 1..middles.size {
    if middles[i] > middles[i - 1] + 3 { rows += 1 }
  }

  rows
}

test "at any width, the morning's number, the tabs and the key can be read, and the controls are tidy" {
  set_time_limit(180s)
  tab = paused_at(180, morning: 100000)
  for width in [320, 360, 390, 447, 448, 511, 512, 575, 576, 767, 768, 826, 827, 992, 1200, 1440] {
    tab.resize(width, 900)
    expect_whole_words(tab)
    expect tab.is_visible(css(".morning dd")) and text_of(tab, ".morning dd") == "100000"
    tabs = tab.bounding_boxes(css("[role=tab]"))
    expect tabs.size == 5 and tabs.all(box => box.y == tabs[0].y)

    // The key's own words are 19 high in a picture that's 1280 wide.
    is_key_legible = 19.0 * tab.bounding_box(css(".stage")).width / 1280.0 >= 12.0
    expect tab.is_visible("Left wing is time waited") != is_key_legible
    expect tab.is_visible("Right wing is time drinking") != is_key_legible

    controls = tab.bounding_boxes(css(".controls :is(button, .timeline, form input)"))
    expect count_rows(controls) == (if width < 576 { 3 } else { 2 })
    expect not tab.overflows_horizontally(css(".controls, .controls button, .mornings input"))
  }
}

test "at 320 by 640, the key's words are in the first screen" {
  set_time_limit(120s)
  tab = paused_phone()
  tab.resize(320, 640)
  lines = tab.bounding_boxes(css(".key-in-words span"))
  expect lines.size == 2 and lines.all(box => box.height >= 16.0 and box.y + box.height < 640.0)
}

test "pressing things at random breaks nothing" {
  set_time_limit(180s)
  tune_in().run_random_steps(40)
}
