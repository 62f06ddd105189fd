// The whole page, from a phone's width up. The strip and Show team have their own tests of this,
// and test/words.py tries other fonts.
import test_tabs { BoundingBox, BrowserTab, css, wait }
import ./rules/roster { name }
import ./rules/samples { kevin, lichen, mimi }
import ./rules/simulation { simulate_morning }
import ./viewer { let_everyone_land, paused_at, paused_phone, text_of }

with test_tabs

test "on a phone the page fits, and a tap follows a butterfly" {
  set_time_limit(120s)
  tab = paused_phone()
  expect not tab.overflows_horizontally(css("html"))
  expect not tab.overflows_horizontally(css("[role=tablist]"))
  tab.tap(css("#handle-{kevin}"))
  expect text_of(tab, "#card h2") == "Just Kevin"
  width = tab.bounding_box(css("#handle-{kevin}")).width
  tab.click("Zoom in")
  wait(1s)
  expect tab.bounding_box(css("#handle-{kevin}")).width.is_near(2.0 * width, 1.0)
}

test "on a phone, a tap reaches a player in the bottom corner of the teams" {
  set_time_limit(120s)
  tab = paused_phone()
  tab.type("Time of morning", "170")
  tab.click("Teams")
  let_everyone_land()
  tab.tap(css("#handle-{lichen}"))
  expect text_of(tab, "#card h2") == "Lichen"
}

test "no control lies over any part of the picture, on a screen of any width" {
  set_time_limit(120s)
  tab = paused_phone()
  for width in [320, 390, 600, 767, 768, 991, 992, 1920] {
    tab.resize(width, 800)
    picture = tab.bounding_box(css(".stage"))
    expect tab.bounding_boxes(css("button, input, select")).count(box => box.overlaps(picture)) == 0
  }
}

test "at 320 pixels wide and full time, the score bug and all five tabs read whole" {
  set_time_limit(120s)
  tab = paused_phone()
  tab.resize(320, 640)
  tab.type("Time of morning", "180")
  expect [".score-bug", "[role=tablist]"].filter(part => tab.overflows_horizontally(css(part)))
    == []
}

fn expect_whole_words(tab: BrowserTab) {
  expect not tab.overflows_horizontally(css(".score-bug, .score-bug *"))
  expect not tab.overflows_horizontally(css("html, .channels, [role=tablist], [role=tab]"))
  (ticker, remark) = (tab.bounding_box(css(".ticker")), tab.bounding_boxes(css(".ticker p"))[0])
  expect remark.y + remark.height <= ticker.y + ticker.height
}

test "the score bug reads whole on the narrowest screen, whoever is drinking" {
  set_time_limit(180s)
  tab = paused_phone()
  tab.resize(320, 640)
  var seen = Set<Int>(), number = 1
  while seen.size < 40 {
    for frame in simulate_morning(number).frames {
      drinker = frame.drinker() else continue
      if seen.has(drinker) and frame.minute < 180 { continue }
      seen.add(drinker)
      tab.type("Time of morning", "{frame.minute}")
      expect text_of(tab, ".drinker dd") == name(drinker)
      expect_whole_words(tab)
    }

    tab.click("New morning")
    tab.click("Pause")
    number += 1
  }
}

test "the score bug, the tabs and the latest remark read whole at any width" {
  set_time_limit(180s)

  // Pardon Mimi has the widest name, and morning 7 has a long last call.
  sip = simulate_morning(3).frames.find_where(frame => frame.drinker() == mimi) else panic("no sip")
  (number, minute) = each((3, sip), (7, 180))
  tab = paused_at(minute, morning: number)
  for width in [320, 340, 367, 368, 384, 399, 400, 447, 448, 600, 767, 768, 850, 991, 992, 1920] {
    tab.resize(width, 640)
    expect_whole_words(tab)
  }
}

// How many rows some boxes are in. Those of one row have their middles level.
fn count_rows(boxes: [BoundingBox]) -> Int {
  middles = boxes.map(box => (box.y + box.height / 2.0).to_int_clamped()).sorted()
  var rows = 1
  for i in 1..middles.size {
    if middles[i] > middles[i - 1] + 3 { rows += 1 }
  }

  rows
}

test "at any width, the morning's number, the tabs and the key can be read, and the controls are tidy" {
  set_time_limit(180s)
  tab = paused_at(180, morning: 100000)
  for width in [320, 360, 390, 447, 448, 511, 512, 575, 576, 767, 768, 826, 827, 992, 1200, 1440] {
    tab.resize(width, 900)
    expect_whole_words(tab)
    expect tab.is_visible(css(".morning dd")) and text_of(tab, ".morning dd") == "100000"
    tabs = tab.bounding_boxes(css("[role=tab]"))
    expect tabs.size == 5 and tabs.all(box => box.y == tabs[0].y)

    // The key's own words are 19 high in a picture that's 1280 wide.
    is_key_legible = 19.0 * tab.bounding_box(css(".stage")).width / 1280.0 >= 12.0
    expect tab.is_visible("Left wing is time waited") != is_key_legible
    expect tab.is_visible("Right wing is time drinking") != is_key_legible

    controls = tab.bounding_boxes(css(".controls :is(button, .timeline, form input)"))
    expect count_rows(controls) == (if width < 576 { 3 } else { 2 })
    expect not tab.overflows_horizontally(css(".controls, .controls button, .mornings input"))
  }
}

test "at 320 by 640, the key's words are in the first screen" {
  set_time_limit(120s)
  tab = paused_phone()
  tab.resize(320, 640)
  lines = tab.bounding_boxes(css(".key-in-words span"))
  expect lines.size == 2 and lines.all(box => box.height >= 16.0 and box.y + box.height < 640.0)
}
