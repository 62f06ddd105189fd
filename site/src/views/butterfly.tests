// These tests measure the wings as Chromium lays them out, so they see a change of size wherever it
// comes from: the shared drawing, an enclosing group or a style sheet.
import math { pi }
import test_tabs { BoundingBox, BrowserTab, css, wait }
import ../chart/formations { Formation }
import ../chart/wings { Wings }
import ../rules/highlights { big_moment }
import ../rules/morning { Tally }
import ../rules/roster { everyone }
import ../rules/samples { counted_tally, kevin }
import ../rules/simulation { simulate_morning }
import ../viewer { let_everyone_land, minute_on_slider, numbers_in, paused_at, tilt_of, tune_in }

with test_tabs

// The area of a wing's own upright box, in pixels. A tilt widens the box that's reported.
fn pixels_in(box: BoundingBox, tilt: F64 = 0.0) -> F64 {
  (sine, cosine) = ((tilt * pi / 180.0).sin().abs(), (tilt * pi / 180.0).cos())
  (box.width * cosine - box.height * sine) * (box.height * cosine - box.width * sine)
    / (cosine * cosine - sine * sine).powi(2)
}

// The key says that its left wing is an hour.
fn key_pixels_a_minute(tab: BrowserTab) -> F64 {
  pixels_in(tab.bounding_box(css(".wing-key .waiting-wing"))) / 60.0
}

// `group` is the element that tilts the butterfly.
fn measured_wings(tab: BrowserTab, group: Str, pixels_a_minute: F64) -> Wings {
  wings = tab.bounding_boxes(css("{group} :is(.waiting-wing, .drinking-wing)"))
  [left, right] = wings.sorted_by(box => (2.0 * box.x + box.width).to_int_clamped())
    else panic("{group} hasn't two wings")
  tilt = tilt_of(tab, group)
  Wings {
    waited: pixels_in(left, tilt) / pixels_a_minute,
    drank: pixels_in(right, tilt) / pixels_a_minute,
  }
}

fn expect_to_scale(tab: BrowserTab, group: Str, tally: Tally, pixels_a_minute: F64) {
  wings = measured_wings(tab, group, pixels_a_minute)
  expect wings.waited.is_near(F64(tally.waited), 0.1) and wings.drank.is_near(F64(tally.drank), 0.1)
}

test "every wing measures its own player's minutes by the key, in all five formations" {
  set_time_limit(180s)
  morning = simulate_morning(1)
  tab = paused_at(120)

  // Following someone restyles the whole field.
  if each(false, true) { tab.click("Follow Lady Barge") }
  for formation in Formation.all {
    tab.click(formation.title)
    let_everyone_land()
    (minute, scale) = (if formation == :lap { 180 } else { 120 }, key_pixels_a_minute(tab))
    for player in everyone() {
      expect_to_scale(tab, "#player-{player} .pose", counted_tally(morning, minute, player), scale)
    }
  }
}

test "in play and in flight, only a wingbeat takes a wing off the key's scale" {
  set_time_limit(180s)
  morning = simulate_morning(1)
  tab = paused_at(120)
  tab.click("Play")
  for formation in Formation.all {
    tab.click(formation.title)
    wait(600ms)
    minute = minute_on_slider(tab)
    scale = key_pixels_a_minute(tab)
    for player in everyone() {
      pose = "#player-{player} .pose"
      spread = numbers_in(tab, pose, "transform")[3]
      wings = measured_wings(tab, pose, spread * scale)
      start = counted_tally(morning, minute - 1, player)
      end = counted_tally(morning, minute, player)
      expect 0.6 <= spread <= 1.0
      expect F64(start.waited) - 0.1 < wings.waited < F64(end.waited) + 0.1
      expect F64(start.drank) - 0.1 < wings.drank < F64(end.drank) + 0.1
    }
  }
}

test "the key's right wing and the faint outlines measure what the key says" {
  tab = paused_at(0)
  scale = key_pixels_a_minute(tab)
  expect (pixels_in(tab.bounding_box(css(".wing-key .drinking-wing"))) / scale).is_near(15.0, 0.1)
  expect tab.is_visible("Area is time. A faint outline is 10 min.")
  outlines = tab.bounding_boxes(css(".flier [href='#wing-outline']"))
  expect outlines.count(box => (pixels_in(box) / scale).is_near(10.0, 0.1)) == 80
}

test "every card shows its wings at the same magnification" {
  set_time_limit(180s)
  morning = simulate_morning(1)
  portrait = "#card header svg > g"
  tab = paused_at(120)
  tab.hover(css("#handle-{kevin}"))
  scale = pixels_in(tab.bounding_box(css("{portrait} .waiting-wing")), tilt_of(tab, portrait))
    / F64(counted_tally(morning, 120, kevin).waited)
  for player in everyone() {
    tab.hover(css("#handle-{player}"))
    expect_to_scale(tab, portrait, counted_tally(morning, 120, player), scale)
  }
}

test "a replay draws its hero and their rival on the key's scale, for the size of its screen" {
  set_time_limit(180s)
  morning = simulate_morning(1)
  tab = paused_at(120)

  // This starts each replay at its end.
  tab.set_reduced_motion(true)
  zoom = (tab.bounding_box(css(".replay > svg")).width / 480.0)
    / (tab.bounding_box(css(".stage")).width / 1280.0)
  scale = key_pixels_a_minute(tab) * zoom * zoom
  for player in everyone() {
    tab.hover(css("#handle-{player}"))
    moment = big_moment(morning, player, 120) else panic("{player} has no big moment")
    for runner in [player, moment.rival() else player] {
      tally = counted_tally(morning, moment.minute, runner)
      expect_to_scale(tab, "#runner-{runner} > g", tally, scale)
    }
  }
}

// A box says nothing of the shape inside it, or of how thickly that's edged.
test "the left wing and the right have the same shape and the same edges" {
  tab = tune_in()
  for (layer, width) in [(1, "16"), (2, "3")] {
    for wing in ["#waiting-wing", "#drinking-wing"] {
      path = css("{wing} > :nth-child({layer})")
      expect tab.attribute(path, "d") == outline and tab.attribute(path, "stroke-width") == width
    }
  }
}
