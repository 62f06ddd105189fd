import random
import test_tabs { BrowserTab, css, wait }
import ../chart/point { Point }
import ../rules/roster { everyone }
import ../rules/samples { godot, lady_barge }
import ../rules/simulation { simulate_morning }
import ../viewer { focus_of, paused_at, paused_phone, point_to, spot_of }

with test_tabs

const turtles_head = Point { x: 960.0, y: 200.0 }
const sky = Point { x: 700.0, y: 40.0 }

fn scale_of(tab: BrowserTab) -> Int {
  (picture, frame) = (tab.bounding_box(css(".stage")), tab.bounding_box(css(".zoomable-frame")))
  (picture.width / frame.width).round().to_int_clamped()
}

fn tap_at(tab: BrowserTab, spot: Point) {
  tab.finger_down(css(".stage"), spot.x, spot.y)
  tab.finger_up()
}

fn double_tap_at(tab: BrowserTab, spot: Point) {
  tap_at(tab, spot)
  tap_at(tab, spot)
  wait(1s)
}

test "a double tap zooms and keeps Godot, wherever it lands, and a single one then follows" {
  set_time_limit(120s)
  tab = paused_phone()
  tab.tap(css("#handle-{godot}"))
  wait(1s)
  spots = [turtles_head, spot_of(tab, lady_barge), spot_of(tab, godot), sky]
  double_tap_at(tab, spots[each(0..4)])
  expect scale_of(tab) == 2 and focus_of(tab) == "Godot | Godot | Unfollow"
  tab.click("Zoom out")
  wait(1s)
  tap_at(tab, turtles_head)
  expect focus_of(tab) == "Dolores | Unfollow"
}

test "a double tap on Godot zooms, follows nobody and leaves the card with the leader" {
  set_time_limit(120s)
  tab = paused_phone()
  double_tap_at(tab, spot_of(tab, godot))
  expect scale_of(tab) == 2 and focus_of(tab) == "Lady Barge | Follow"
}

type Zooming = double_tap | scattered_taps | double_click | pinch | button | key

// Each of these changes the scale. The spot stays in sight, if it was in the first place.
fn zoom_by(tab: BrowserTab, zooming: Zooming, spot: Point) {
  stage = css(".stage")
  match zooming {
    :double_tap => double_tap_at(tab, spot)
    :scattered_taps => {
      tap_at(tab, spot)
      tap_at(tab, spot + Point(24.0, -24.0) * (1.0 / F64(scale_of(tab))))
    }
    :double_click => {
      point_to(tab, spot)
      tab.double_click(stage)
    }
    :pinch => {
      tab.finger_down(stage, spot.x, spot.y)
      tab.finger_down(stage, spot.x + 60.0, spot.y, finger: 2)
      tab.finger_move(stage, spot.x + 160.0, spot.y, finger: 2)
      tab.finger_up(finger: 2)
      tab.finger_up()
    }
    :button => tab.tap("Zoom in")
    :key => tab.press_in(css(".zoomable-frame"), "+")
  }

  wait(1s)
}

test "no way of zooming, anywhere in the picture, changes who's followed or whose card shows" {
  set_time_limit(240s)
  zooming = Zooming.all[each(0..6)]
  var rng = random.new(Int(zooming))
  tab = paused_phone()
  for round in 0..8 {
    // Godot is a Saint, so with the Bandits chosen he's only drawn while he's followed.
    tab.type("Show team", "All teams")
    tab.press("escape")
    if round % 4 == 1 { tab.hover(css("#handle-{godot}")) }
    if round % 4 >= 2 { tab.tap(css("#handle-{godot}")) }
    if round % 4 == 3 { tab.type("Show team", "Ember Bandits") }
    tab.hover(css("h1"))
    wait(1s)

    // The first rounds are on Godot, and the rest are among the ribbons.
    spot = if round < 4 {
      spot_of(tab, godot)
    } else {
      Point(200.0 + 300.0 * rng.float(), 200.0 + 200.0 * rng.float())
    }

    // Pointing takes the card, before any click.
    if zooming == :double_click { point_to(tab, spot) }
    before = focus_of(tab)

    // A double tap at the largest scale zooms all the way out.
    is_double = zooming is :double_tap | :scattered_taps | :double_click
    for scale in if is_double { [2, 4, 1] } else { [0] } {
      zoom_by(tab, zooming, spot)
      expect if is_double { scale_of(tab) == scale } else { scale_of(tab) > 1 }
      expect focus_of(tab) == before
    }

    tab.press_in(css(".zoomable-frame"), "0")
    wait(1s)
  }
}

test "a tap or a click that doesn't zoom still counts, though a zoom comes just after or during it" {
  set_time_limit(120s)
  tab = paused_phone()
  tap_at(tab, spot_of(tab, godot))
  zoom_by(tab, each(Zooming.pinch, Zooming.button), turtles_head)
  expect scale_of(tab) > 1 and focus_of(tab) == "Godot | Godot | Unfollow"

  tab.press_in(css(".zoomable-frame"), "0")
  wait(1s)
  point_to(tab, turtles_head)
  tab.pointer_down()
  tab.press("+")
  tab.pointer_up()
  wait(1s)
  expect scale_of(tab) > 1 and focus_of(tab) == "Dolores | Unfollow"
}

test "where the picture doesn't zoom, a double click is two clicks" {
  set_time_limit(120s)
  (width, was_followed) = (each(1440, 768), each(false, true))
  tab = paused_at(49)
  tab.resize(width, 900)
  if was_followed {
    tab.click(css("#handle-{godot}"))
    wait(1s)
  }

  tab.double_click(css("#handle-{godot}"))
  wait(1s)
  expect tab.count(css(".zoomable-frame")) == 0
  expect focus_of(tab)
    == (if was_followed { "Godot | Godot | Unfollow" } else { "Lady Barge | Follow" })
}

test "butterflies are piled by their waits at the last tenth minute, with the shortest on top" {
  tallies = simulate_morning(1).frames[40].tallies
  tab = paused_at(each(40, 49))
  for layer, player in everyone().sorted_by(each => -tallies[each].waited) {
    expect tab.count(css("#player-{player} ~ .flier")) == 39 - layer
  }
}
