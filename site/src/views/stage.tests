import test_tabs { BrowserTab, css, wait }
import ../chart/point { Point }
import ../viewer { paused_phone, spot_of, text_of }

with test_tabs

const godot = 12
const lady_barge = 2
const turtles_head = Point { x: 960.0, y: 200.0 }
const sky = Point { x: 700.0, y: 40.0 }

// The rings, the card and its button.
fn focus_of(tab: BrowserTab) -> Text { text_of(tab, ".marker, #card h2, .about button") }

fn scale_of(tab: BrowserTab) -> Int {
  (picture, frame) = (tab.bounding_box(css(".stage")), tab.bounding_box(css(".zoomable-frame")))
  (picture.width / frame.width).round().to_int_clamped()
}

fn tap_at(tab: BrowserTab, spot: Point) {
  tab.finger_down(css(".stage"), spot.x, spot.y)
  tab.finger_up()
}

fn double_tap_at(tab: BrowserTab, spot: Point) {
  tap_at(tab, spot)
  tap_at(tab, spot)
  wait(1s)
}

test "a double tap zooms and keeps Godot, wherever it lands, and a single one then follows" {
  set_time_limit(120s)
  tab = paused_phone()
  tab.tap(css("#handle-{godot}"))
  wait(1s)
  spots = [turtles_head, spot_of(tab, lady_barge), spot_of(tab, godot), sky]
  double_tap_at(tab, spots[each(0..4)])
  expect scale_of(tab) == 2 and focus_of(tab) == "Godot | Godot | Unfollow"
  tab.click("Zoom out")
  wait(1s)
  tap_at(tab, turtles_head)
  expect focus_of(tab) == "Dolores | Unfollow"
}

test "a double tap on Godot zooms, follows nobody and leaves the card with the leader" {
  set_time_limit(120s)
  tab = paused_phone()
  double_tap_at(tab, spot_of(tab, godot))
  expect scale_of(tab) == 2 and focus_of(tab) == "Lady Barge | Follow"
}
