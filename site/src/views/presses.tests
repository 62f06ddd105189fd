import random
import test_tabs { BrowserTab, css, wait }
import ../chart/point { Point }
import ../rules/roster { Player, name }
import ../rules/samples { godot, julep, kevin, lady_barge }
import ../rules/simulation { simulate_morning }
import ../viewer {
  focus_of, follow_by_name, let_everyone_land, numbers_in, paused_at, paused_phone, point_to,
  spot_of, text_of,
}

with test_tabs

// Leaves the pointer on a part of a player's ribbon that nothing covers, with nobody lit.
fn rest_on_ribbon(tab: BrowserTab, player: Player) -> Point {
  numbers = numbers_in(tab, "#ribbon-{player}", "d")
  for pair in numbers.chunks(2) {
    spot = Point(pair[0], pair[1])
    if spot.x < 100.0 { continue }
    point_to(tab, spot)
    is_uncovered = text_of(tab, ".marker") == name(player)
    tab.press("escape")
    if is_uncovered { return spot }
  }

  panic("{name(player)}'s ribbon is covered")
}

// Clicks where the pointer rests, and moves it about a pixel while the button is down.
fn click_and_slip(tab: BrowserTab, spot: Point) {
  tab.pointer_down()
  point_to(tab, spot + Point(1.3, 0.0))
  tab.pointer_up()
}

test "a click on Julep's unlit ribbon follows her though it slips a pixel, and another lets her go" {
  set_time_limit(120s)
  tab = paused_at(49)
  tab.resize(1440, 900)
  spot = rest_on_ribbon(tab, julep)
  expect tab.count(css(".lit .ribbon")) == 0
  click_and_slip(tab, spot)
  tab.hover("New morning")
  expect focus_of(tab) == "Julep | Julep | Unfollow"

  point_to(tab, spot)
  click_and_slip(tab, spot)
  tab.hover("New morning")
  expect focus_of(tab) == "Lady Barge | Follow"
}

type Part = ribbon | butterfly | turtle

// What happens while the button is down. Most of these redraw or remove the part that was pressed.
type Upset = slip | slip_in_play | change_of_formation | skip_to_a_blink

fn upset_press(tab: BrowserTab, upset: Upset, slipped_to: Point) {
  match upset {
    :slip => point_to(tab, slipped_to)
    :slip_in_play => {
      tab.press("p")
      wait(400ms)
      point_to(tab, slipped_to)
    }
    :change_of_formation => tab.press("2")
    :skip_to_a_blink => tab.press("b")
  }

  wait(400ms)
}

// Goes back to the queue, paused at 7:49, with nobody followed.
fn start_over(tab: BrowserTab) {
  tab.press("escape")
  tab.press("1")
  if text_of(tab, ".clock dt") == "Live" { tab.press("p") }
  tab.type("Time of morning", "49")
  let_everyone_land()
}

test "a click follows whoever was pressed, or lets them go, whatever happens during the press" {
  set_time_limit(240s)
  (width, part) = (each(1440, 600), Part.all[each(0..3)])
  var rng = random.new(width), lost_to = List<Upset>()
  line = simulate_morning(1).frames[49].line.players
  tab = paused_at(49)
  tab.resize(width, 900)
  for upset in Upset.all {
    for was_followed in [false, true] {
      start_over(tab)
      player = line[rng.below(line.size)]
      (pressed, spot) = match part {
        :ribbon => (name(player), rest_on_ribbon(tab, player))
        :butterfly => (name(player), spot_of(tab, player))
        :turtle => ("Dolores", Point(1000.0, 240.0))
      }

      point_to(tab, spot)
      tab.press("escape")
      if was_followed { follow_by_name(tab, pressed) }
      tab.pointer_down()
      upset_press(tab, upset, spot + Point(2.5, 0.0).turned(6.3 * rng.float()))
      tab.pointer_up()
      tab.hover("Next blink")
      followed = if tab.is_visible("Unfollow") { text_of(tab, "#card h2") } else { "nobody" }
      if followed != (if was_followed { "nobody" } else { pressed }) { lost_to.push(upset) }
    }
  }

  expect lost_to == []
}

test "a tap follows whoever was touched, though they've flown off before the finger lifts" {
  set_time_limit(120s)
  tab = paused_phone()
  tab.click("Lap of honor")
  spot = spot_of(tab, julep)
  tab.finger_down(css(".stage"), spot.x, spot.y)
  wait(1s)
  expect (spot_of(tab, julep) - spot).length() > 100.0
  tab.finger_up()
  expect focus_of(tab) == "Julep | Julep | Unfollow"
}

test "only a click follows anyone, and not another button, a pan or a press that began elsewhere" {
  set_time_limit(120s)
  (eye, air) = (Point(903.0, 196.0), Point(700.0, 30.0))
  tab = paused_at(49)
  tab.right_click(css(".turtle .pupil"))
  expect not tab.is_visible("Unfollow")
  for (width, from, to) in [(1440, air, eye), (600, eye, Point(1000.0, 240.0)), (600, air, air)] {
    tab.resize(width, 900)
    point_to(tab, from)
    tab.pointer_down()
    point_to(tab, to)
    tab.pointer_up()
    expect not tab.is_visible("Unfollow")
  }

  tab.click(css("#handle-{julep}"))
  expect tab.is_visible("Unfollow")
}

// Presses as a person does, for long enough that the picture moves under the pointer.
fn expect_press_to_follow(tab: BrowserTab, spot: Point, held: Duration) {
  point_to(tab, spot)
  pressed = text_of(tab, "#card h2")
  tab.pointer_down()
  wait(held)
  tab.pointer_up()
  tab.hover("New morning")
  expect text_of(tab, "#card h2, .about button") == "{pressed} | Unfollow"
}

test "a click follows a butterfly who flies on before the button comes up" {
  set_time_limit(120s)
  tab = paused_at(180)
  tab.click("Lap of honor")
  let_everyone_land()
  tab.click("Play")
  expect_press_to_follow(tab, spot_of(tab, kevin), 600ms)
}

test "whoever is pressed is followed, however long the press and whatever moves during it" {
  set_time_limit(180s)
  var rng = random.new(1)
  tab = paused_at(60)
  for cut in ["Next blink", "Standings", "Teams", "The queue", "Lap of honor", "New morning"] {
    tab.click(cut)
    for _ in 0..3 {
      near = Point(20.0 * rng.float() - 10.0, 20.0 * rng.float() - 10.0)
      expect_press_to_follow(tab, spot_of(tab, rng.below(40)) + near, 200ms * (1 + rng.below(3)))
      tab.press("escape")
    }
  }
}

test "a press on a ribbon follows its player, though a tangle slides under the pointer" {
  set_time_limit(120s)
  tab = paused_at(24)
  tab.click("Play")
  for player in simulate_morning(1).frames[24].line.players[..4] {
    // The ribbon's last change of place passes midway between that curve's two handles.
    path = tab.attribute(css("#ribbon-{player}"), "d") else panic("{player} has no ribbon")
    curve = path.cut_last('C').1 else panic("{player} has never changed place")
    numbers = curve.words().list().filter_map(word => word.to_float())
    midway = Point(numbers[0], numbers[1]).toward(Point(numbers[2], numbers[3]), 0.5)
    expect_press_to_follow(tab, midway, 1s)
    tab.press("escape")
  }
}

const turtles_head = Point { x: 960.0, y: 200.0 }
const sky = Point { x: 700.0, y: 40.0 }

fn scale_of(tab: BrowserTab) -> Int {
  (picture, frame) = (tab.bounding_box(css(".stage")), tab.bounding_box(css(".zoomable-frame")))
  (picture.width / frame.width).round().to_int_clamped()
}

fn tap_at(tab: BrowserTab, spot: Point) {
  tab.finger_down(css(".stage"), spot.x, spot.y)
  tab.finger_up()
}

fn double_tap_at(tab: BrowserTab, spot: Point) {
  tap_at(tab, spot)
  tap_at(tab, spot)
  wait(1s)
}

test "a double tap zooms and keeps Godot, wherever it lands, and a single one then follows" {
  set_time_limit(120s)
  tab = paused_phone()
  tab.tap(css("#handle-{godot}"))
  wait(1s)
  spots = [turtles_head, spot_of(tab, lady_barge), spot_of(tab, godot), sky]
  double_tap_at(tab, spots[each(0..4)])
  expect scale_of(tab) == 2 and focus_of(tab) == "Godot | Godot | Unfollow"
  tab.click("Zoom out")
  wait(1s)
  tap_at(tab, turtles_head)
  expect focus_of(tab) == "Dolores | Unfollow"
}

test "a double tap on Godot zooms, follows nobody and leaves the card with the leader" {
  set_time_limit(120s)
  tab = paused_phone()
  double_tap_at(tab, spot_of(tab, godot))
  expect scale_of(tab) == 2 and focus_of(tab) == "Lady Barge | Follow"
}

type Zooming = double_tap | scattered_taps | double_click | pinch | button | key

// Each of these changes the scale. The spot stays in sight, if it was in the first place.
fn zoom_by(tab: BrowserTab, zooming: Zooming, spot: Point) {
  stage = css(".stage")
  match zooming {
    :double_tap => double_tap_at(tab, spot)
    :scattered_taps => {
      tap_at(tab, spot)
      tap_at(tab, spot + Point(24.0, -24.0) * (1.0 / F64(scale_of(tab))))
    }
    :double_click => {
      point_to(tab, spot)
      tab.double_click(stage)
    }
    :pinch => {
      tab.finger_down(stage, spot.x, spot.y)
      tab.finger_down(stage, spot.x + 60.0, spot.y, finger: 2)
      tab.finger_move(stage, spot.x + 160.0, spot.y, finger: 2)
      tab.finger_up(finger: 2)
      tab.finger_up()
    }
    :button => tab.tap("Zoom in")
    :key => tab.press_in(css(".zoomable-frame"), "+")
  }

  wait(1s)
}

test "no way of zooming, anywhere in the picture, changes who's followed or whose card shows" {
  set_time_limit(240s)
  zooming = Zooming.all[each(0..6)]
  var rng = random.new(Int(zooming))
  tab = paused_phone()
  for round in 0..8 {
    // Godot is a Saint, so with the Bandits chosen he's only drawn while he's followed.
    tab.type("Show team", "All teams")
    tab.press("escape")
    if round % 4 == 1 { tab.hover(css("#handle-{godot}")) }
    if round % 4 >= 2 { tab.tap(css("#handle-{godot}")) }
    if round % 4 == 3 { tab.type("Show team", "Ember Bandits") }
    tab.hover(css("h1"))
    wait(1s)

    // The first rounds are on Godot, and the rest are among the ribbons.
    spot = if round < 4 {
      spot_of(tab, godot)
    } else {
      Point(200.0 + 300.0 * rng.float(), 200.0 + 200.0 * rng.float())
    }

    // Pointing takes the card, before any click.
    if zooming == :double_click { point_to(tab, spot) }
    before = focus_of(tab)

    // A double tap at the largest scale zooms all the way out.
    is_double = zooming is :double_tap | :scattered_taps | :double_click
    for scale in if is_double { [2, 4, 1] } else { [0] } {
      zoom_by(tab, zooming, spot)
      expect if is_double { scale_of(tab) == scale } else { scale_of(tab) > 1 }
      expect focus_of(tab) == before
    }

    tab.press_in(css(".zoomable-frame"), "0")
    wait(1s)
  }
}

test "a tap or a click that doesn't zoom still counts, though a zoom comes just after or during it" {
  set_time_limit(120s)
  tab = paused_phone()
  tap_at(tab, spot_of(tab, godot))
  zoom_by(tab, each(Zooming.pinch, Zooming.button), turtles_head)
  expect scale_of(tab) > 1 and focus_of(tab) == "Godot | Godot | Unfollow"

  tab.press_in(css(".zoomable-frame"), "0")
  wait(1s)
  point_to(tab, turtles_head)
  tab.pointer_down()
  tab.press("+")
  tab.pointer_up()
  wait(1s)
  expect scale_of(tab) > 1 and focus_of(tab) == "Dolores | Unfollow"
}

test "where the picture doesn't zoom, a double click is two clicks" {
  set_time_limit(120s)
  (width, was_followed) = (each(1440, 768), each(false, true))
  tab = paused_at(49)
  tab.resize(width, 900)
  if was_followed {
    tab.click(css("#handle-{godot}"))
    wait(1s)
  }

  tab.double_click(css("#handle-{godot}"))
  wait(1s)
  expect tab.count(css(".zoomable-frame")) == 0
  expect focus_of(tab)
    == (if was_followed { "Godot | Godot | Unfollow" } else { "Lady Barge | Follow" })
}
