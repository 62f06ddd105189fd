import random
import test_tabs { BrowserTab, css, wait }
import ./chart/point { Point }
import ./rules/roster { color, name }
import ./rules/samples { afteryou, fern_gully, godot, kevin, lady_barge, lucy, paprika }
import ./rules/simulation { simulate_morning }
import ./viewer { let_everyone_land, paused_at, point_to, spot_of, text_of, wears_color }

with test_tabs

test "each ribbon is its butterfly's color, both in the tangle and lifted out of it" {
  set_time_limit(120s)
  frames = simulate_morning(1).frames
  tab = paused_at(0)
  for player in everyone() {
    frame = frames.last_where(each => each.line.has(player)) else panic("{player} never queues")
    tab.type("Time of morning", "{frame.minute}")
    expect wears_color(tab, "#player-{player} .butterfly", player)
    expect wears_color(tab, ".ribbons > :has(> #ribbon-{player})", player)
    tab.hover(css("#handle-{player}"))
    expect wears_color(tab, ".lit > :has(> #ribbon-{player})", player)
    expect tab.count(css(".lit .ribbon")) == 1 and tab.count(css(".ribbon[style]")) == 0
  }
}

test "a player keeps their color on their name, their tag, their card and their replay" {
  set_time_limit(120s)
  tab = paused_at(120)
  tab.click("Teams")
  let_everyone_land()
  for player in everyone() {
    tab.hover(css("#handle-{player}"))
    expect tab.attribute(css("#player-{player} .name"), "fill") == "{color(player)}"
    expect tab.attribute(css(".marker path"), "fill") == "{color(player)}"
    expect tab.attribute(css(".replay .hero"), "stroke") == "{color(player)}"
    for place in ["#player-{player}", "#card header", "#runner-{player}"] {
      expect wears_color(tab, "{place} .butterfly", player)
    }

    expect text_of(tab, "#runner-{player} .name") == name(player)
  }
}

test "in the lap of honor, everyone trails a streamer of their own color" {
  tab = paused_at(180)
  tab.click("Lap of honor")
  tab.click("Play")
  let_everyone_land()
  for player in everyone() {
    streamer = css(".streamer[d^='M {spot_of(tab, player).svg()} ']")
    expect tab.attribute(streamer, "stroke") == "{color(player)}"
    expect wears_color(tab, "#player-{player} .butterfly", player)
  }
}

test "a remark is edged in the color of the player that it's about" {
  tab = paused_at(100)
  for (row, player) in [(1, paprika), (2, afteryou), (3, fern_gully)] {
    remark = ".transcript li:nth-child({row}) p"
    expect text_of(tab, remark).starts_with(name(player)) and wears_color(tab, remark, player)
  }
}

fn expect_to_stay_with(tab: BrowserTab, player: Player) {
  for _ in 0..10 {
    spot = tab.attribute(css("#player-{player}"), "transform")
    expect tab.attribute(css(".marker"), "transform") == spot
    expect tab.attribute(css("#handle-{player}"), "transform") == spot
    expect text_of(tab, ".marker") == name(player) and text_of(tab, "#card h2") == name(player)
    expect tab.attribute(css(".flier:not(.dimmed)"), "id") == "player-{player}"
    wait(200ms)
  }
}

test "a followed player keeps their ring and their card through every kind of transition" {
  set_time_limit(120s)
  player = each(lucy, kevin)
  tab = paused_at(60)
  tab.click(css("#handle-{player}"))
  for cut in [
    "Standings", "Teams", "Season", "The queue", "Next blink", "Lap of honor", "New morning",
  ] {
    tab.click(cut)
    expect_to_stay_with(tab, player)
  }

  tab.type("Time of morning", "179")
  expect_to_stay_with(tab, player)
  expect text_of(tab, ".stage .title") == "Lap of honor"
}

// Presses as a person does, for long enough that the picture moves under the pointer.
fn expect_press_to_follow(tab: BrowserTab, spot: Point, held: Duration) {
  point_to(tab, spot)
  pressed = text_of(tab, "#card h2")
  tab.pointer_down()
  wait(held)
  tab.pointer_up()
  tab.hover("New morning")
  expect text_of(tab, "#card h2, .about button") == "{pressed} | Unfollow"
}

test "a click follows a butterfly who flies on before the button comes up" {
  set_time_limit(120s)
  tab = paused_at(180)
  tab.click("Lap of honor")
  let_everyone_land()
  tab.click("Play")
  expect_press_to_follow(tab, spot_of(tab, kevin), 600ms)
}

test "whoever is pressed is followed, however long the press and whatever moves during it" {
  set_time_limit(180s)
  var rng = random.new(1)
  tab = paused_at(60)
  for cut in ["Next blink", "Standings", "Teams", "The queue", "Lap of honor", "New morning"] {
    tab.click(cut)
    for _ in 0..3 {
      near = Point(20.0 * rng.float() - 10.0, 20.0 * rng.float() - 10.0)
      expect_press_to_follow(tab, spot_of(tab, rng.below(40)) + near, 200ms * (1 + rng.below(3)))
      tab.press("escape")
    }
  }
}

test "a press on a ribbon follows its player, though a tangle slides under the pointer" {
  set_time_limit(120s)
  tab = paused_at(24)
  tab.click("Play")
  for player in simulate_morning(1).frames[24].line.players[..4] {
    // The ribbon's last change of place passes midway between that curve's two handles.
    path = tab.attribute(css("#ribbon-{player}"), "d") else panic("{player} has no ribbon")
    curve = path.cut_last('C').1 else panic("{player} has never changed place")
    numbers = curve.words().list().filter_map(word => word.to_float())
    midway = Point(numbers[0], numbers[1]).toward(Point(numbers[2], numbers[3]), 0.5)
    expect_press_to_follow(tab, midway, 1s)
    tab.press("escape")
  }
}

test "Follow follows the player who was pointed at on the way to the card" {
  tab = paused_at(75)
  tab.hover(css("#handle-{godot}"))
  tab.hover(css("#card h2"))
  expect text_of(tab, "#card :is(h2, dd)")
    == "Godot | 75 min | 0 min | joint 12th | 0 points | joint 11th"
  expect tab.count(css(".marker, .dimmed")) == 0
  tab.click("Follow")
  expect text_of(tab, ".marker") == "Godot"
  tab.hover(css(".turtle"))
  expect text_of(tab, "#card h2") == "Dolores"
  tab.hover(css("#card h2"))
  expect text_of(tab, "#card h2") == "Godot"
  tab.press("escape")
  expect text_of(tab, "#card h2") == "Lady Barge"
}

type Gesture = point(Subject) | click(Player) | leave | press_button | escape

fn title_of(subject: Subject) -> Text {
  if subject is :butterfly(player) { name(player) } else { "Dolores" }
}

test "whatever the viewer does, the card and the rings are those of whoever they last chose" {
  set_time_limit(120s)
  var rng = random.new(each(1..=3))
  leader = Subject.butterfly(lady_barge)
  gestures: List<Gesture> = [
    :point(:butterfly(godot)),
    :point(:butterfly(kevin)),
    :point(:turtle),
    :click(godot),
    :leave,
    :leave,
    :press_button,
    :escape,
  ]
  tab = paused_at(75)
  var shown = leader, under_pointer: Subject? = none, kept: Subject? = none
  for _ in 0..60 {
    match gestures[rng.below(gestures.size)] {
      :point(subject) => {
        tab.hover(css(if subject is :butterfly(player) { "#handle-{player}" } else { ".turtle" }))
        (shown, under_pointer) = (subject, subject)
      }
      :click(player) => {
        tab.click(css("#handle-{player}"))
        kept = if kept == :butterfly(player) { none } else { Subject.butterfly(player) }
        (shown, under_pointer) = (kept else leader, none)
      }
      :leave => {
        tab.hover("Play")
        (shown, under_pointer) = (kept else shown, none)
      }
      :press_button => {
        tab.hover("Play")
        tab.click(css(".about button"))
        kept = if kept is none { shown } else { none }
        (shown, under_pointer) = (kept else leader, none)
      }
      :escape => {
        tab.press("escape")
        (shown, under_pointer, kept) = (leader, none, none)
      }
    }

    ringed = everyone().filter(player => [under_pointer, kept].has(Subject.butterfly(player)))
    expect text_of(tab, "#card h2") == title_of(shown)
    expect tab.texts(css(".marker")) == ringed.map(player => Text(name(player)))
    expect (tab.count(css(".dimmed")) == 0) == ringed.is_empty()
  }
}
