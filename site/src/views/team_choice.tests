import test_tabs { BrowserTab, css, wait }
import ../chart/point { Point }
import ../chart/riverbank { place_spot }
import ../rules/roster { Player, everyone, name, profile }
import ../rules/samples { cinders, godot, inchy, vin }
import ../viewer {
  ask_for_morning, clock_and_formation, let_everyone_land, marks_of, on_a_desktop, paused_at,
  paused_phone, point_to, spot_of, text_of, tune_in,
}

with test_tabs

const choice = "Show team"

// `part` is "player", "handle" or "ribbon".
fn those_with(tab: BrowserTab, part: Str) -> List<Player> {
  everyone().filter(player => tab.count(css("#{part}-{player}")) > 0)
}

fn expect_just(tab: BrowserTab, team: Team, guests: [Player] = []) {
  wanted = everyone().filter(player => profile(player).team == team or guests.has(player))
  expect those_with(tab, "player") == wanted and those_with(tab, "handle") == wanted
  ribbons = those_with(tab, "ribbon")
  expect not ribbons.is_empty() and ribbons.all(player => wanted.has(player))
}

fn expect_places(tab: BrowserTab, places: [(Str, Int)]) {
  drawn = those_with(tab, "player")
  for (who, place) in places {
    there = drawn.filter(player => (spot_of(tab, player) - place_spot(place - 1)).length() < 0.1)
    expect there.map(player => Text(name(player))) == [who]
  }
}

// Those who are drawn, and whose cards say this.
fn those_who_are(tab: BrowserTab, doing: Str) -> List<Text> {
  var found = List<Text>()
  for player in those_with(tab, "player") {
    tab.hover(css("#handle-{player}"))
    if text_of(tab, ".doing") == doing { found.push(name(player)) }
  }

  found
}

test "the Saints have the queue to themselves at 7:49, though a Bandit is drinking" {
  set_time_limit(120s)
  tab = on_a_desktop(49)
  expect tab.value(choice) == "" and tab.count(css(".flier")) == 40
  expect tab.count(css(".proboscis")) == 1
  tab.type(choice, "Azure Saints")
  expect_just(tab, :saints)
  expect_places(tab, [("Afteryou", 4), ("Godot", 17), ("Old Cobalt", 20)])
  expect those_who_are(tab, "Resting on the shell") == ["Prudence", "Deacon"]
  expect those_who_are(tab, "Warming up in the reeds") == ["Sister Sky", "Bluebell", "Lucy Fur"]
  expect tab.count(css(".proboscis")) == 0
  expect text_of(tab, ".score-bug dd") == "7:49 | Vin Sidle | 21 | 2 | 1"
  expect tab.name_of(css(".stage"))
    == "The queue: the Azure Saints, whose figures are in the box score"
}

fn click_at(tab: BrowserTab, spot: Point) {
  point_to(tab, spot)
  tab.pointer_down()
  tab.pointer_up()
}

test "at 9:45 the Bandits answer the pointer and a gap doesn't, and All teams brings back the rest" {
  set_time_limit(120s)
  tab = on_a_desktop(165)
  expect_places(tab, [("Bluebell", 5)])
  before = everyone().map(player => marks_of(tab, player))
  tab.type(choice, "Ember Bandits")
  expect_just(tab, :bandits)
  expect_places(tab, [("Zip Malone", 1), ("Cinders", 14)])
  expect tab.count(css(".proboscis")) == 1 and those_who_are(tab, "Resting on the shell").size == 6
  tab.hover(css("#handle-{cinders}"))
  expect text_of(tab, "#card :is(h2, dd)").starts_with("Cinders | 12 min | 0 min | ")

  // These are where Bluebell's body, wing and ribbon would be.
  for behind in [0.0, 25.0, 120.0] {
    click_at(tab, place_spot(4) - Point(behind, 0.0))
    expect text_of(tab, "#card h2, .about button") == "Cinders | Follow"
  }

  tab.type(choice, "All teams")
  expect everyone().map(player => marks_of(tab, player)) == before
  click_at(tab, place_spot(4))
  expect text_of(tab, "#card h2, .about button") == "Bluebell | Unfollow"
}

test "the choice and the ring last into a new morning, and the address has only the morning" {
  set_time_limit(120s)
  tab = on_a_desktop(165)
  tab.type(choice, "Azure Saints")
  tab.click(css("#handle-{godot}"))
  expect text_of(tab, ".marker, .doing") == "Godot | Resting on the shell"
  tab.click("New morning")
  tab.click("Pause")
  tab.type("Time of morning", "60")
  let_everyone_land()
  expect_just(tab, :saints)
  expect_places(tab, [("Bluebell", 12), ("Afteryou", 15), ("Old Cobalt", 17), ("Godot", 20)])
  expect text_of(tab, ".marker") == "Godot" and tab.address() == "/?morning=2"
  tab.reload()
  expect tab.value(choice) == "" and tab.count(css(".flier")) == 40
}

test "the other formations show all forty, and the Rovers are alone again back in the queue" {
  set_time_limit(120s)
  tab = on_a_desktop(150, morning: 10)
  tab.type(choice, "Verdigris Rovers")
  for formation in ["Standings", "Teams", "Lap of honor", "Season"] {
    tab.click(formation)
    expect those_with(tab, "player") == everyone() and those_with(tab, "handle") == everyone()
    expect tab.name_of(css(".stage")).starts_with("{formation}: forty butterflies")
  }

  expect text_of(tab, "#team-rovers .podium-rank") == "1"
  expect text_of(tab, "#team-saints .podium-rank") == "2"
  expect text_of(tab, "#team-rovers .points").ends_with(" | 48")
  expect text_of(tab, "#team-saints .points").ends_with(" | 44")
  tab.click("The queue")
  let_everyone_land()
  expect clock_and_formation(tab) == "Paused | 9:30 | The queue"
  expect_just(tab, :rovers)
  expect_places(tab, [("Fern Gully", 4), ("Just Kevin", 5), ("Dawdle", 13), ("Lichen", 16)])
  expect those_who_are(tab, "Resting on the shell").size == 4
}

test "a team that's chosen in Season waits for the queue" {
  set_time_limit(120s)
  tab = on_a_desktop(179, morning: 10)
  tab.click("Season")
  tab.type(choice, "Orchid Nudgers")
  wait(2s)
  expect clock_and_formation(tab) == "Paused | 9:59 | Season" and tab.count(css(".flier")) == 40
  expect text_of(tab, ".stage .title") == "Season 2, round 5, as it stands"
  tab.click("The queue")
  expect_just(tab, :nudgers)
}

test "someone who's followed from another team is drawn until they're let go" {
  set_time_limit(120s)
  tab = paused_at(49)
  match each("before", "in the standings", "from the box score") {
    "before" => {
      tab.click(css("#handle-{vin}"))
      tab.type(choice, "Azure Saints")
    }
    "in the standings" => {
      tab.type(choice, "Azure Saints")
      tab.click("Standings")
      let_everyone_land()
      tab.click(css("#handle-{vin}"))
      tab.click("The queue")
    }
    else => {
      tab.type(choice, "Azure Saints")
      tab.click("Follow Vin Sidle")
    }
  }

  expect_just(tab, :saints, guests: [vin])
  expect text_of(tab, ".marker, #card h2") == "Vin Sidle | Vin Sidle"
  expect tab.count(css(".lit #ribbon-{vin}")) == 1 and tab.count(css(".proboscis")) == 1
  expect tab.name_of(css(".stage")).starts_with("The queue: the Azure Saints and Vin Sidle,")
  tab.press("escape")
  expect_just(tab, :saints)
  expect tab.count(css(".marker, .dimmed, .proboscis")) == 0
}

test "someone who's hidden from under the pointer leaves no ring, and dims nobody" {
  set_time_limit(120s)
  tab = paused_at(49)
  tab.type(choice, "Azure Saints")
  tab.click("Standings")
  let_everyone_land()
  tab.hover(css("#handle-{vin}"))
  expect text_of(tab, ".marker") == "Vin Sidle"
  tab.press("1")
  expect_just(tab, :saints)
  expect tab.count(css(".marker, .dimmed")) == 0
}

test "a gap on the shell uncovers the turtle, who answers as ever" {
  set_time_limit(120s)
  tab = paused_at(49)
  gap = spot_of(tab, inchy)
  tab.type(choice, "Azure Saints")
  click_at(tab, gap)
  expect text_of(tab, "#card h2, .about button") == "Dolores | Unfollow"
  expect_just(tab, :saints)
}

test "at 320 by 640, the keyboard chooses the Chancers while the morning plays on" {
  set_time_limit(120s)
  tab = tune_in()
  tab.resize(320, 640)
  tab.focus(choice)

  // In the choice, "p" is part of a name, and mustn't pause.
  for key in each(["down", "down", "down"], ["s", "u", "l", "p"]) { tab.press(key) }
  expect tab.value(choice) == "chancers" and clock_and_formation(tab) == "Live | 7:49 | The queue"
  expect not tab.overflows_horizontally(css("html, .team-choice"))
  wait(2500ms)
  expect clock_and_formation(tab) == "Live | 7:52 | The queue"
  tab.click("Next blink")
  expect_just(tab, :chancers)
  expect clock_and_formation(tab) == "Live | 7:56 | The queue"
  expect tab.texts(css(".ticker .call"))[0].starts_with("Dolores BLINKS! That's number 3")
}

test "on a phone, a finger reaches the choice, and then the team's butterflies" {
  set_time_limit(120s)
  tab = paused_phone()
  tab.resize(320, 640)
  tab.tap(choice)
  expect tab.is_focused(choice)
  tab.type(choice, "Azure Saints")
  expect_just(tab, :saints)
  tab.tap(css("#handle-{godot}"))
  expect text_of(tab, ".marker") == "Godot"
}

test "at any width, the choice reads whole and covers nothing, even a refusal" {
  set_time_limit(180s)
  tab = if each(true, false) { paused_phone() } else { paused_at(49) }
  tab.type(choice, "Sulphur Chancers")
  ask_for_morning(tab, "soon")
  for width in [320, 390, 575, 576, 753, 754, 767, 768, 991, 992, 1117, 1118, 1440, 1920] {
    tab.resize(width, 900)
    (box, panel) = (tab.bounding_box(css(".team-choice")), tab.bounding_box(css(".big-screen")))
    expect panel.x < box.x and box.x + box.width < panel.x + panel.width
    expect not tab.overflows_horizontally(css("html, .team-choice, .team-choice select"))

    // A select cuts its words off without overflowing. The longest name needs this much.
    expect tab.bounding_box(choice).width >= 150.0
    others = css(".stage, .ticker, .timeline, .big-screen button, .mornings :is(input, p)")
    expect tab.bounding_boxes(others).count(other => other.overlaps(box)) == 0
    mornings = tab.bounding_boxes(css(".mornings button"))
    expect mornings.all(button => button.y < mornings[0].y + mornings[0].height)
  }
}

test "on a desktop, the choice and all of the controls are in the first screen" {
  set_time_limit(120s)
  tab = paused_at(49)
  for (width, height) in [(1024, 768), (1280, 800), (1440, 900), (1920, 1080)] {
    tab.resize(width, height)
    boxes = tab.bounding_boxes(css(".team-choice, .controls button"))
    expect boxes.all(box => box.y + box.height <= F64(height))
  }

  // This window is too short for the mornings' row as it is, and the choice doesn't add another.
  tab.resize(1280, 720)
  expect tab.bounding_box(choice).y == tab.bounding_box("New morning").y
  tab.click(choice)
  expect tab.is_focused(choice)
}
