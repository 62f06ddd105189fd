import test_tabs { BrowserTab, css }
import ../audit { Audit }
import ../chart/point { Point }
import ../rules/roster { everyone }
import ../rules/samples { cinders, counted_blinks, elbows, godot, prudence, rank_on_a_card }
import ../rules/simulation { simulate_morning }
import ../viewer {
  area_of, follow_by_name, let_everyone_land, on_a_desktop, paused_at, spot_of, text_of,
}

with test_tabs

test "pointing at anyone shows their own figures" {
  set_time_limit(120s)
  tallies = simulate_morning(3).frames[120].tallies
  audit = Audit(3, 120)
  tab = paused_at(120, morning: 3)
  tab.click("Standings")
  let_everyone_land()
  for player in everyone() {
    (waited, drank) = (tallies[player].waited, tallies[player].drank)
    rank = rank_on_a_card(tallies[player], tallies)
    tab.hover(css("#handle-{player}"))
    expect text_of(tab, "#card h2") == name(player)
    expect text_of(tab, "#card dd")
      == "{waited} min | {drank} min | {rank} | {audit.season_on_card(player)}"
    expect area_of(tab, "#card header .waiting-wing") == -waited
  }
}

test "a card has its player's season, while their wings show this morning" {
  tab = paused_at(150, morning: 10)
  tab.click("Season")
  tab.hover(css("#handle-{godot}"))
  expect text_of(tab, "#card h2, .season :is(dt, dd)")
    == "Godot | Season total | 11 points | Season rank | joint 3rd"
  expect area_of(tab, "#player-{godot} .waiting-wing") == -75
  expect area_of(tab, "#player-{godot} .drinking-wing") == 2
}

test "a card says what its player is doing" {
  tab = paused_at(0)
  tab.click(css("#handle-{prudence}"))
  for (minute, said) in [(0, "1st in line"), (2, "Drinking now"), (9, "Resting on the shell")] {
    tab.type("Time of morning", "{minute}")
    expect text_of(tab, ".doing") == said
  }

  tab.click(css("#handle-{cinders}"))
  expect text_of(tab, ".doing") == "Warming up in the reeds"
}

test "whoever is at the eye at full time had the last sip" {
  tab = on_a_desktop(179)
  follow_by_name(tab, "Moss")
  expect text_of(tab, "#card h2, .doing") == "Moss | Drinking now"
  tab.type("Time of morning", "180")
  expect text_of(tab, "#card h2, .doing") == "Moss | Had the last sip"
}

test "a last drinker who has left the eye by full time is resting on the shell" {
  tab = on_a_desktop(180, morning: 46556)
  follow_by_name(tab, "Pardon Mimi")
  expect text_of(tab, ".drinker *") == "Last to drink | Pardon Mimi"
  expect text_of(tab, "#card h2, .doing") == "Pardon Mimi | Resting on the shell"
}

test "someone who has flown to the back of the line isn't said to be in the reeds" {
  tab = paused_at(53)
  tab.hover(css("#handle-{elbows}"))
  expect text_of(tab, "#card h2, .doing") == "Elbows | About to join the line"
}

// What can be said of a player just by looking at the riverbank. The line is left of the reeds.
fn seen_doing(tab: BrowserTab, spots: [Point], player: Int) -> Text {
  spot = spots[player]
  if spot.x > 880.0 { return "Resting on the shell" }
  if spot.x > 700.0 and spot.y > 460.0 { return "Warming up in the reeds" }
  if tab.count(css("#ribbon-{player}")) == 0 { return "About to join the line" }
  ahead = spots.count(
    other => other.y < spot.y and other.x < (if other.y > 460.0 { 700.0 } else { 880.0 })
  )
  if ahead == 0 and tab.count(css(".proboscis")) == 1 { return "Drinking now" }
  "{ordinal(ahead + 1)} in line"
}

test "every card says what its butterfly is seen to be doing, around arrivals and blinks too" {
  set_time_limit(120s)
  morning = simulate_morning(2)
  newcomer = everyone().first_where(player => not morning.frames[90].has_arrived(player))
    else panic("nobody comes late")
  arrival = morning.frames.find_where(frame => frame.line.has(newcomer)) else panic("no arrival")
  tab = paused_at(each(arrival - 1, arrival, counted_blinks(morning, 180)[1]), morning: 2)
  spots = everyone().map(player => spot_of(tab, player))
  for player in everyone() {
    tab.hover(css("#handle-{player}"))
    expect text_of(tab, ".doing") == seen_doing(tab, spots, player)
  }
}

test "the turtle's card says whether she's asleep, weeping or blinking" {
  tab = on_a_desktop(0)
  follow_by_name(tab, "Dolores")
  for (minute, said) in [
    (0, "Asleep"), (17, "Weeping, gently"), (18, "Blinking"), (20, "Weeping, gently"),
  ] {
    tab.type("Time of morning", "{minute}")
    expect text_of(tab, "#card h2, .doing") == "Dolores | {said}"
  }
}

test "the turtle's card lists the blinks so far, and can show one again" {
  frames = simulate_morning(1).frames
  (before, after) = (frames[17].line.players, frames[19].line.players)
  displaced = after.count(player => before.find(player) != after.find(player))
  customers = Set.of(frames[..61].filter_map(frame => frame.drinker())).size
  tab = paused_at(60)
  tab.click(css(".turtle"))
  expect text_of(tab, "#card dd") == "3 | 54 min | {customers}"
  expect tab.texts(css(".blinks span")).map(row => Text(row[..4])) == ["7:18", "7:39", "7:56"]
  expect tab.texts(css(".blinks span"))[0] == "7:18 · displaced {displaced} of 20"
  tab.click("Watch blink 1")
  expect text_of(tab, ".clock *") == "Live | 7:18" and text_of(tab, ".blinks b") == "Blink 1"
  tab.type("Time of morning", "17")
  expect text_of(tab, ".blinks") == "No blinks yet. Tremendous composure."
}

test "the turtle's card counts those who were displaced in a blink's second minute" {
  frames = simulate_morning(1).frames
  (before, after) = (frames[70].line.players, frames[72].line.players)
  expect after.count(player => before.find(player) != after.find(player)) == 18
  tab = paused_at(80)
  tab.click(css(".turtle"))
  expect tab.texts(css(".blinks span"))[3] == "8:11 · displaced 18 of 19"
}

test "the turtle's card is right before, during and after every blink" {
  set_time_limit(120s)
  number = each(1, 2)
  morning = simulate_morning(number)
  tab = paused_at(0, morning: number)
  tab.click(css(".turtle"))
  for start in counted_blinks(morning, 180) {
    for minute in start - 1..=start + 2 {
      tab.type("Time of morning", "{minute}")
      Audit(number, minute).expect_turtle_card(tab)
    }
  }
}
