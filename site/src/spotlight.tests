import random
import test_tabs { BrowserTab, css, wait }
import ./rules/roster { name }
import ./rules/samples { godot, kevin, lady_barge, lucy, prudence, zip }
import ./viewer { paused_at, text_of }

with test_tabs

fn expect_to_stay_with(tab: BrowserTab, player: Player) {
  for _ in 0..10 {
    spot = tab.attribute(css("#player-{player}"), "transform")
    expect tab.attribute(css(".marker"), "transform") == spot
    expect tab.attribute(css("#handle-{player}"), "transform") == spot
    expect text_of(tab, ".marker") == name(player) and text_of(tab, "#card h2") == name(player)
    expect tab.attribute(css(".flier:not(.dimmed)"), "id") == "player-{player}"
    wait(200ms)
  }
}

test "a followed player keeps their ring and their card through every kind of transition" {
  set_time_limit(120s)
  player = each(lucy, kevin)
  tab = paused_at(60)
  tab.click(css("#handle-{player}"))
  for cut in [
    "Standings", "Teams", "Season", "The queue", "Next blink", "Lap of honor", "New morning",
  ] {
    tab.click(cut)
    expect_to_stay_with(tab, player)
  }

  tab.type("Time of morning", "179")
  expect_to_stay_with(tab, player)
  expect text_of(tab, ".stage .title") == "Lap of honor"
}

test "Follow follows the player who was pointed at on the way to the card" {
  tab = paused_at(75)
  tab.hover(css("#handle-{godot}"))
  tab.hover(css("#card h2"))
  expect text_of(tab, "#card :is(h2, dd)")
    == "Godot | 75 min | 0 min | joint 12th | 0 points | joint 11th"
  expect tab.count(css(".marker, .dimmed")) == 0
  tab.click("Follow")
  expect text_of(tab, ".marker") == "Godot"
  tab.hover(css(".turtle"))
  expect text_of(tab, "#card h2") == "Dolores"
  tab.hover(css("#card h2"))
  expect text_of(tab, "#card h2") == "Godot"
  tab.press("escape")
  expect text_of(tab, "#card h2") == "Lady Barge"
}

type Gesture = point(Subject) | click(Player) | leave | press_button | escape

fn title_of(subject: Subject) -> Text {
  if subject is :butterfly(player) { name(player) } else { "Dolores" }
}

test "whatever the viewer does, the card and the rings are those of whoever they last chose" {
  set_time_limit(120s)
  var rng = random.new(each(1..=3))
  leader = Subject.butterfly(lady_barge)
  gestures: List<Gesture> = [
    :point(:butterfly(godot)),
    :point(:butterfly(kevin)),
    :point(:turtle),
    :click(godot),
    :leave,
    :leave,
    :press_button,
    :escape,
  ]
  tab = paused_at(75)
  var shown = leader, under_pointer: Subject? = none, kept: Subject? = none
  for _ in 0..60 {
    match gestures[rng.below(gestures.size)] {
      :point(subject) => {
        tab.hover(css(if subject is :butterfly(player) { "#handle-{player}" } else { ".turtle" }))
        (shown, under_pointer) = (subject, subject)
      }
      :click(player) => {
        tab.click(css("#handle-{player}"))
        kept = if kept == :butterfly(player) { none } else { Subject.butterfly(player) }
        (shown, under_pointer) = (kept else leader, none)
      }
      :leave => {
        tab.hover("Play")
        (shown, under_pointer) = (kept else shown, none)
      }
      :press_button => {
        tab.hover("Play")
        tab.click(css(".about button"))
        kept = if kept is none { shown } else { none }
        (shown, under_pointer) = (kept else leader, none)
      }
      :escape => {
        tab.press("escape")
        (shown, under_pointer, kept) = (leader, none, none)
      }
    }

    ringed = everyone().filter(player => [under_pointer, kept].has(Subject.butterfly(player)))
    expect text_of(tab, "#card h2") == title_of(shown)
    expect tab.texts(css(".marker")) == ringed.map(player => Text(name(player)))
    expect (tab.count(css(".dimmed")) == 0) == ringed.is_empty()
  }
}

test "a followed player keeps their ring all through a change of formation" {
  tab = paused_at(60)
  tab.click(css("#handle-{kevin}"))
  expect tab.attribute(css(".lit .ribbon"), "d") == tab.attribute(css("#ribbon-{kevin}"), "d")
  tab.click("Teams")
  for _ in 0..10 {
    wait(200ms)
    expect tab.attribute(css(".marker"), "transform")
      == tab.attribute(css("#player-{kevin}"), "transform")
  }
}

test "pointing borrows the card from a followed player, and a second click lets them go" {
  tab = paused_at(60)
  tab.click(css("#handle-{kevin}"))
  tab.hover(css("#handle-{godot}"))
  expect text_of(tab, "#card h2") == "Godot" and text_of(tab, ".marker") == "Godot | Just Kevin"
  tab.hover("Play")
  expect text_of(tab, "#card h2") == "Just Kevin" and text_of(tab, ".marker") == "Just Kevin"
  tab.click(css("#handle-{kevin}"))
  expect tab.count(css(".marker")) == 0 and tab.texts(css("#card dd"))[2] == "1st"
}

test "a real pointer can reach everyone on a crowded riverbank" {
  set_time_limit(180s)
  tab = paused_at(165)

  // Measuring also moves this test to Chromium, where one thing can get in the way of another.
  expect tab.bounding_box(css("#handle-{zip}")).width > 20.0
  for player in everyone() {
    tab.hover(css("#handle-{player}"))
    expect text_of(tab, ".marker") == name(player)
  }
}

test "pointing at a ribbon finds its butterfly" {
  tab = paused_at(12)
  tab.hover(css("#ribbon-{prudence}"))
  expect text_of(tab, "#card h2") == "Prudence" and text_of(tab, ".marker") == "Prudence"
}
