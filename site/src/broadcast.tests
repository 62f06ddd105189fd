import random
import test_tabs { BrowserTab, css, wait }
import ./audit { Audit }
import ./chart/playhead { Minute }
import ./rules/roster { Player, Team, name, profile }
import ./rules/samples { kevin }
import ./viewer {
  ask_for_morning, clock_and_formation, follow_by_name, formation_of, marks_of, minute_on_slider,
  paused_at, spot_of, text_of, tune_in,
}

with test_tabs

type Step =
  | new_morning
  | previous_morning
  | go_to(MorningNumber)
  | show(Formation)
  | slide_to(Minute)
  | next_blink
  | play_or_pause
  | follow(Player)
  | follow_turtle

fn take_step(tab: BrowserTab, step: Step) {
  match step {
    :new_morning => tab.click("New morning")
    :previous_morning => tab.click("Previous morning")
    :go_to(number) => ask_for_morning(tab, "{number}")
    :show(chosen) => tab.click(chosen.title)
    :slide_to(chosen) => tab.type("Time of morning", "{chosen}")
    :next_blink => tab.press_in("New morning", "b")
    :play_or_pause => tab.press_in("New morning", "p")
    :follow(player) => tab.click(css("#handle-{player}"))
    :follow_turtle => follow_by_name(tab, "Dolores")
  }
}

// Each step comes before the flights from the last one are over.
fn sit_through(steps: [Step]) {
  tab = tune_in()
  var number = 1
  for step in steps {
    before = everyone().map(player => spot_of(tab, player))
    take_step(tab, step)
    expect everyone().all(player => (spot_of(tab, player) - before[player]).length() < 0.2)

    if step == :new_morning { number += 1 }
    if step == :previous_morning { number -= 1 }
    if step is :go_to(chosen) { number = chosen }
    wait(500ms)
    Audit(number, minute_on_slider(tab)).expect_agreement(tab)
  }
}

test "after New morning, every part of the page is about the new one" {
  set_time_limit(480s)
  tour: List<Step> = [
    :slide_to(100),
    :follow(kevin),
    :show(:standings),
    :show(:teams),
    :follow_turtle,
    :next_blink,
    :show(:lap),
    :new_morning,
  ]
  sit_through(tour + tour)
}

test "the season is the same whether its earlier rounds were watched, skipped or come back to" {
  set_time_limit(180s)
  steps: List<Step> = [:go_to(4), :new_morning, :new_morning, :previous_morning, :go_to(99998)]
  sit_through(steps.flat_map(step => [step, :slide_to(170), :show(:season)]))
}

test "the whole page agrees on dead heats, from the lineup to a shared title" {
  set_time_limit(120s)
  tab = paused_at(0, morning: 7)
  for shown in [0, 1, 180] {
    tab.type("Time of morning", "{shown}")
    for board in ["Standings", "Teams", "Season"] {
      tab.click(board)
      Audit(7, shown).expect_agreement(tab)
    }
  }

  tab.click("Lap of honor")
  Audit(7, 180).expect_agreement(tab)
}

// An audit is slow, so there are a few long sessions in place of hundreds of generated ones.
test "whatever the viewer does, nobody jumps and the page agrees with itself" {
  set_time_limit(180s)
  var rng = random.new(each(1..=4))
  var steps = Formation.all.map(chosen => Step.show(chosen)) + [Step.follow_turtle]
  for _ in 0..2 {
    steps.extend([:new_morning, :next_blink, :play_or_pause])
    steps.extend([:slide_to(rng.below(181)), :follow(rng.below(40))])
  }

  rng.shuffle(edit steps)
  sit_through(steps)
}

// All that a choice of team has to leave alone, apart from the butterflies and their ribbons.
fn surroundings(tab: BrowserTab) -> List<Text> {
  words = tab.texts(css(".score-bug, .stage text, #card, .ticker, .box-score td, .transcript li"))
  counts = [".turtle", ".blink-band", ".sip"].map(part => "{tab.count(css(part))}")
  words + counts + [tab.address()]
}

// The two tabs share a clock, so they can be compared in play and in mid-flight.
test "a viewer who keeps changing team sees just a part of what one who never does sees" {
  set_time_limit(240s)
  var rng = random.new(each(1..=2))
  var steps = Formation.all.flat_map(chosen => [Step.show(chosen), Step.show(:queue)])
  steps.extend([:new_morning, :next_blink, :play_or_pause, :play_or_pause])
  steps.extend([:slide_to(rng.below(180)), :slide_to(rng.below(180))])
  rng.shuffle(edit steps)
  (picky, plain) = (tune_in(), tune_in())
  var number = 1, followed: Player? = none
  for i, step in steps {
    team = if i % 4 == 3 { none } else { Team.all.get(rng.below(5)) }
    picky.type("Show team", team?.title else "All teams")
    if i == 8 { followed = rng.below(40) }
    for tab in [picky, plain] {
      if i == 8 and followed is some(player) { follow_by_name(tab, "{name(player)},") }
      take_step(tab, step)
    }

    if step == :new_morning { number += 1 }
    wait(600ms)
    is_queue = formation_of(plain) == "The queue"
    drawn = everyone().filter(
      player => not is_queue or team is none or team == profile(player).team or followed == player
    )

    for player in everyone() {
      if drawn.has(player) {
        expect marks_of(picky, player) == marks_of(plain, player)
      } else {
        expect picky.count(css("#player-{player}, #handle-{player}, #ribbon-{player}")) == 0
      }
    }

    expect surroundings(picky) == surroundings(plain)
    Audit(number, minute_on_slider(plain)).expect_agreement(picky, drawn: drawn)
  }
}

// Just Kevin waits all through morning 1, so his left wing tells the time to a part of a minute.
fn moment_on(tab: BrowserTab) -> (Text, Text?) {
  (text_of(tab, ".clock dd"), tab.attribute(css("#player-{kevin} .waiting-wing"), "transform"))
}

test "no run of formations, by tab or by shortcut, moves the morning or starts or stops it" {
  set_time_limit(120s)
  var rng = random.new(1)
  tab = paused_at(each(0, 75))
  button = each("Play", "Pause")
  if button == "Pause" { tab.click("Play") }
  var moment = moment_on(tab)
  for _ in 0..24 {
    chosen = if rng.chance(0.4) { Formation.lap } else { Formation.all[rng.below(5)] }
    if rng.chance(0.5) {
      tab.click(chosen.title)
    } else {
      tab.press_in(button, "{Int(chosen) + 1}")
    }

    expect tab.is_visible(button)
    if chosen == :lap {
      expect moment_on(tab).0 == "10:00"
    } else {
      expect moment_on(tab) == moment
    }

    wait(200ms)
    if chosen != :lap { moment = moment_on(tab) }
  }
}

test "a link to a minute or a new morning replaces the moment at which the lap was chosen" {
  (control, time) = each(
    ("New morning", "7:00"),
    ("Watch blink 2", "7:39"),
    ("Watch 7:18: Dolores BLINKS! That's number 1, and the line is in the air!", "7:18"),
  )
  tab = paused_at(75)
  tab.click(css(".turtle"))
  tab.click("Lap of honor")
  tab.click(control)
  expect clock_and_formation(tab) == "Live | {time} | The queue"
  tab.click("Teams")
  expect text_of(tab, ".clock dd") == time
}
