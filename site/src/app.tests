// Playback: playing, pausing, skipping and sliding through a morning.
import random
import test_tabs { becomes_true, css, open_blank_tab, open_tab, wait }
import ./rules/morning { time_of_day }
import ./rules/samples { counted_blinks }
import ./rules/simulation { simulate_morning }
import ./viewer { focus_of, follow_by_name, formation_of, paused_at, text_of, tune_in }

with test_tabs

test "the broadcast is under way when the page opens, and Pause holds it" {
  tab = tune_in()
  expect tab.count(css(".flier")) == 40
  expect text_of(tab, ".clock *") == "Live | 7:49"
  wait(2500ms)
  tab.click("Pause")
  wait(5s)
  expect text_of(tab, ".clock *") == "Paused | 7:52"
}

test "the example in README.md goes as it says" {
  set_time_limit(120s)
  tab = open_tab("/?morning=1")
  tab.set_frame_rate(5)
  expect text_of(tab, ".clock *") == "Live | 7:49"
  tab.click("Pause")
  tab.type("Time of morning", "0")
  expect text_of(tab, ".clock *") == "Paused | 7:00"
  tab.click("Next blink")
  expect text_of(tab, ".clock *") == "Live | 7:18" and tab.count(css(".stage .shut")) == 1
  expect tab.texts(css(".ticker .call"))[0]
    == "Dolores BLINKS! That's number 1, and the line is in the air!"
  follow_by_name(tab, "Godot")
  expect focus_of(tab) == "Godot | Godot | Unfollow"
    and text_of(tab, ".slate b").starts_with("Slow replay")
  tab.click("Lap of honor")
  expect text_of(tab, ".clock dt") == "Full time"
  expect tab.texts(css(".award text"))[..2]
    == ["The Golden Tear", "Lucy Fur · drank for 17 minutes"]
}

test "a higher speed covers more of the morning" {
  tab = paused_at(7)
  tab.click("4×")
  tab.click("Play")
  wait(1300ms)
  expect text_of(tab, ".clock dd") == "7:12"
}

test "someone who prefers less motion gets a still picture" {
  tab = open_blank_tab()
  tab.set_reduced_motion(true)
  tab.visit("/")
  wait(3s)
  expect text_of(tab, ".clock *") == "Paused | 7:49"
}

test "Next blink goes to one blink after another, until there are no more" {
  tab = paused_at(140)
  tab.click("Next blink")
  expect text_of(tab, ".clock *") == "Live | 9:35"
  tab.click("Next blink")
  expect text_of(tab, ".clock dd") == "9:51" and tab.is_disabled("Next blink")
}

test "Next blink offers the last blink to someone who's paused a minute before it" {
  tab = paused_at(170)
  expect tab.is_enabled("Next blink")
}

test "from any minute, Next blink plays the first blink that hasn't begun" {
  set_time_limit(120s)
  blinks = counted_blinks(simulate_morning(2), 180)
  tab = paused_at(0, morning: 2)
  for minute in blinks.flat_map(blink => [blink - 2, blink - 1, blink]) + [0, 180] {
    tab.type("Time of morning", "{minute}")
    next = blinks.first_where(blink => blink > minute)
    expect tab.is_disabled("Next blink") == (next is none)
    due = next else continue
    tab.click("Next blink")
    expect becomes_true(2s, () => tab.count(css(".stage .shut")) == 1)
    expect text_of(tab, ".clock *") == "Live | {time_of_day(due)}"
    tab.click("Pause")
  }
}

test "the left arrow rewinds the slider while the morning plays" {
  set_time_limit(120s)
  tab = paused_at(50)
  tab.click("Play")
  for _ in 0..5 {
    tab.press_in("Time of morning", "left")
    wait(400ms)
  }

  expect text_of(tab, ".clock *") == "Live | 7:45"
}

test "the slider shows the minute that was chosen, whether paused or playing" {
  set_time_limit(120s)
  var rng = random.new(1)
  tab = paused_at(90)
  if each(false, true) { tab.click("Play") }
  for _ in 0..12 {
    chosen = 1 + rng.below(180)
    tab.type("Time of morning", "{chosen}")
    wait(400ms)  // No minute is played this quickly.
    expect text_of(tab, ".clock dd") == time_of_day(chosen)
  }
}

test "a morning that's playing ends in the lap of honor, however it gets to its end" {
  tab = tune_in()
  tab.click(each("The queue", "Standings", "Season"))
  tab.type("Time of morning", each("179", "180"))
  wait(3s)
  expect formation_of(tab) == "Lap of honor"
}

test "Play at full time starts again, and a new morning starts from its beginning" {
  tab = paused_at(180)
  expect text_of(tab, ".clock *") == "Full time | 10:00"
  tab.click("Play")
  expect text_of(tab, ".clock *") == "Live | 7:00"
  wait(2s)
  tab.click("New morning")
  expect text_of(tab, ".score-bug dd") == "7:00 | Nobody | 21 | 0 | 2"
}

test "pressing things at random breaks nothing" {
  set_time_limit(180s)
  tune_in().run_random_steps(40)
}
