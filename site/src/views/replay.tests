import test_tabs { css, wait }
import ../rules/samples { julep, kevin, lucy }
import ../rules/simulation { simulate_morning }
import ../viewer { area_of, follow_by_name, numbers_in, on_a_desktop, paused_at, text_of }

with test_tabs

test "the replay freezes on the overtaking, circles it, and plays out" {
  frames = simulate_morning(1).frames
  entrance = frames.first_where(frame => frame.line.has(lucy)) else panic("she never arrives")
  passed = entrance.line.players[2..]
  rival = passed[passed.size / 2]
  tab = paused_at(entrance.minute)
  tab.click(css("#handle-{lucy}"))
  expect text_of(tab, ".slate b") == "Slow replay · {time_of_day(entrance.minute)}"
  expect text_of(tab, ".replay .call")
    == "Lucy Fur gets past {name(rival)} and {passed.size - 1} others."
  expect tab.count(css(".scrawl")) == 0

  wait(4s)
  circled = numbers_in(tab, ".scrawl", "transform")
  expect numbers_in(tab, "#runner-{lucy}", "transform") == circled
  expect numbers_in(tab, "#runner-{rival}", "transform") == circled

  wait(4s)
  expect text_of(tab, ".replay .place") == "New | 2nd"
  expect numbers_in(tab, "#runner-{lucy}", "transform")[1]
    < numbers_in(tab, "#runner-{rival}", "transform")[1]
}

test "the replay starts over on request, and for another player" {
  tab = paused_at(100)
  expect tab.count(css(".scrawl")) == 1
  tab.click(each("Again", css("#handle-{kevin}")))
  expect tab.count(css(".scrawl")) == 0
  wait(4s)
  expect tab.count(css(".scrawl")) == 1
}

test "a moment that hasn't happened yet is called a preview" {
  tab = paused_at(0)
  tab.hover(css("#handle-{lucy}"))
  expect text_of(tab, ".slate b").starts_with("Sneak preview")
}

test "a replay has the places and the wings of its own minute" {
  frames = simulate_morning(1).frames
  tab = paused_at(98)
  tab.click(css("#handle-{kevin}"))
  wait(8s)
  expect text_of(tab, ".slate b") == "Slow replay · 8:12"
  expect frames[71].line.players[11] == kevin and frames[72].line.players[2] == kevin
  expect text_of(tab, ".replay .place") == "12th | 3rd"
  expect area_of(tab, "#runner-{kevin} .waiting-wing") == -72
}

test "the replay of a move in a blink is slower than the blink was" {
  tab = paused_at(71)
  tab.click("Play")
  var live_frames = 0, replayed_frames = 0
  for _ in 0..25 {
    wait(200ms)
    if text_of(tab, ".clock dd") == "8:12" { live_frames += 1 }
  }

  tab.click("Pause")
  tab.click(css("#handle-{kevin}"))
  expect text_of(tab, ".slate b") == "Slow replay · 8:12"
  for _ in 0..50 {
    was_at = numbers_in(tab, "#runner-{kevin}", "transform")
    wait(200ms)
    if numbers_in(tab, "#runner-{kevin}", "transform") != was_at { replayed_frames += 1 }
  }

  // The freeze splits the replay in two, and each half may have a part of a frame at both ends.
  expect replayed_frames - 4 > live_frames > 0
}

test "the hero has a halo of their own color, which lies between them and their rival" {
  set_time_limit(120s)
  tab = paused_at(165)
  expect text_of(tab, ".replay .call").starts_with("Lucy Fur gets past Julep ")
  tab.click("Again")
  expect tab.count(css("#runner-{julep} + .halo + #runner-{lucy}")) == 1
  expect tab.attribute(css(".halo"), "stroke") == "{color(lucy)}"
  for _ in 0..8 {
    wait(1s)
    halo = tab.bounding_box(css(".halo"))
    hero = tab.bounding_box(css("#runner-{lucy} .butterfly"))
    expect halo.x < hero.x and hero.x + hero.width < halo.x + halo.width
    expect halo.y < hero.y and hero.y + hero.height < halo.y + halo.height
  }
}

test "Godot's finished replay has its call, and what the pundit scrawls and says" {
  tab = on_a_desktop(165)
  follow_by_name(tab, "Godot")
  wait(8s)
  expect text_of(tab, ".slate b") == "Slow replay · 8:12"
  expect text_of(tab, ".replay .call") == "Godot gets past Pardon Mimi and 9 others."
  expect text_of(tab, ".scrawl text") == "THERE!"
  expect text_of(tab, ".replay q") == "Stop it THERE! Look at that! LOOK at it!"
}
