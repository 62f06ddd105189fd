import test_tabs { css }
import ../rules/roster { name }
import ../rules/simulation { simulate_morning }
import ../viewer { area_of, on_a_desktop, paused_at, text_of }

with test_tabs

test "at every first sip, the wait that's called is the one on the drinker's wing" {
  set_time_limit(120s)
  tab = paused_at(0)
  for frame in simulate_morning(1).frames[2..] {
    drinker = frame.drinker() else continue
    if frame.tallies[drinker].drank > 1 { continue }
    tab.type("Time of morning", "{frame.minute}")
    waited = (-area_of(tab, "#player-{drinker} .waiting-wing")).with_noun("minute", "minutes")
    expect tab.texts(css(".transcript .call"))[..3]
      .has("{name(drinker)} drinks, after waiting {waited}.")
  }
}

test "the commentary never runs ahead of the clock, even after a rewind" {
  tab = paused_at(39)
  expect tab.texts(css(".ticker .call"))[0]
    == "Dolores BLINKS! That's number 2, and the line is in the air!"
  tab.type("Time of morning", "0")
  expect text_of(tab, ".transcript .call")
    == "Good morning from the riverbank, where 21 are in line already."
  expect text_of(tab, ".ticker time") == "7:00"
}

test "a time in the transcript plays that minute again" {
  tab = paused_at(100)
  tab.click("Watch 7:18: Dolores BLINKS! That's number 1, and the line is in the air!")
  expect text_of(tab, ".clock *") == "Live | 7:18"
}

test "a season's champions are called at its last full time, and not a minute sooner" {
  title = "Azure Saints win season 1, with 62 points."
  tab = paused_at(180, morning: 5)
  expect tab.texts(css(".ticker .call"))[1] == title
  expect tab.texts(css(".ticker q"))[1] == "Open-top log parade!"
  expect tab.texts(css(".ticker .call"))[0].starts_with("Full time!")
  tab.type("Time of morning", "179")
  expect not tab.texts(css(".call")).has(title)
}

test "each of the first five blinks has a quip of its own, and the sixth starts them again" {
  tab = on_a_desktop(180)
  (times, calls, quips) = (
    tab.texts(css(".transcript button")),
    tab.texts(css(".transcript .call")),
    tab.texts(css(".transcript q")),
  )
  var blinks = List<Text>()
  for i, call in reverse calls {
    if call.contains("BLINKS") { blinks.push("{times[i]} {quips[i]}") }
  }

  expect blinks[..6] == [
    "7:18 Absolute scenes!",
    "7:39 It's spaghetti out there!",
    "7:56 You cannot coach for that!",
    "8:11 Somebody hold my nectar!",
    "8:29 The eyelid giveth, and the eyelid taketh away!",
    "8:47 Absolute scenes!",
  ]
}
