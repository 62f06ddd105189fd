import test_tabs { BrowserTab, wait }
import ../viewer { paused_at, text_of }

with test_tabs

const slider = "Time of morning"

test "the morning stands still while the slider is held, and goes on only if it was playing" {
  set_time_limit(120s)
  was_playing = each(true, false)
  tab = paused_at(75)
  tab.click("4×")
  if was_playing { tab.click("Play") }
  tab.point_at(slider, tab.bounding_box(slider).width / 2.0, 10.0)
  tab.pointer_down()
  wait(5s)
  expect text_of(tab, ".clock dd") == "8:30"
  tab.pointer_up()
  expect text_of(tab, ".clock dd") == "8:30"
  wait(400ms)
  expect text_of(tab, ".clock *") == (if was_playing { "Live | 8:31" } else { "Paused | 8:30" })
}
