import test_tabs { BrowserTab, css, wait }
import ../viewer { paused_at, text_of }

with test_tabs

const slider = "Time of morning"

test "the morning stands still while the slider is held, and goes on only if it was playing" {
  set_time_limit(120s)
  was_playing = each(true, false)
  tab = paused_at(75)
  tab.click("4×")
  if was_playing { tab.click("Play") }
  tab.point_at(slider, tab.bounding_box(slider).width / 2.0, 10.0)
  tab.pointer_down()
  wait(5s)
  expect text_of(tab, ".clock dd") == "8:30"
  tab.pointer_up()
  expect text_of(tab, ".clock dd") == "8:30"
  wait(1200ms)  // 8:30 is a blink, which takes a second even at this speed.
  expect text_of(tab, ".clock *") == (if was_playing { "Live | 8:31" } else { "Paused | 8:30" })
}

type Grip = mouse | mouse_that_strays | finger | interrupted_finger

// Just Kevin's left wing grows in every frame in which morning 1 moves at all.
fn is_running(tab: BrowserTab) -> Bool {
  wing = tab.attribute(css("#player-39 .waiting-wing"), "transform")
  wait(400ms)
  tab.attribute(css("#player-39 .waiting-wing"), "transform") != wing
}

test "however the slider is gripped, dragged and let go, the morning stops for just that long" {
  set_time_limit(120s)
  tab = paused_at(90)
  width = tab.bounding_box(slider).width
  tab.click("Play")
  for grip in Grip.all {
    // The press is on the thumb, so it doesn't change the slider's value.
    tab.type(slider, "90")
    is_mouse = grip is :mouse | :mouse_that_strays
    if is_mouse {
      tab.point_at(slider, width / 2.0, 10.0)
      tab.pointer_down()
    } else {
      tab.finger_down(slider, width / 2.0, 10.0)
    }

    expect not is_running(tab) and text_of(tab, ".clock dd") == "8:30"
    for (x, time) in [(width - 1.0, "10:00"), (1.0, "7:00")] {
      if is_mouse { tab.point_at(slider, x, 10.0) } else { tab.finger_move(slider, x, 10.0) }
      expect not is_running(tab) and text_of(tab, ".clock dd") == time
    }

    if grip == :mouse_that_strays { tab.point_at(slider, 1.0, -200.0) }
    expect not is_running(tab)
    match grip {
      :mouse | :mouse_that_strays => tab.pointer_up()
      :finger => tab.finger_up()
      :interrupted_finger => tab.cancel_touch()
    }

    expect is_running(tab)
  }
}
