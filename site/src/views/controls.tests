import test_tabs { BrowserTab, css, open_tab, wait }
import ../rules/samples { godot, kevin }
import ../viewer { ask_for_morning, on_a_desktop, paused_at, text_of }

with test_tabs

const slider = "Time of morning"

test "the morning stands still while the slider is held, and goes on only if it was playing" {
  set_time_limit(120s)
  was_playing = each(true, false)
  tab = paused_at(75)
  tab.click("4×")
  if was_playing { tab.click("Play") }
  tab.point_at(slider, tab.bounding_box(slider).width / 2.0, 10.0)
  tab.pointer_down()
  wait(5s)
  expect text_of(tab, ".clock dd") == "8:30"
  tab.pointer_up()
  expect text_of(tab, ".clock dd") == "8:30"
  wait(1200ms)  // 8:30 is a blink, which takes a second even at this speed.
  expect text_of(tab, ".clock *") == (if was_playing { "Live | 8:31" } else { "Paused | 8:30" })
}

type Grip = mouse | mouse_that_strays | finger | interrupted_finger

// Just Kevin's left wing grows in every frame in which morning 1 moves at all.
fn is_running(tab: BrowserTab) -> Bool {
  wing = tab.attribute(css("#player-{kevin} .waiting-wing"), "transform")
  wait(400ms)
  tab.attribute(css("#player-{kevin} .waiting-wing"), "transform") != wing
}

test "however the slider is gripped, dragged and let go, the morning stops for just that long" {
  set_time_limit(120s)
  tab = paused_at(90)
  width = tab.bounding_box(slider).width
  tab.click("Play")
  for grip in Grip.all {
    // The press is on the thumb, so it doesn't change the slider's value.
    tab.type(slider, "90")
    is_mouse = grip is :mouse | :mouse_that_strays
    if is_mouse {
      tab.point_at(slider, width / 2.0, 10.0)
      tab.pointer_down()
    } else {
      tab.finger_down(slider, width / 2.0, 10.0)
    }

    expect not is_running(tab) and text_of(tab, ".clock dd") == "8:30"
    for (x, time) in [(width - 1.0, "10:00"), (1.0, "7:00")] {
      if is_mouse { tab.point_at(slider, x, 10.0) } else { tab.finger_move(slider, x, 10.0) }
      expect not is_running(tab) and text_of(tab, ".clock dd") == time
    }

    if grip == :mouse_that_strays { tab.point_at(slider, 1.0, -200.0) }
    expect not is_running(tab)
    match grip {
      :mouse | :mouse_that_strays => tab.pointer_up()
      :finger => tab.finger_up()
      :interrupted_finger => tab.cancel_touch()
    }

    expect is_running(tab)
  }
}

test "letting go off the slider frees the morning, though the window narrowed during the hold" {
  set_time_limit(120s)
  was_playing = each(true, false)
  tab = paused_at(75)
  tab.resize(1440, 900)
  if was_playing { tab.click("Play") }
  tab.point_at(slider, tab.bounding_box(slider).width / 2.0, 10.0)
  tab.pointer_down()
  tab.resize(600, 900)
  tab.point_at(slider, tab.bounding_box(slider).width / 2.0, -200.0)
  tab.pointer_up()
  expect text_of(tab, ".clock dd") == "8:30"
  wait(5s)
  expect text_of(tab, ".clock *") == (if was_playing { "Live | 8:31" } else { "Paused | 8:30" })
}

test "a hold ends when the window loses the focus, though no release is ever reported" {
  set_time_limit(120s)
  tab = on_a_desktop(49)
  tab.click("Play")
  tab.point_at(slider, tab.bounding_box(slider).width / 2.0, 10.0)
  tab.pointer_down()
  wait(6s)
  expect text_of(tab, ".clock *") == "Live | 8:30"

  // A tab loses the focus as it's hidden, and has to be shown again to get any frames.
  tab.hide()
  tab.show()
  wait(6s)
  expect text_of(tab, ".clock *") == "Live | 8:33"
}

const refusal = "Mornings run from 1 to 100000."

// The clock, the morning, the formation and the address.
fn broadcast_and_address(tab: BrowserTab) -> Text {
  shown = text_of(tab, ".clock *, .score-bug div:last-child dd, [role=tab][aria-selected=true]")
  "{shown} | {tab.address()}"
}

test "each way to another morning plays it from its start, and keeps whoever is followed" {
  set_time_limit(120s)
  tab = paused_at(100, morning: 12)
  tab.click(css("#handle-{godot}"))
  tab.click(each("Teams", "Lap of honor"))
  (button, number) = each(("Previous morning", 11), ("New morning", 13), ("Go", 12))
  tab.click(button)
  expect broadcast_and_address(tab) == "Live | 7:00 | {number} | The queue | /?morning={number}"
  expect text_of(tab, ".marker") == "Godot" and tab.value("Go to morning") == "{number}"
}

test "the button that would leave the range of mornings is disabled" {
  tab = paused_at(60)
  expect tab.is_disabled("Previous morning") and tab.is_enabled("New morning")
  tab.click(css("#handle-{godot}"))
  tab.type("Go to morning", "100000")
  tab.press("enter")
  expect broadcast_and_address(tab) == "Live | 7:00 | 100000 | The queue | /?morning=100000"
  expect text_of(tab, ".marker") == "Godot"
  expect tab.is_enabled("Previous morning") and tab.is_disabled("New morning")
}

test "an entry that isn't a morning changes nothing, and is answered until the morning changes" {
  tab = paused_at(75, morning: 12)
  tab.click("Teams")
  expect not tab.is_visible(refusal)
  ask_for_morning(tab, each("0", "100001", "2.5", "soon", ""))
  expect tab.is_visible(refusal)
    and broadcast_and_address(tab) == "Paused | 8:15 | 12 | Teams | /?morning=12"
  tab.click("New morning")
  expect not tab.is_visible(refusal) and tab.value("Go to morning") == "13"
}

test "an address joins its morning at 7:49, or else the first with a message" {
  (asked, number) = each(("12", 12), ("100000", 100000), ("0", 1), ("soon", 1), ("100001", 1))
  tab = open_tab("/?morning={asked}")
  expect broadcast_and_address(tab) == "Live | 7:49 | {number} | The queue | /?morning={asked}"
  expect tab.is_visible(refusal) == (number == 1)
  tab.click(if number == 1 { "New morning" } else { "Previous morning" })
  expect not tab.is_visible(refusal)
}

test "changing the morning adds nothing to the history, and survives a reload" {
  tab = open_tab("/?morning=3")
  tab.visit("/?morning=20")
  for button in ["New morning", "New morning", "Previous morning"] { tab.click(button) }
  ask_for_morning(tab, "40")
  tab.reload()
  expect broadcast_and_address(tab) == "Live | 7:49 | 40 | The queue | /?morning=40"
  tab.back()
  expect broadcast_and_address(tab) == "Live | 7:49 | 3 | The queue | /?morning=3"
}
