// The playback controls, and the desk under the big screen that they're part of.
import browser
import icons { Icon }
import ../broadcast
import ../rules/morning { full_time, time_of_day }
import ../rules/roster { color }
import ../rules/season { MorningNumber, last_morning, no_such_morning, parse_morning }
import ./booth { Ticker }
import ./team_choice { TeamChoice }

pub view Desk() {
  <div class="desk"><TeamChoice/><Ticker/><Controls/></div>
}

view Controls() {
  // The slider isn't always told that it's been let go, so the whole window is watched.
  task watch_for_letting_go {
    window.on_pointermove(pointer => let_go_if_up(pointer), capture: true)
    window.on_pointerup(pointer => let_go_if_up(pointer), capture: true)
    window.on_pointercancel(pointer => let_go_if_up(pointer), capture: true)

    // A menu would swallow the release.
    window.on_contextmenu(menu => if broadcast.holder is not none { menu.prevent_default() })

    // A button that's let go in another window may never be reported.
    loop {
      await Window.wait_for(["blur"])
      broadcast.let_go()
    }
  }

  <div class="controls">
    <button
      class="primary icon"
      aria-label={if broadcast.is_playing { "Pause" } else { "Play" }}
      on.click={broadcast.play_or_pause()}
    >
      <Icon name={if broadcast.is_playing { icons.pause } else { icons.play }}/>
    </button>
    <div class="timeline">
      <PossessionBar/>
      <input
        type="range"
        aria-label="Time of morning"
        aria-valuetext={time_of_day(broadcast.minute)}
        min="0"
        max={full_time}
        value={Int(broadcast.minute)}
        on.input={broadcast.seek(value)}
        on.pointerdown={if event.button == 0 { broadcast.hold(event.id) }}
      />
    </div>
    <div class="segmented" role="group" aria-label="Speed">
      for speed in broadcast.speeds {
        <button aria-pressed={broadcast.speed == speed} on.click={broadcast.set_speed(speed)}>
          "{speed}×"
        </button>
      }
    </div>
    <button disabled={broadcast.next_blink is none} on.click={broadcast.watch_next_blink()}>
      <Icon name={icons.eye_closed}/>"Next blink"
    </button>
    <Mornings/>
  </div>
}

// While another button is down, letting go of the main one is reported only as a move.
fn let_go_if_up(pointer: browser.PointerEvent) {
  is_main_button_down = pointer.buttons % 2 == 1
  if broadcast.holder == pointer.pointer_id and not is_main_button_down { broadcast.let_go() }
}

view Mornings() {
  var entry = "{broadcast.morning_number}"
  var is_refused = false
  live number = broadcast.morning_number

  fn start(chosen: MorningNumber) {
    broadcast.start_morning(chosen)
    @entry = "{chosen}"
    @is_refused = false
  }

  <div class="mornings">
    <button disabled={@number == 1} on.click={start(@number - 1)}>
      <Icon name={icons.chevron_left}/>"Previous morning"
    </button>
    <form
      on.submit={
        if parse_morning(@entry) is some(chosen) { start(chosen) } else { @is_refused = true }
      }
    >
      <input
        aria-label="Go to morning"
        aria-describedby="morning-refusal"
        inputmode="numeric"
        autocomplete="off"
        value={edit @entry}
      />
      <button>"Go"</button>
    </form>
    <button disabled={@number == last_morning} on.click={start(@number + 1)}>
      <Icon name={icons.sunrise}/>"New morning"
    </button>
    <p id="morning-refusal" role="alert">
      if @is_refused { {no_such_morning} }
    </p>
  </div>
}

// The bar above the slider, which shows whose team has had the eye, and marks each blink.
view PossessionBar() {
  <svg viewBox="0 0 {full_time} 10" preserveAspectRatio="none" aria-hidden="true">
    for frame in broadcast.morning.frames[..broadcast.minute + 1] key frame.minute {
      drinker = frame.drinker() else continue
      <rect class="sip" x={frame.minute - 1} y="4" width="1" height="6" fill={color(drinker)}/>
    }
    for blink in broadcast.all_blinks {
      <rect class="blink-mark" x={F64(blink) - 0.3} width="0.6" height="10" fill="#fff"/>
    }
  </svg>
}
