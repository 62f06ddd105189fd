// The state of the broadcast: which morning is on, and how far it has got.
import ./chart/formations { Formation, spots }
import ./chart/playhead { Playhead }
import ./chart/tape { Tape }
import ./rules/morning { full_time }
import ./rules/simulation { simulate_morning }

// Coverage begins once there are wings and ribbons to look at. The slider goes back to the start.
const first_minute_on_air = 49
const beats_per_second = 1.1
pub const speeds: List<Int> = [1, 2, 4]

pub var morning_number = 1
pub var now = Playhead { minute: first_minute_on_air }
pub var is_playing = not prefers_stillness()
pub var speed = 1
pub var formation = Formation.queue

pub live morning = simulate_morning(@morning_number)
pub live tape = Tape(@morning)
pub live minute = @now.minute
pub live frame = @morning.frames[@minute]
pub live positions = spots(@formation, @morning, @now)
pub live is_over = @now.is_over()
pub live all_blinks = @morning.blinks_until(full_time)

// Skipping stops a minute short of a blink, so from there the next one is the one after.
pub live next_blink = @all_blinks.first_where(blink => blink - 1 > @minute)

fn prefers_stillness() -> Bool { Window.matches_media("(prefers-reduced-motion: reduce)") }

pub fn switch_to(chosen: Formation) { @formation = chosen }

pub fn seek(to: Int) { @now = Playhead { minute: to.clamp(0, full_time) } }

// Goes to just before a minute, and plays it.
pub fn watch(chosen: Int) {
  seek(chosen - 1)
  @is_playing = true
}

pub fn watch_next_blink() { watch(@next_blink else return) }

pub fn play_or_pause() {
  if not @is_playing and @is_over { seek(0) }
  @is_playing = not @is_playing
}

pub fn set_speed(chosen: Int) { @speed = chosen }

pub fn start_next_morning() {
  @morning_number += 1
  watch(1)
}

task roll {
  run while @is_playing

  var last_frame = await Window.next_frame()
  loop {
    this_frame = await Window.next_frame()

    // A hidden tab gets no frames, so a long gap counts as a short one.
    advance(min(this_frame - last_frame, 250.0) / 1000.0)
    last_frame = this_frame
  }
}

fn advance(seconds: F64) {
  @now = @tape.advanced(@now, seconds * beats_per_second * F64(@speed))
}
