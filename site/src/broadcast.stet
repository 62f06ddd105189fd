// The state of the broadcast: which morning is on, and how far it has got.
import router
import ./chart/flight { Flight }
import ./chart/formations { Formation, kept_on_screen, spots }
import ./chart/playhead { Playhead }
import ./chart/point { Point }
import ./chart/tape { Tape, beats_per_second }
import ./chart/wings { wings_at }
import ./rules/morning { full_time }
import ./rules/roster { everyone, field_size }
import ./rules/season { Matchday, MorningNumber, parse_morning }

// Coverage begins once there are wings and ribbons to look at. The slider goes back to the start.
const first_minute_on_air = 49
pub const speeds: List<Int> = [1, 2, 4]

pub var morning_number: MorningNumber = morning_in_address() else 1
pub var is_address_refused = morning_in_address() is none
pub var is_playing = not prefers_stillness()
pub var speed = 1
pub var formation = Formation.queue
pub var animation_seconds = 0.0
pub var lap_seconds = 0.0
pub var holder: Int? = none  // The id of the mouse or finger that's holding the slider.
var flights = List.filled(field_size, Flight())

// How far the viewer has got. The lap of honor shows full time, and leaves this where it is.
var time_reached = Playhead { minute: first_minute_on_air }
pub live now = if @formation == :lap { Playhead { minute: full_time } } else { @time_reached }

pub live matchday = Matchday(@morning_number)
pub live morning = @matchday.morning
pub live tape = Tape(@morning)
pub live minute = @now.minute
pub live frame = @morning.frames[@minute]
pub live season = @matchday.season_at(@minute)
pub live is_over = @now.is_over()
pub live all_blinks = @morning.blinks_until(full_time)
pub live next_blink = @all_blinks.first_where(blink => blink > @minute)

live formation_spots = spots(@formation, @morning, @season, @now, @lap_seconds)

pub live positions =
  everyone().map(player => kept_on_screen(@formation_spots[player] + @flights[player].offset()))

// A flight is seen through even while the morning is paused.
pub live is_moving = @is_playing or not @flights.all(flight => flight.has_landed())

pub fn prefers_stillness() -> Bool { Window.matches_media("(prefers-reduced-motion: reduce)") }

fn morning_in_address() -> MorningNumber? { parse_morning(router.query("morning") else "1") }

pub fn switch_to(chosen: Formation) { cut_to(chosen, @time_reached) }

// In play the minute is shown from its start, since from its end the clock would move on at once.
pub fn seek(to: Int) {
  progress = if @is_playing { 0.0 } else { 1.0 }
  time = Playhead { minute: to.clamp(0, full_time), progress }

  // Rewinding ends the lap of honor.
  cut_to(if @formation == :lap and not time.is_over() { :queue } else { @formation }, time)
}

fn cut_to(take chosen: Formation, take time: Playhead) {
  old_spots = copy @formation_spots
  @formation = chosen
  @time_reached = time
  take_off_from(old_spots)
}

// Goes to the riverbank, and plays a minute from its start.
pub fn watch(chosen: Int) {
  @is_playing = true
  switch_to(:queue)
  seek(chosen)
}

pub fn watch_next_blink() { watch(@next_blink else return) }

pub fn play_or_pause() {
  if not @is_playing and @is_over and @formation != :lap { seek(0) }
  @is_playing = not @is_playing
}

// The morning stands still while the slider is held, without being paused.
pub fn hold(pointer: Int) { @holder = pointer }

pub fn let_go() { @holder = none }

pub fn set_speed(chosen: Int) { @speed = chosen }

pub fn start_morning(number: MorningNumber) {
  old_spots = copy @formation_spots
  @morning_number = number
  @is_address_refused = false
  take_off_from(old_spots)
  watch(0)
  router.replace(router.with_current_query("?morning={number}"))
}

task roll {
  run while @is_moving

  var last_frame = await Window.next_frame()
  loop {
    this_frame = await Window.next_frame()

    // A hidden tab gets no frames, so a long gap counts as a short one.
    advance(min(this_frame - last_frame, 250.0) / 1000.0)
    last_frame = this_frame
  }
}

fn advance(seconds: F64) {
  @animation_seconds += seconds
  if @is_playing and @formation == :lap { @lap_seconds += seconds }
  if @is_playing and not @is_over and @holder is none { play(seconds) }
  for player in everyone() {
    @flights[player].advance(seconds, player, wings_at(@morning, @now, player))
  }
}

fn play(seconds: F64) {
  old_spots = copy @formation_spots
  @time_reached = @tape.advanced(@time_reached, seconds * beats_per_second * F64(@speed))

  // Spots on the riverbank glide with the ribbons, but those on a board jump when a rank changes.
  if @formation.is_board() { take_off_from(old_spots) }
  if @is_over { switch_to(:lap) }
}

// Whatever makes the spots jump has to call this, so that the butterflies fly to the new ones.
fn take_off_from(old_spots: [Point]) {
  for player in everyone() {
    @flights[player].redirect(old_spots[player], @formation_spots[player])
  }
}
