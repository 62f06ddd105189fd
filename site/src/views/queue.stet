// All that's drawn behind the butterflies while they're on the riverbank.
import ../broadcast
import ../chart/point { Point }
import ../chart/ribbons { Ribbon, band_across, first_minute_in_view, lane_point, ribbons }
import ../chart/riverbank { place_spot }
import ../rules/morning { time_of_day }
import ../rules/roster { color }
import ../rules/wording { ordinal }
import ../spotlight
import ./presses { Pointable }
import ./scenery { Log, Reeds, River }
import ./turtle { Turtle }

const numbered_places: List<Int> = [5, 8, 11, 14, 17, 20]

pub view Queue() {
  <River/>
  <Reeds/>
  <Log/>
  <Turtle is_blinking={broadcast.frame.eye == :shut}/>
  <g class="chart">
    <TimeAxis/>
    <Ribbons/>
    <Captions/>
    if broadcast.frame.drinker() is some(drinker) and spotlight.drawn_players.has(drinker) {
      head = broadcast.positions[drinker] + Point(0.0, -8.0)
      <path class="proboscis" d="M {head.svg()} Q 872 150 876 218"/>
    }
  </g>
}

// A marked player's ribbon is lifted out of the tangle.
view Ribbons() {
  live all = ribbons(broadcast.morning, broadcast.tape, broadcast.now)
    .filter(ribbon => spotlight.drawn_players.has(ribbon.player))

  <g class="ribbons" class.dimmed={@all.any(ribbon => spotlight.marked_players.has(ribbon.player))}>
    for ribbon in @all if not spotlight.marked_players.has(ribbon.player) {
      <PlayerRibbon ribbon={ribbon}/>
    }
  </g>
  <g class="lit">
    for ribbon in @all if spotlight.marked_players.has(ribbon.player) {
      <PlayerRibbon ribbon={ribbon}/>
    }
  </g>
}

view PlayerRibbon(ribbon: Ribbon) {
  live path = ribbon.path()

  <Pointable subject={:butterfly(ribbon.player)} style.color={color(ribbon.player)}>
    <path class="hem" d={@path}/>
    <path id="ribbon-{ribbon.player}" class="ribbon" d={@path}/>
    if ribbon.is_finished {
      <circle class="last-drop" cx={ribbon.tip.x} cy={ribbon.tip.y} r="6"/>
    }
  </Pointable>
}

// Times and blinks are marked along the top lane, and slide away with the ribbons.
view TimeAxis() {
  live first = max(first_minute_in_view(broadcast.tape, broadcast.now), 1)

  for minute in @first..=broadcast.minute {
    if broadcast.morning.frames[minute].eye == :shut {
      <path
        class="blink-band"
        d={band_across(broadcast.morning, broadcast.tape, broadcast.now, minute)}
      />
    }
    if broadcast.morning.blink_begins(minute) {
      <g class="tick blink" transform="translate({on_top_lane(minute).svg()})">
        <path d="M 0 -8 v -32"/>
        <text y="-46">"Blink {broadcast.morning.blinks_until(minute).size}"</text>
      </g>
    } else if minute % 10 == 0 {
      <g class="tick" transform="translate({on_top_lane(minute).svg()})">
        <path d="M 0 -8 v -7"/>
        <text y="-20">{time_of_day(minute)}</text>
      </g>
    }
  }
}

fn on_top_lane(minute: Int) -> Point {
  lane_point(0, max(broadcast.tape.age_of(minute, broadcast.now), 0.0))
}

view Captions() {
  for number in numbered_places {
    if number > broadcast.frame.line.size() { continue }
    spot = place_spot(number - 1)
    <text class="place" x={spot.x + 26.0} y={spot.y + 8.0}>{ordinal(number)}</text>
  }
  <text class="caption" x="24" y="744">"← Earlier places in line"</text>
  <text class="caption" x="774" y="744" text-anchor="middle">"Warming up"</text>
  <text class="caption" x="1150" y="744" text-anchor="middle">"Salted and smug"</text>
}
