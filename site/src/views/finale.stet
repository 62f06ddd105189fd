// The scene that the lap of honor goes round.
import ../broadcast
import ../chart/lap { infield, orbits }
import ../rules/awards { Award, awards, season_honors }
import ../rules/roster { color }
import ../rules/standings { leaders }
import ../rules/wording { separator_before }
import ./boards { Heading }
import ./scenery { Log }
import ./turtle { Turtle }

const line_height = 30
const infield_height = infield.bottom - infield.top

pub view Finale() {
  live paths = orbits(broadcast.frame)
  live prizes = awards(broadcast.morning)
  live honors = broadcast.matchday.finished_season().map(season => season_honors(season)) else []

  // The season's honors go above the turtle, who makes do with what they leave.
  live honors_room = min(F64(@honors.sum(height_of)), infield_height - 60.0)

  <Confetti seconds={broadcast.lap_seconds}/>
  <Heading title="Lap of honor" rule="Everyone turns toward their larger wing."/>
  for player, orbit in @paths key player {
    <path class="streamer" d={orbit.streamer(broadcast.lap_seconds)} stroke={color(player)}/>
  }
  <Mascot height={infield_height - @honors_room}/>
  <Column prizes={@prizes} left={660.0} room={infield_height}/>
  if not @honors.is_empty() {
    <Column prizes={@honors} left={infield.left} room={@honors_room}/>
  }
}

// The turtle and her log are 644 high as they're drawn, and stand at the foot of the infield.
view Mascot(height: F64) {
  <g transform="translate({infield.left} {infield.bottom}) scale({(height / 644.0).to_fixed(3)}) translate(-790 -774)">
    <Log/>
    <Turtle is_blinking={false}/>
  </g>
}

// Prizes that so many share that they'd overrun their room are written smaller.
view Column(prizes: List<Award>, left: F64, room: F64) {
  live scale = min(room / F64(prizes.sum(height_of)), 1.0)

  <g transform="translate({left} {infield.top}) scale({@scale.to_fixed(3)})">
    for row, prize in prizes {
      <Prize prize={prize} top={prizes[..row].sum(height_of)}/>
    }
  </g>
}

// These are drawn above all of the wings, any of which could hide one.
pub view Crowns() {
  for champion in leaders(broadcast.frame) {
    <path
      class="crown"
      transform="translate({broadcast.positions[champion].svg()})"
      d="M -12 -22 l -4 -20 l 9 9 l 7 -14 l 7 14 l 9 -9 l -4 20 Z"
    />
  }
}

view Prize(prize: Award, top: Int) {
  live count = prize.winners.size

  <g class="award" transform="translate(0 {top + 20})">
    <text class="prize">{prize.title}</text>
    <text>
      for i, winner in prize.winners key winner {
        {separator_before(i, @count)}
        <Phrase is_new_line={starts_line(prize, i)} class="winner" fill={winner.color()}>
          {winner.name()}
        </Phrase>
      }
      if starts_line(prize, @count) { " " } else { " · " }
      <Phrase is_new_line={starts_line(prize, @count)}>{prize.citation}</Phrase>
    </text>
  </g>
}

view Phrase(is_new_line: Bool, children: view(), ...tspan) {
  <tspan
    x={if is_new_line { 0 } else { none }}
    dy={if is_new_line { line_height } else { none }}
    ...
  >
    children()
  </tspan>
}

// The names and then the citation go two to a line, but a column is too narrow for two teams.
fn starts_line(prize: Award, phrase: Int) -> Bool {
  match prize.winners[0] {
    :player(_) => phrase % 2 == 0
    :team(_) => phrase < prize.winners.size
  }
}

fn height_of(prize: Award) -> Int {
  var height = 36
  for phrase in 0..=prize.winners.size {
    if starts_line(prize, phrase) { height += line_height }
  }

  height
}

// The confetti is salt.
view Confetti(seconds: F64) {
  for grain in 0..48 {
    fallen = (F64(grain * grain * 37) + seconds * F64(30 + grain % 7 * 8)).floor_mod(800.0) - 20.0
    <rect
      class="salt"
      width="7"
      height="7"
      transform="translate({grain * 27} {fallen.to_fixed(1)}) rotate({fallen.to_fixed(0)})"
    />
  }
}
