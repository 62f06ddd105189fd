// The scene that the lap of honor goes round.
import ../broadcast
import ../chart/lap { orbits }
import ../rules/awards { awards }
import ../rules/roster { color }
import ../rules/standings { standings }
import ./boards { Heading }
import ./scenery { Log }
import ./turtle { Turtle }

pub view Finale() {
  live paths = orbits(broadcast.frame)
  live prizes = awards(broadcast.morning)
  live champion = standings(broadcast.frame)[0]

  <Confetti seconds={broadcast.lap_seconds}/>
  <Heading title="Lap of honor" rule="Everyone turns toward their larger wing."/>
  for player, orbit in @paths key player {
    <path class="streamer" d={orbit.streamer(broadcast.lap_seconds)} stroke={color(player)}/>
  }
  <g transform="translate(-30 236) scale(0.41)"><Log/><Turtle is_blinking={false}/></g>
  for row, prize in @prizes {
    <g class="award" transform="translate(680 {316 + 66 * row})">
      <text class="prize">{prize.title}</text>
      <text y="30">
        <tspan class="winner" fill={prize.team.color}>{prize.winner}</tspan>" · {prize.citation}"
      </text>
    </g>
  }
  <path
    class="crown"
    transform="translate({broadcast.positions[@champion].svg()})"
    d="M -12 -22 l -4 -20 l 9 9 l 7 -14 l 7 14 l 9 -9 l -4 20 Z"
  />
}

// The confetti is salt.
view Confetti(seconds: F64) {
  for grain in 0..48 {
    fallen = (F64(grain * grain * 37) + seconds * F64(30 + grain % 7 * 8)).floor_mod(800.0) - 20.0
    <rect
      class="salt"
      width="7"
      height="7"
      transform="translate({grain * 27} {fallen.to_fixed(1)}) rotate({fallen.to_fixed(0)})"
    />
  }
}
