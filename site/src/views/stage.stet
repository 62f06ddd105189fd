// The big screen.
import ../broadcast
import ../chart/riverbank { riverbank_spot }
import ../chart/wings { wings_at }
import ../rules/roster { Player, color, everyone }
import ./butterfly { Butterfly, WingShapes }
import ./queue { Queue }
import ./scenery { Backdrop }

pub view Stage() {
  <svg class="stage" viewBox="0 0 1280 760" role="group" aria-label="The forty butterflies">
    <WingShapes/>
    <Backdrop/>
    <Queue/>
    for player in everyone() { <Flier player={player}/> }
  </svg>
}

view Flier(player: Player) {
  live wings = wings_at(broadcast.morning, broadcast.now, player)
  live spot = riverbank_spot(broadcast.morning, broadcast.now, player)

  <g id="player-{player}" class="flier" transform="translate({@spot.svg()})">
    <g class="pose" transform="rotate({@wings.tilt().to_fixed(1)})">
      <Butterfly wings={@wings} color={color(player)}/>
    </g>
  </g>
}
