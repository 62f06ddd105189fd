// One butterfly on the big screen. It's the same element in every formation.
import ../broadcast
import ../chart/flight { hovering_pose, still_pose }
import ../chart/wings { wings_at }
import ../rules/roster { Player, color, name }
import ./butterfly { Butterfly }

pub view Flier(player: Player) {
  live wings = wings_at(broadcast.morning, broadcast.now, player)
  live pose = if broadcast.is_moving {
    hovering_pose(player, @wings, broadcast.animation_seconds)
  } else {
    still_pose(@wings)
  }

  <g id="player-{player}" class="flier" transform="translate({broadcast.positions[player].svg()})">
    <g class="pose" transform={@pose.svg()}>
      <Butterfly wings={@wings} color={color(player)}/>
    </g>
    if broadcast.formation != :queue {
      <text x="-20" y="66" fill={color(player)}>{name(player)}</text>
    }
  </g>
}
