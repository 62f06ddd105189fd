// One butterfly on the big screen. It's the same element in every formation.
import ../broadcast
import ../chart/flight { hovering_pose, still_pose }
import ../chart/wings { wings_at }
import ../rules/roster { Player, color, name }
import ../spotlight
import ./butterfly { Butterfly }

pub view Flier(player: Player) {
  live wings = wings_at(broadcast.morning, broadcast.now, player)
  live pose = if broadcast.is_moving {
    hovering_pose(player, @wings, broadcast.animation_seconds)
  } else {
    still_pose(@wings)
  }

  // This hears moves and not entries, so that one who flies under the pointer can't take the card.
  <g
    id="player-{player}"
    class="flier"
    class.dimmed={
      not spotlight.marked_players.is_empty() and not spotlight.marked_players.has(player)
    }
    transform="translate({broadcast.positions[player].svg()})"
    on.pointermove={if not event.touch { spotlight.point_at(:butterfly(player)) }}
    on.click={spotlight.toggle(:butterfly(player))}
  >
    <circle r="20" fill="transparent"/>
    <g class="pose" transform={@pose.svg()}>
      <Butterfly wings={@wings} color={color(player)}/>
    </g>
    if broadcast.formation is :standings | :teams {
      <text class="name" x="-20" y="66" fill={color(player)}>{name(player)}</text>
    }
  </g>
}

// A ring and a name tag, which go wherever the player does.
pub view Marker(player: Player) {
  live spot = broadcast.positions[player]
  live tag_x = @spot.x.clamp(70.0, 1210.0) - @spot.x
  live tag_y = if @spot.y < 70.0 { 50.0 } else { -50.0 }

  <g class="marker" transform="translate({@spot.svg()})">
    <circle r="33"/>
    <g transform="translate({@tag_x} {@tag_y})">
      <path fill={color(player)} d="M -60 -14 H 66 L 60 14 H -66 Z"/>
      <text y="7">{name(player)}</text>
    </g>
  </g>
}
