// One butterfly on the big screen. It's the same element in every formation.
import ../broadcast
import ../chart/flight { hovering_pose, still_pose }
import ../chart/picture { picture_width }
import ../chart/wings { wings_at }
import ../rules/league { total_of }
import ../rules/roster { Player, color, name }
import ../spotlight
import ./butterfly { Butterfly }
import ./presses { Pointable }

pub view Flier(player: Player) {
  live wings = wings_at(broadcast.morning, broadcast.now, player)
  live pose = if broadcast.is_moving {
    hovering_pose(player, @wings, broadcast.animation_seconds)
  } else {
    still_pose(@wings)
  }

  <Pointable
    subject={:butterfly(player)}
    id="player-{player}"
    class="flier"
    class.dimmed={
      not spotlight.marked_players.is_empty() and not spotlight.marked_players.has(player)
    }
    transform="translate({broadcast.positions[player].svg()})"
  >
    <g class="pose" transform={@pose.svg()}>
      <Butterfly wings={@wings} color={color(player)}/>
    </g>
    if broadcast.formation.is_board() {
      <text class="name" x="-20" y="66" fill={color(player)}>{name(player)}</text>
    }
    if broadcast.formation == :season {
      <text class="points" x="14" y="43">{total_of(broadcast.season, player)}</text>
    }
  </Pointable>
}

// An unseen disc over a butterfly's body. It's drawn above all of the wings, so that one who's
// behind a neighbor can still be pointed at.
pub view Handle(player: Player) {
  <Pointable
    subject={:butterfly(player)}
    id="handle-{player}"
    transform="translate({broadcast.positions[player].svg()})"
  >
    <circle r="15" fill="transparent"/>
  </Pointable>
}

// Any nearer to an edge than this, and a name tag would be cut off.
const tag_margin = 70.0

// A ring and a name tag, which go wherever the player does.
pub view Marker(player: Player) {
  live spot = broadcast.positions[player]
  live tag_x = @spot.x.clamp(tag_margin, F64(picture_width) - tag_margin) - @spot.x
  live tag_y = if @spot.y < tag_margin { 50.0 } else { -50.0 }

  <g class="marker" transform="translate({@spot.svg()})">
    <circle r="33"/>
    <g transform="translate({@tag_x} {@tag_y})">
      <path fill={color(player)} d="M -60 -14 H 66 L 60 14 H -66 Z"/>
      <text y="7">{name(player)}</text>
    </g>
  </g>
}
