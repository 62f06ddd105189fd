// The big screen.
import ../broadcast
import ../rules/roster { everyone }
import ../spotlight
import ./boards { StandingsBoard, TeamsBoard }
import ./butterfly { WingShapes }
import ./finale { Finale }
import ./flier { Flier, Handle, Marker }
import ./queue { Queue }
import ./scenery { Backdrop }
import ./wing_key { WingKey }

pub view Stage() {
  // Small butterflies go on top, where they can be seen. Moving an element can lose a click on it,
  // so the pile is only sorted every ten minutes.
  live sorted_at = broadcast.minute / 10 * 10
  live pile =
    everyone().sorted_by(player => -broadcast.morning.frames[@sorted_at].tallies[player].waited)

  <svg
    class="stage"
    viewBox="0 0 1280 760"
    role="group"
    aria-label="The forty butterflies"
    on.pointerleave={spotlight.look_away()}
  >
    <WingShapes/>
    <Backdrop/>
    <g class="scene" key={broadcast.formation}>
      match broadcast.formation {
        :queue => <Queue/>
        :standings => <StandingsBoard/>
        :teams => <TeamsBoard/>
        :lap => <Finale/>
      }
    </g>
    <WingKey/>
    for player in @pile { <Flier player={player}/> }
    for player in everyone() { <Handle player={player}/> }
    for player in spotlight.marked_players { <Marker player={player}/> }
  </svg>
}
