// The big screen.
import ../broadcast
import ../chart/picture { picture_height, picture_width }
import ../rules/roster { name, profile }
import ../spotlight
import ./boards { SeasonBoard, StandingsBoard, TeamsBoard }
import ./butterfly { WingShapes }
import ./finale { Crowns, Finale }
import ./flier { Flier, Handle, Marker }
import ./presses { Pressable, ZoomFrame }
import ./queue { Queue }
import ./scenery { Backdrop }
import ./wing_key { WingKey }

// In pixels. This has to match the 48rem at which the style sheets change to a phone's layout.
const phone_breakpoint = 768

// On a phone the butterflies are smaller than a fingertip, so there the picture can be zoomed.
pub view Stage() {
  var window_width = Window.size().0

  task measure {
    loop {
      await Window.wait_for(["resize"])
      @window_width = Window.size().0
    }
  }

  if @window_width < phone_breakpoint {
    <ZoomFrame label="The big screen"><Picture/></ZoomFrame>
  } else {
    <Picture/>
  }
}

view Picture() {
  // Small butterflies go on top, where they can be seen. The pile goes by the waits at the last
  // tenth minute, and keeps that order until the next. Sorting it moves elements, but that can't
  // lose a click, since Pressable sees each press through.
  live sorted_at = broadcast.minute / 10 * 10
  live pile = spotlight.drawn_players.sorted_by(
    player => -broadcast.morning.frames[@sorted_at].tallies[player].waited
  )

  <svg
    class="stage"
    viewBox="0 0 {picture_width} {picture_height}"
    role="img"
    aria-label="{broadcast.formation.title}: {who_is_drawn()}, whose figures are in the box score"
    on.pointerleave={spotlight.look_away()}
  >
    <WingShapes/>
    <Pressable>
      <Backdrop/>
      <g class="scene" key={broadcast.formation}>
        match broadcast.formation {
          :queue => <Queue/>
          :standings => <StandingsBoard/>
          :teams => <TeamsBoard/>
          :lap => <Finale/>
          :season => <SeasonBoard/>
        }
      </g>
      <WingKey/>
      for player in @pile { <Flier player={player}/> }
      if broadcast.formation == :lap { <Crowns/> }
      for player in spotlight.drawn_players { <Handle player={player}/> }
      for player in spotlight.marked_players { <Marker player={player}/> }
    </Pressable>
  </svg>
}

fn who_is_drawn() -> Text {
  if spotlight.shown_team is some(team) and broadcast.formation == :queue {
    guests = spotlight.drawn_players.filter(player => profile(player).team != team)
    (["the {team.title}"] + guests.map(guest => Text(name(guest)))).join(" and ")
  } else {
    "forty butterflies"
  }
}
