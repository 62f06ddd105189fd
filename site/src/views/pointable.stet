import ../spotlight { Subject }

// A part of the picture that brings up someone's card. It hears moves and not entries, so that a
// butterfly who flies under a resting pointer can't take the card. The keyboard has the finder.
// It listens for clicks only because the browser steers a finger's near miss to whatever does.
pub view Pointable(subject: Subject, children: view(), ...g) {
  <g
    role="presentation"
    style.cursor="pointer"
    on.pointermove={if not event.touch { spotlight.point_at(subject) }}
    on.pointerdown={if event.button == 0 { spotlight.aim_press_at(subject) }}
    on.click={}
    ...
  >
    children()
  </g>
}

// This goes round the whole picture, and sees each press through. The part that was pressed can't,
// since it may have flown on, been redrawn or been removed by the end.
pub view Pressable(children: view()) {
  <g
    role="presentation"
    on.pointerdown={spotlight.begin_press()}
    on.pointerup={lift(event)}
    on.click={spotlight.finish_press()}
    // A mouse leaves when it starts to pan, but a finger leaves before every click.
    on.pointerleave={if not event.touch { spotlight.cancel_press() }}
  >
    children()
  </g>
}

// The browser drops a mouse's click if what was pressed has gone, so that press ends at the lift.
// A finger's waits for the click, which tells a tap from a swipe or a pinch.
pub fn lift(event: PointerEvent) {
  if not event.touch { spotlight.finish_press() }
}
