import ../spotlight { Subject }

// A part of the picture that brings up someone's card. It hears moves and not entries, so that a
// butterfly who flies under a resting pointer can't take the card. The keyboard has the finder.
// Hearing the press captures the pointer, so the click arrives even if its target has flown on.
pub view Pointable(subject: Subject, children: view(), ...g) {
  <g
    role="presentation"
    style.cursor="pointer"
    on.pointermove={if not event.touch { spotlight.point_at(subject) }}
    on.pointerdown={}
    on.click={spotlight.toggle(subject)}
    ...
  >
    children()
  </g>
}
