// How a press on the picture becomes a click, which follows someone or lets them go.
//
// A press bubbles from the `Pointable` that it's on, if any, to the `Pressable` round the whole
// picture, which sees it through. A mouse's press counts at the lift, and a finger's at the click.
// In a `ZoomFrame`, two presses that turn out to be a zoom are taken back.
import browser
import extra/zoomable { Zoom, Zoomable }
import ../spotlight { Interest, Subject }

// `subject` is none if the press is on nobody, or once it has counted or been canceled.
data Press { subject: Subject? = none, interest_before: Interest = Interest {} }

var this_press = Press {}
var last_press = Press {}

// A Pointable leaves this for the Pressable, which hears the same event next.
var aimed_at: Subject? = none

// A part of the picture that brings up someone's card. It hears moves and not entries, so that a
// butterfly who flies under a resting pointer can't take the card. The keyboard has the finder.
// It listens for clicks only because the browser steers a finger's near miss to whatever does.
pub view Pointable(subject: Subject, children: view(), ...g) {
  <g
    role="presentation"
    style.cursor="pointer"
    on.pointermove={if not event.touch { spotlight.point_at(subject) }}
    on.pointerdown={if event.button == 0 { @aimed_at = subject }}
    on.click={}
    ...
  >
    children()
  </g>
}

// The part that was pressed may have flown on, been redrawn or been removed by the end of the
// press, but this is always there.
pub view Pressable(children: view()) {
  <g
    role="presentation"
    on.pointerdown={begin_press()}
    on.pointerup={lift(event)}
    on.click={finish_press()}
    // A mouse leaves when it starts to pan, but a finger leaves before every click.
    on.pointerleave={if not event.touch { cancel_press() }}
  >
    children()
  </g>
}

// The frame has its own idea of a double tap, which isn't the browser's, and doesn't report one.
// But nothing else changes the scale at the very moment that a finger or a button lifts.
pub view ZoomFrame(label: Str, children: view()) {
  var zoom = Zoom()
  var scale_before_lift = 1.0

  task note_scale {
    window.on_pointerup(_ => @scale_before_lift = @zoom.scale, capture: true)
  }

  <Zoomable
    label={label}
    most={4.0}
    zoom={edit @zoom}
    // The frame keeps a lift from reaching the picture, so it's passed on from here.
    on.pointerup={
      if @zoom.scale == @scale_before_lift { lift(event) } else { take_back_both_presses() }
    }
  >
    children()
  </Zoomable>
}

fn begin_press() {
  @last_press = @this_press
  @this_press = Press { subject: @aimed_at.take(), interest_before: spotlight.interest }
}

// The browser drops a mouse's click if what was pressed has gone, so that press ends at the lift.
// A finger's waits for the click, which tells a tap from a swipe or a pinch.
fn lift(event: PointerEvent) {
  if not event.touch { finish_press() }
}

// A press counts once, however many events report its end.
fn finish_press() { spotlight.toggle(@this_press.subject.take() else return) }

fn cancel_press() { @this_press.subject = none }

// A tap counts at once, so the first of a double tap has already changed the viewer's interest.
fn take_back_both_presses() {
  cancel_press()
  spotlight.restore(@last_press.interest_before)
}
