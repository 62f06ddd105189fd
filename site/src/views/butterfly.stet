// The drawing of a butterfly, which is the chart's one kind of mark.
import ../chart/wings { Wings, wing_scale }

// A right wing, with its root at the origin. The left wing is its mirror image.
pub const outline = "M 0 -4 C 12 -42 52 -76 92 -76 C 108 -74 98 -42 88 -22 C 83 -9 72 -3 58 0"
  + " C 80 8 82 30 70 42 C 68 54 58 60 48 60 C 24 68 6 34 0 6 Z"

const panels = "M 5 -7 C 18 -40 48 -64 76 -68 C 84 -54 80 -30 70 -13 C 52 -3 26 -3 5 -3 Z"
  + " M 5 2 C 30 1 56 2 66 18 C 70 34 56 52 40 52 C 22 50 10 26 5 6 Z"

const veins =
  "M 4 -4 Q 40 -36 80 -54 M 4 -4 Q 44 -22 79 -32 M 4 3 Q 36 12 67 30 M 4 3 Q 26 24 44 52"

// A small wing has a faint outline of this size, so that one with no area still has a place.
pub const outline_minutes = 10

// These are drawn once, and every butterfly on the page refers to them.
pub view WingShapes() {
  <defs>
    <path id="wing-outline" d={outline}/>
    <g id="waiting-wing">
      <path d={outline} stroke="#081b27" stroke-width="16" opacity="0.8"/>
      <path d={outline} fill="#0a1620" stroke="currentColor" stroke-width="3"/>
      <path d={panels} fill="currentColor"/>
      <path d={veins} fill="none" stroke="#0a1620" stroke-width="2.5"/>
      <path
        d="M 90 -66 h 0 M 90 -53 h 0 M 86 -40 h 0 M 81 -27 h 0 M 72 28 h 0 M 62 47 h 0"
        stroke="#fff"
        stroke-width="5.5"
        stroke-linecap="round"
      />
    </g>
    <g id="drinking-wing">
      <path d={outline} stroke="#081b27" stroke-width="16" opacity="0.8"/>
      <path d={outline} fill="#fff" stroke="#fff" stroke-width="3"/>
      <path d={panels} fill="currentColor"/>
      <path
        d="M 54 -48 l 13 15 l -13 15 l -13 -15 Z M 40 15 l 10 11 l -10 11 l -10 -11 Z"
        fill="#fff"
      />
    </g>
    <g id="butterfly-body" fill="#f6eedb" stroke="#0a1620" stroke-width="0.8">
      <path d="M 0 -8 Q -1 -14 -5 -17 M 0 -8 Q 1 -14 5 -17" fill="none" stroke="#f6eedb"/>
      <ellipse cy="3" rx="2.2" ry="9.5" fill="currentColor"/>
      <circle cy="-7.5" r="2.8"/>
    </g>
  </defs>
}

// It's seen from above with its head up, so its left wing is on the viewer's left.
pub view Butterfly(wings: Wings, color: Literal) {
  <g class="butterfly" style.color={color}>
    <g fill="none" stroke="currentColor" stroke-width="5" opacity="0.55">
      if wings.waited < F64(outline_minutes) {
        <use href="#wing-outline" transform={sized(F64(outline_minutes), -1.0)}/>
      }
      if wings.drank < F64(outline_minutes) {
        <use href="#wing-outline" transform={sized(F64(outline_minutes), 1.0)}/>
      }
    </g>
    <use class="waiting-wing" href="#waiting-wing" transform={sized(wings.waited, -1.0)}/>
    <use class="drinking-wing" href="#drinking-wing" transform={sized(wings.drank, 1.0)}/>
    <use href="#butterfly-body"/>
  </g>
}

// `side` is -1 for the left wing and 1 for the right. Each starts at the edge of the body, which
// would otherwise hide much of a small one.
fn sized(minutes: F64, side: F64) -> Text {
  scale = wing_scale(minutes)
  "translate({side * 2.0} 0) scale({(side * scale).to_fixed(4)} {scale.to_fixed(4)})"
}
