// The chart's key, which is a butterfly on the same scale as the rest.
import ../chart/wings { Wings }
import ./butterfly { Butterfly, outline_minutes }

const specimen = Wings { waited: 60.0, drank: 15.0 }

pub view WingKey() {
  <g class="wing-key" transform="translate(1114 42)">
    <rect x="-182" y="-36" width="340" height="92" rx="10"/>
    <Butterfly wings={specimen} color="#cbd9df"/>
    <g text-anchor="end" transform="translate(-50 -10)">
      <text class="side">"Left wing"</text>
      <text y="22">"waited {specimen.waited.to_fixed(0)} min"</text>
    </g>
    <g transform="translate(30 -10)">
      <text class="side">"Right wing"</text>
      <text y="22">"drank {specimen.drank.to_fixed(0)} min"</text>
    </g>
    <text class="footnote" x="-12" y="46">
      "Area is time. A faint outline is {outline_minutes} min."
    </text>
  </g>
}

// The key shrinks with the picture, so a small picture has its meaning spelled out below it.
pub view KeyInWords() {
  <p class="key-in-words">
    <span><b>"Left wing"</b>" is time waited"</span>
    <span><b>"Right wing"</b>" is time drinking"</span>
  </p>
}
