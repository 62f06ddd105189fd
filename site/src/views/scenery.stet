// The parts of the riverbank that never move.
import ../chart/picture { picture_height, picture_width }
import ../chart/riverbank { reed_count, reed_x }

const waterline = 668

pub view Backdrop() {
  <defs>
    <radialGradient id="sunrise" cx="0.72" cy="0.24" r="0.8">
      <stop offset="0" stop-color="#2b6460"/>
      <stop offset="0.35" stop-color="#123a44"/>
      <stop offset="1" stop-color="#081b27"/>
    </radialGradient>
  </defs>
  <rect width={picture_width} height={picture_height} fill="url(#sunrise)"/>
}

pub view River() {
  <path
    class="far-bank"
    d="M 0 560 q 50 -70 110 -30 q 50 -80 130 -20 q 70 -50 120 10 q 60 -60 130 -10 q 50 -70 120 -30 q 70 -70 140 -10 q 80 -60 160 0 H {picture_width} V {picture_height} H 0 Z"
  />
  <rect class="river" y={waterline} width={picture_width} height={picture_height - waterline}/>
  <path class="ripples" d="M 60 700 h 120 M 400 736 h 120 M 330 690 h 70 M 470 716 h 60"/>
}

pub view Log() {
  <rect class="log" x="846" y="694" width="800" height="80" rx="40"/>
}

pub view Reeds() {
  for reed in 0..reed_count {
    top = 452 + reed * 5 % 3 * 9 - reed * 5
    <path class="reed" d="M {reed_x(reed)} 722 V {top - 16} M {reed_x(reed)} 722 q 2 -60 18 -96"/>
    <path class="bulrush" d="M {reed_x(reed)} {top} v 22"/>
  }
}
