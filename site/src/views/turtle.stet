// The turtle, who cranes her neck at the right of the riverbank.
import ./presses { Pointable }

const shell = "M 862 652 C 880 470 1040 336 1240 336 C 1440 336 1590 470 1610 652"
  + " C 1400 700 1060 700 862 652 Z"

const head = "M 792 228 C 800 186 846 138 916 132 C 990 126 1046 168 1052 240"
  + " C 1054 290 1000 316 936 306 C 880 298 826 282 806 258 C 794 250 789 240 792 228 Z"

pub view Turtle(is_blinking: Bool) {
  <Pointable subject={:turtle} class="turtle">
    <path
      class="skin"
      d="M 905 280 C 945 360 900 440 880 520 C 868 580 880 640 930 660 L 1080 600 C 1040 480 1066 340 1052 236 Z"
    />
    <path
      class="throat"
      d="M 905 280 C 945 360 900 440 880 520 C 868 580 880 640 930 660 C 900 540 985 400 950 290 Z"
    />
    <path
      class="crease"
      d="M 922 345 q 62 24 128 -8 M 916 388 q 64 26 134 -6 M 906 432 q 60 26 120 2 M 893 476 q 40 20 80 12"
    />
    <Shell/>
    <Head is_blinking={is_blinking}/>
  </Pointable>
}

view Shell() {
  <path class="skin" d="M 950 660 C 930 690 890 700 884 720 C 920 734 1000 730 1040 670 Z"/>
  <path class="skin" d="M 1440 670 C 1470 730 1550 734 1586 720 C 1580 700 1550 690 1530 660 Z"/>
  <path class="claws" d="M 890 716 l -14 6 M 904 722 l -13 8 M 921 725 l -11 8"/>
  <path class="shell" d={shell}/>
  <path
    class="scutes"
    d="M 876 596 C 1060 644 1400 644 1596 596 M 990 420 L 1080 490 L 1170 462 L 1240 506 L 1310 462 L 1400 490 L 1484 420 M 1080 490 L 1050 624 M 1240 506 V 632 M 1400 490 L 1426 622 M 1170 462 L 1150 346 M 1310 462 L 1330 346 M 950 612 l -10 56 M 1040 624 l -6 56 M 1140 630 l -3 56 M 1240 632 v 56 M 1340 630 l 3 55 M 1440 621 l 6 57 M 1526 610 l 10 56"
  />
  <path class="shine" d="M 950 490 C 1000 420 1080 372 1170 360"/>
}

pub view Head(is_blinking: Bool) {
  <path class="skin head" d={head}/>
  <g class="spots">
    <ellipse cx="985" cy="196" rx="27" ry="16" transform="rotate(32 985 196)"/>
    <ellipse cx="936" cy="149" rx="21" ry="8" transform="rotate(6 936 149)"/>
    <ellipse cx="1008" cy="258" rx="16" ry="12"/>
    <ellipse cx="900" cy="282" rx="22" ry="7" transform="rotate(12 900 282)"/>
    <circle cx="962" cy="236" r="7"/>
  </g>
  <path class="mouth" d="M 800 250 C 840 262 900 268 936 260 q 12 -3 18 -10 M 803 224 l 4 -3"/>
  <circle class="socket" cx="903" cy="196" r="35"/>
  <circle class="iris" cx="903" cy="196" r="27"/>
  <circle class="pupil" cx="898" cy="198" r="15"/>
  <circle fill="#fff" cx="892" cy="193" r="5"/>
  <path class="lid" d="M 876 187 A 28.5 28.5 0 0 1 930 187 Q 903 178 876 187 Z"/>
  <g class="shutter" class.shut={is_blinking}>
    <circle class="lid" cx="903" cy="196" r="29"/>
    <path class="mouth" d="M 876 202 Q 903 222 930 202"/>
  </g>
  <path
    class="tear"
    d="M 877 200 C 872 212 865 218 865 226 a 10 10 0 0 0 20 0 C 885 218 879 212 877 200 Z"
  />
}
