// The parts of the farm that never move, seen from above.
import ../rules/cow { herd_size }
import ../simulation/floor { Spot, cubicle_width }

pub view Scenery() {
  <Yard/>
  <rect class="wall" x="12" y="12" width="1030" height="438" rx="6"/>
  <rect class="wall tiles" x="1042" y="12" width="146" height="372" rx="6"/>
  <path class="slats" d="M 18 112 H 820 M 18 266 H 820 M 18 422 H 820"/>
  <rect class="hay" x="18" y="18" width="800" height="32" rx="4"/>
  <path class="straws" d="M 24 27 H 814 M 31 39 H 814"/>
  <path class="rail" d="M 18 52 H 818"/>
  for cow in 0..herd_size {
    point = Spot.cubicle(cow).point()
    <rect
      class="cubicle"
      x={point.x - cubicle_width / 2.0}
      y={point.y - 26.0}
      width={cubicle_width}
      height="52"
    />
  }
  <rect class="pen" x="880" y="160" width="158" height="236"/>
  <path class="rail" d="M 880 88 V 264 M 880 298 V 396 H 936 M 984 396 V 446"/>
  <path class="rail" d="M 880 160 H 893 M 937 160 H 973 M 1017 160 H 1038 M 984 396 H 1038"/>
  <text class="sign" x="960" y="287">"LINE"</text>
}

view Yard() {
  <rect class="grass" width="1200" height="530"/>
  <path class="footpath" d="M 842 450 V 472 H 1110"/>
  <path class="tulips red" d="M 20 467 H 810"/>
  <path class="tulips yellow" d="M 25 479 H 810"/>
  <path class="tulips pink" d="M 20 491 H 810"/>
  <rect class="ditch" y="506" width="1200" height="24"/>
  <path class="ripples" d="M 10 515 H 1200 M 60 523 H 1200"/>
  <g class="farmhouse">
    <path
      class="bricks"
      d="M 1108 496 V 440 h 9 v -13 h 9 v -13 h 9 v -13 h 22 v 13 h 9 v 13 h 9 v 13 h 9 V 496 Z"
    />
    <path class="windows" d="M 1139 424 h 14 v 17 h -14 Z M 1152 460 h 22 v 20 h -22 Z"/>
    <path class="door" d="M 1119 496 v -36 h 20 v 36 Z"/>
  </g>
}
