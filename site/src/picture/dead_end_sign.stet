// The sign that's put up on the cliff, where the track can't go on.
import ../slope { Slope }
import ./geometry { center }

pub view DeadEndSign(slope: Slope) {
  <g class="dead-end" transform={center(slope.end()).translation()}>
    <path d="M0 -19 V-36"/>
    <rect x="-47" y="-59" width="94" height="25" rx="4"/>
    <text y="-41">"DEAD END"</text>
  </g>
}
