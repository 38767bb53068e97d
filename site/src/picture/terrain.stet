// The parts of the cliff that the rules care about.
import ../cliff { Ledge, Spot }
import ./geometry { center, column_width, ground }

// A ledge reaches this far past the middle of each end column.
const overhang = 34.0

// A ledge that the track has left behind fades into the cliff.
pub view Shelf(ledge: Ledge, is_missed: Bool = false) {
  left = F64(ledge.from) * column_width - overhang
  width = F64(ledge.to - ledge.from) * column_width + 2.0 * overhang

  <g class="ledge" class.missed={is_missed} transform="translate({left} {ground(ledge.depth)})">
    <path class="shadow" d="M4 6 H{width} l-4 20 L{width * 0.55} 38 L18 24 Z"/>
    <path class="underside" d="M2 4 H{width - 2.0} l-8 12 L{width * 0.45} 25 L12 16 Z"/>
    <path class="shadow" d="M{width * 0.6} 4 H{width - 2.0} l-8 12 L{width * 0.45} 25 Z"/>
    <rect class="top" width={width} height="8" rx="4"/>
  </g>
}

pub view Rock(spot: Spot) {
  // Every other column's rocks are mirrored, so that they don't all look alike.
  facing = if spot.column % 2 == 0 { 1 } else { -1 }

  <g class="rock" transform={center(spot).translation()}>
    <g transform="scale({facing} 0.86)">
      <path class="shadow" d="M-26 8 H26 L17 30 L12 24 L2 46 L-7 27 L-14 34 Z"/>
      <path class="crag" d="M-26 10 L-19 -12 L-12 -6 L-3 -22 L8 -8 L16 -15 L26 9 L10 18 L-11 17 Z"/>
      <path
        class="glint"
        d="M-26 10 L-19 -12 L-17 6 Z M-12 -6 L-3 -22 L-2 0 L-10 13 Z M8 -8 L16 -15 L13 8 Z"
      />
    </g>
  </g>
}
