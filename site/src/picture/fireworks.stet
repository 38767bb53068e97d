// Fireworks go off toward the middle of the cliff, from wherever the train has stopped.
import ../slope { Slope }
import ./geometry { center }

pub view Fireworks(slope: Slope) {
  end = center(slope.end())
  middle = (end.x + geometry.right_edge) / 3.0

  for i, (x, y) in [(-220.0, 150.0), (200.0, 210.0), (-110.0, 280.0), (240.0, 110.0), (60.0, 330.0)]
      key i {
    <g transform="translate({middle + x} {end.y - y})" stroke="hsl({45 + i * 75} 100% 78%)">
      <g class="firework" style.animation-delay="{i * 280}ms">
        <circle r="50" pathLength="16" stroke-width="22"/>
        <circle r="22" pathLength="8" stroke-width="10" stroke="#fff"/>
      </g>
    </g>
  }
}
