// The gold mark on a dare's goal: a line to get above, a ring to hit, or a strip to land on.
import ../rules/camera { Camera }
import ../rules/dares { Goal }
import ../rules/flight { Point }

pub view Marker(goal: Goal, camera: Camera) {
  match goal {
    :clear(target) => {
      spot = camera.place(Point { x: target.east, y: F64(target.height) })
      <Mark spot={spot}>
        // The line runs past both edges of the picture, wherever its target is.
        line = "M{-2000.0 - spot.x} 0h5000"
        <path class="edge" d={line}/>
        <path class="gold" d={line} stroke-dasharray="14 14"/>
        <Flag x={target.ring_radius * camera.scale() + 62.0} y={0.0}/>
      </Mark>
    }
    :ring(target) => <Mark spot={camera.place(target.ring())}>
      radius = target.ring_radius * camera.scale()
      <circle r={radius} class="glow"/>
      <Flag x={radius + 4.0} y={radius}/>
    </Mark>
    :land(west_end, east_end) => {
      // A landing is rounded toward the millstone, so the strip runs a foot past its far end.
      (from, to) = if east_end < 0 { (west_end - 1, east_end) } else { (west_end, east_end + 1) }
      width = F64(to - from) * camera.scale()
      <Mark spot={camera.place(Point { x: F64(from + to) / 2.0, y: 0.0 })}>
        <Flag x={0.0} y={0.0} height={140}/>
        <rect class="cloth" x={-width / 2.0} y="-4" width={width} height="14"/>
      </Mark>
    }
  }
}

view Mark(spot: Point, children: view()) {
  <g class="goal-mark" transform="translate({spot.x.to_fixed(1)} {spot.y.to_fixed(1)})">
    children()
  </g>
}

// It stays the same size, however far off the camera is.
view Flag(x: F64, y: F64, height: Int = 64) {
  <g transform="translate({x.to_fixed(1)} {(y - F64(height)).to_fixed(1)})">
    <path class="pole" d="M0 0V{height}"/>
    <path class="cloth" d="M0 0H66L56 14 66 28H0Z"/>
    <text x="7" y="20">"Goal"</text>
  </g>
}
