import ../rules/score { Score }
import ./plane { Plane }

// The level lines, with their labels on the left.
pub view Grid(plane: Plane, gap: F64) {
  <g class="axis y-axis">
    for i, tick in plane.y.ticks(gap) key i {
      <line x1={plane.x.start} x2={plane.x.end} y1={tick.pixel} y2={tick.pixel}/>
      // A label that's too long for the margin runs into the plot, so that it isn't cut off.
      if tick.label.char_count() <= 6 {
        <text x={plane.x.start - 7.0} y={tick.pixel} dy="4" text-anchor="end">{tick.label}</text>
      } else {
        <text x="0" y={tick.pixel} dy="4">{tick.label}</text>
      }
    }
  </g>
}

pub view XAxis(plane: Plane) {
  longest = plane.x.ticks(50.0).map(tick => tick.label.char_count()).max() else 0
  bottom = plane.y.start

  <g class="axis x-axis">
    <line x1={plane.x.start} x2={plane.x.end} y1={bottom} y2={bottom}/>
    for i, tick in plane.x.ticks(max(50.0, F64(longest) * 9.0)) key i {
      <line x1={tick.pixel} x2={tick.pixel} y1={bottom} y2={bottom + 4.0}/>
      <text x={tick.pixel} y={bottom + 18.0} text-anchor="middle">{tick.label}</text>
    }
  </g>
}

// These carry the knots down through the smaller plots.
pub view KnotGuides(plane: Plane, scores: [Score]) {
  for score in scores key score.knot.id {
    x = plane.x.pixel(score.knot.x)
    <line class="guide {score.verdict.name}" x1={x} x2={x} y1={plane.y.end} y2={plane.y.start}/>
  }
}
