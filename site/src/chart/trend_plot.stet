import ../rules/curve { Curve, Point }
import ../rules/fit { fit }
import ../state/spotlight
import ../rules/model { Stretch }
import ../state/knots
import ../state/luck
import ../state/session
import ../text/refusals { explain }
import ./axes { Grid, XAxis }
import ./knot_handle { KnotHandle }
import ./plane { Plane }
import ./scale { Scale, covering }

fn line_without_selected(points: [Point]) -> Curve? {
  knot = try session.selected_knot
  fit(points, session.study.model.without(knot.id)) catch _ { return none }
}

pub view TrendPlot(x: Scale, width: F64) {
  live height = if width < 520.0 { 280.0 } else { 330.0 }
  live points = session.study.rows.map(row => row.point)

  // The axes cover the ignored rows too, so that a tick doesn't move them.
  live ys = session.dataset.points.map(point => point.y)
  live plane = Plane { x, y: covering(@ys, 0.08, @height - 24.0, 6.0) }
  live dots = @plane.dots(@points)
  live ghost = line_without_selected(@points)

  // If a handle changed its place in the document as it passed another, it would lose the pointer.
  live scores = luck.scores.sorted_by(score => score.knot.id)

  // The browser rounds a click down to a whole pixel, so this takes that pixel's middle.
  fn add_knot(click: PointerEvent) { knots.add_at(x.value(x.start + click.x + 0.5)) }

  <figure>
    <figcaption class="bar">
      <span><b>{session.dataset.y_name}</b>" against "<b>{session.dataset.x_name}</b></span>
      if session.selected_knot is some(knot) {
        <span class="ghost-key">"without {knot.letter()}"</span>
      }
      <span>"Drag a knot to move it, or click the chart to add one."</span>
    </figcaption>
    <svg
      id="trend"
      viewBox="0 0 {width} {@height}"
      role="group"
      aria-label="The data and the trend line"
    >
      <Grid plane={@plane} gap={40.0}/>
      <XAxis plane={@plane}/>
      <rect
        class="blank"
        role="presentation"
        x={x.start}
        width={x.end - x.start}
        height={@plane.y.start}
        on.click={add_knot(event)}
      />
      if session.refusal is some(:too_few_points(stretch, _)) {
        <RefusedPiece stretch={stretch} plane={@plane}/>
      }
      // An inner svg cuts the lines off at the axis.
      <svg height={@plane.y.start}>
        <path class="dots" d={@dots}/>
        <HollowDots plane={@plane}/>
        if @ghost is some(curve) { <path class="ghost-line" d={@plane.trace(curve)}/> }
        <path
          class="trend"
          class.faded={spotlight.fold is not none}
          d={@plane.trace(session.study.curve)}
        />
        if spotlight.fold is some(fold) {
          <path class="fold-line" d={@plane.trace(session.study.round.curves[fold])}/>
          <path class="withheld-dots" d={@plane.dots(spotlight.in_fold(@points))}/>
        }
      </svg>
      for score in @scores key score.knot.id { <KnotHandle score={score} plane={@plane}/> }
    </svg>
    <div role="status">
      if session.refusal is some(refusal) {
        <p class="notice"><b>"Refused. "</b>{explain(refusal)}</p>
      }
    </div>
  </figure>
}

view HollowDots(plane: Plane) {
  for position in session.ignored.keys() {
    point = session.dataset.points.get(position) else continue
    <circle class="hollow-dot" r="4" cx={plane.x.pixel(point.x)} cy={plane.y.pixel(point.y)}/>
  }
}

view RefusedPiece(stretch: Stretch, plane: Plane) {
  (low, high) = (plane.x.low, plane.x.high)
  left = plane.x.pixel((stretch.from else low).clamp(low, high))
  right = plane.x.pixel((stretch.to else high).clamp(low, high))

  <rect class="refused-piece" x={left} width={max(right - left, 2.0)} height={plane.y.start}/>
}
