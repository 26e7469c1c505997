import ../state/session
import ./axes { Grid, XAxis }
import ./plane { Plane }
import ./scale { Scale, covering }

pub view TrendPlot(x: Scale, width: F64) {
  live height = if width < 520.0 { 280.0 } else { 330.0 }
  live points = session.dataset.points
  live plane = Plane { x, y: covering(@points.map(point => point.y), 0.08, @height - 24.0, 6.0) }

  <figure>
    <figcaption>
      <b>{session.dataset.y_name}</b>" against "<b>{session.dataset.x_name}</b>
    </figcaption>
    <svg
      id="trend"
      viewBox="0 0 {width} {@height}"
      role="group"
      aria-label="The data and the trend line"
    >
      <Grid plane={@plane} gap={40.0}/>
      <XAxis plane={@plane}/>
      <path class="dots" d={@plane.dots(@points)}/>
      <path class="trend" d={@plane.trace(session.study.curve)}/>
    </svg>
  </figure>
}
