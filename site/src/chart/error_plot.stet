import ../rules/curve { Point }
import ../state/luck
import ../state/session
import ../state/spotlight
import ../text/display { shown_error }
import ./axes { Grid, KnotGuides }
import ./plane { Plane }
import ./scale { Scale, covering }

const height = 110.0

table Errors | label: Str {
  fitting    | "Fitting"
  withheld   | "Withheld"
}

pub view ErrorPlot(x: Scale, width: F64) {
  var kind = Errors.fitting
  live errors = if @kind == :fitting { session.residuals } else { session.shown_round.errors }

  // Rounding would fill the plot if it were all that's left, so it's drawn as zero.
  live points = List.filled_by(@errors.size, i => Point {
    x: session.study.rows[i].point.x,
    y: shown_error(@errors[i], session.rounding),
  })

  live reach = @points.map(point => point.y.abs()).max() else 0.0
  live plane = Plane { x, y: covering([-@reach, @reach], 0.04, height - 6.0, 6.0) }

  <figure>
    <figcaption class="bar">
      <span><b>"Leftover errors. "</b>"A long run on one side hints at a missing bend."</span>
      <div class="segmented" role="group" aria-label="Errors to plot">
        for choice in Errors.all {
          <button class="small" aria-pressed={@kind == choice} on.click={@kind = choice}>
            {choice.label}
          </button>
        }
      </div>
    </figcaption>
    <svg
      id="errors"
      viewBox="0 0 {width} {height}"
      role="img"
      aria-label="Each row's leftover error"
    >
      <Grid plane={@plane} gap={16.0}/>
      <KnotGuides plane={@plane} scores={luck.scores}/>
      <path class="stems above" d={@plane.stems(@points.filter(point => point.y > 0.0))}/>
      <path class="stems below" d={@plane.stems(@points.filter(point => point.y < 0.0))}/>
      <path class="dots" d={@plane.dots(@points)}/>
      <path class="withheld-dots" d={@plane.dots(spotlight.in_fold(@points))}/>
    </svg>
  </figure>
}
