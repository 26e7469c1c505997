import ../rules/curve { Point }
import ../rules/model { Knot, KnotId }
import ../rules/rounding { is_lower }
import ../state/knots
import ../state/luck
import ../state/session
import ../state/survey { Survey }
import ../text/numbers { exact }
import ./axes { Grid, KnotGuides }
import ./plane { Plane }
import ./scale { Scale, covering }

const height = 104.0

pub view SurveyPlot(x: Scale, width: F64) {
  live name = if session.selected_knot is some(knot) { knot.letter() } else { "a new knot" }

  <figure>
    <figcaption class="bar survey-caption">
      <span><b>"Where {@name} would help. "</b>"Lower withheld error is better."</span>
      <div class="row"><ProbePicker/><LowestButton/></div>
    </figcaption>
    <svg
      id="survey"
      viewBox="0 0 {width} {height}"
      role="img"
      aria-label="The withheld error with {@name} at each place"
    >
      if survey.found is some(found) and found.lowest() is some(lowest) {
        <Valleys found={found} lowest={lowest} x={x}/>
      } else {
        <text class="plot-note" x={width / 2.0} y={height / 2.0}>
          if survey.is_working {
            "Trying each place…"
          } else {
            "No place was found with room for it."
          }
        </text>
      }
    </svg>
  </figure>
}

fn luck_level_of(id: KnotId) -> F64? {
  score = try session.study.scores.first_where(it => it.knot.id == id)
  luck.finding(score)?.level
}

view Valleys(found: Survey, lowest: Point, x: Scale) {
  level = found.error_without
  luck_level = luck_level_of(found.probe.id)
  to_beat = luck_level else level
  bottom = min(min(lowest.y, level), to_beat)

  // Near an end the error can soar, so the plot stops a little above the levels to beat.
  top = max(max(level, lowest.y), to_beat)
    + max(max((level - bottom) * 0.2, level * 0.03), session.rounding * 100.0)
  plane = Plane { x, y: covering([bottom, top], 0.05, height - 4.0, 6.0) }
  level_y = plane.y.pixel(level)

  <Grid plane={plane} gap={16.0}/>
  <KnotGuides plane={plane} scores={luck.scores}/>
  for i, run in found.runs key i {
    <polygon class="valley" points={plane.area(run, level)}/>
    <path class="profile" d={plane.line(run)}/>
  }
  <line class="ghost-line" x1={x.start} x2={x.end} y1={level_y} y2={level_y}/>
  <text class="level" x={x.end} y={level_y - 5.0}>"{session.error_text(level)} without it"</text>
  if luck_level is some(error) {
    y = plane.y.pixel(error)
    <line class="luck-line" x1={x.start} x2={x.end} y1={y} y2={y}/>
    <text class="luck-level" x={x.start + 4.0} y={y - 5.0}>
      "Under {session.error_text(error)} beats luck"
    </text>
  }
  if session.selected_knot is some(knot) {
    <circle
      class="here"
      r="5"
      cx={x.pixel(knot.x)}
      cy={plane.y.pixel(min(session.shown_round.error(), top))}
    />
  }
}

view ProbePicker() {
  <div class="segmented" role="group" aria-label="Knot to try">
    for knot in session.study.model.knots.sorted_by(it => it.id) {
      <button
        class="small"
        aria-label="Try {knot.letter()}"
        aria-pressed={session.selected == knot.id}
        on.click={session.select(knot.id)}
      >
        {knot.letter()}
      </button>
    }
    <button
      class="small"
      aria-pressed={session.selected_knot is none}
      on.click={session.select(none)}
    >
      "New"
    </button>
  </div>
}

// The knot at the survey's lowest place, unless it's already doing at least as well.
fn proposal() -> Knot? {
  found = try survey.found
  lowest = try found.lowest()
  is_better = is_lower(lowest.y, session.shown_round.error(), session.rounding)
  if is_better or session.selected_knot is none { found.probe.at(lowest.x) } else { none }
}

view LowestButton() {
  live proposed = proposal()

  <button
    class="small lowest"
    disabled={@proposed is none}
    on.click={if @proposed is some(knot) { knots.place(knot) }}
  >
    match @proposed {
      some(knot) if session.selected_knot is none => "Add one at {exact(knot.x)}"
      some(knot) => "Move {knot.letter()} to {exact(knot.x)}"
      none if survey.is_working => "Looking…"
      none => "No better place found"
    }
  </button>
}
