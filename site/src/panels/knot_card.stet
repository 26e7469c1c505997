import icons { Icon }
import ../rules/model { Joint, Knot }
import ../rules/score { Score }
import ../state/knots
import ../state/session
import ../text/display { shown_comparison }
import ../text/numbers { figure, percent_apart }
import ../text/slopes
import ./luck_test { LuckTest }

fn reason(score: Score) -> Text {
  change = percent_apart(score.error_with, score.error_without)
  match score.verdict {
    :useful => "It lowers the withheld error by {change}."
    :unclear => "It lowers the withheld error by {change}, which could be luck."
    :useless if score.raises_error => "It raises the withheld error by {change}."
    :useless => "It doesn't change the withheld error."
  }
}

pub view KnotCard(score: Score) {
  live knot = score.knot
  live letter = @knot.letter()

  <li
    class="knot-card {score.verdict.name}"
    class.selected={session.selected == @knot.id}
    on.pointerdown={session.select(@knot.id)}
  >
    <header>
      <h3>"Knot {@letter}"</h3>
      <span class="verdict">{score.verdict.label}</span>
      <button
        class="ghost icon small"
        aria-label="Remove {@letter}"
        on.click={knots.remove(@knot.id)}
      >
        <Icon name={icons.x}/>
      </button>
    </header>
    <p class="reason">{reason(score)}</p>
    <Comparison score={score}/>
    <p class="slopes">{slopes.describe(session.study, score, session.rounding)}</p>
    <footer>
      <label>
        "at"
        <input
          aria-label="Position of {@letter}"
          value={@knot.x}
          on.change={
            knots.place(Knot { ..@knot, x: value })
            session.repeat_refusal()
          }
        />
      </label>
      <div class="segmented" role="group" aria-label="Joint at {@letter}">
        for joint in Joint.all {
          <button
            class="small"
            aria-pressed={session.study.model.joint_at(@knot) == joint}
            on.click={
              knots.set_joint(@knot, joint)
              session.repeat_refusal()
            }
          >
            {joint.label}
          </button>
        }
      </div>
    </footer>
    <LuckTest score={score}/>
  </li>
}

view Comparison(score: Score) {
  (with_it, without_it) = shown_comparison(score, session.shown_round, session.rounding)
  longest = max(with_it, without_it)

  <dl class="comparison">
    <ErrorBar label="Without it" error={without_it} longest={longest}/>
    <ErrorBar label="With it" error={with_it} longest={longest}/>
    <div>
      <dt>"Folds helped"</dt>
      <dd class="pips">
        for fold, helps in score.helps_fold key fold { <i class.helped={helps}></i> }
      </dd>
      <dd>"{score.helps_fold.count(helps => helps)} of {score.helps_fold.size}"</dd>
    </div>
  </dl>
}

view ErrorBar(label: Str, error: F64, longest: F64) {
  percent = if error > 0.0 { error / longest * 100.0 } else { 0.0 }

  <div>
    <dt>{label}</dt>
    <dd><span class="error-bar" style.width="{percent.round_to(1)}%"></span></dd>
    <dd>{figure(error)}</dd>
  </div>
}
