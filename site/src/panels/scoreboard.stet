import ../state/luck
import ../state/session
import ./knot_card { KnotCard }

pub view Scoreboard() {
  live scores = luck.scores.sorted_by(score => score.knot.id)

  <section class="panel scoreboard">
    <h2>"Is each bend earned?"</h2>
    <dl class="totals">
      <div>
        <dt>"Withheld error"</dt>
        <dd class="total">{session.error_text(session.shown_round.error())}</dd>
        <dd>"on rows left out of the fit"</dd>
      </div>
      <div>
        <dt>"Fitting error"</dt>
        <dd class="total">{session.error_text(session.fitting_error)}</dd>
        <dd>"which any knot lowers"</dd>
      </div>
    </dl>
    <ul class="knot-cards" tabindex="-1" aria-label="Knots">
      for score in @scores key score.knot.id { <KnotCard score={score}/> }
      if @scores.is_empty() {
        <li class="empty">
          "There are no knots yet. Click the chart where you think the trend turns."
        </li>
      }
    </ul>
  </section>
}
