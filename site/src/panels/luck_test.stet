import ../rules/finding { Finding, lucky_count }
import ../rules/hunt { series_count }
import ../rules/score { Score }
import ../state/luck

// The part of a knot's card that tests it against luck.
pub view LuckTest(score: Score) {
  live is_running = luck.running == score.knot.id
  live finding = luck.finding(score)

  <div class="luck" role="group" aria-label="Luck at {score.knot.letter()}">
    <div class="row">
      // One button does both jobs, so that it keeps the focus.
      <button
        class="small"
        disabled={score.is_needless}
        on.click={if @is_running { luck.stop() } else { luck.start(score.knot) }}
      >
        if @is_running { "Stop" } else { "Test against luck" }
      </button>
      if @is_running {
        <progress aria-label="Made-up series tried" max={series_count} value={luck.series_done}/>
        <span class="progress-text">"{luck.series_done} of {series_count}"</span>
      }
    </div>
    <div role="status">
      if @finding is some(found) {
        <Outcome score={score} found={found}/>
      } else if score.is_needless {
        <p>"The rows lie on the line without it, so there's no noise to test."</p>
      } else if score.verdict == :useful {
        <p>"Not yet tested against luck."</p>
      }
    </div>
  </div>
}

view Outcome(score: Score, found: Finding) {
  <p class="count">"Luck did as well in {found.count} of {series_count} made-up series."</p>
  if score.verdict == :unclear {
    if found.count >= lucky_count {
      <p>"That's {lucky_count} or more, so it's too close to call."</p>
    } else {
      <p>"It's still too close to call, since its gain isn't over one standard error."</p>
    }
  }
  <p>"The noise's streak is {found.streak.to_fixed(2)}."</p>
}
