import icons { Icon }
import widgets/toasts
import ../state/session

fn reshuffle() {
  if not session.reshuffle() {
    toasts.show("No other split was found that leaves every piece enough points.", kind: :error)
  }
}

pub view SplitPanel() {
  <section class="panel split-panel">
    <div class="bar">
      <h2>"Split no. {session.shuffle}"</h2>
      <button class="small" on.click={reshuffle()}><Icon name={icons.shuffle}/>"Reshuffle"</button>
    </div>
    <p class="muted">
      "Every row is in one of five folds, and each fold is withheld in turn. The split holds still "
      "while you drag. Distrust a verdict that changes when you reshuffle."
    </p>
  </section>
}
