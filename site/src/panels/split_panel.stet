import icons { Icon }
import widgets/toasts
import ../rules/score { fold_error }
import ../rules/split { Fold, fold_count }
import ../state/session
import ../state/spotlight

fn reshuffle() {
  if not session.reshuffle() {
    toasts.show("No other split was found that leaves every piece enough points.", kind: :error)
  }
}

fn describe(fold: Fold) -> Text {
  rows = session.study.rows
  withheld = rows.count(row => row.fold == fold)
  error = session.error_text(fold_error(rows, session.study.round, fold))
  "The purple line is fitted to {rows.size - withheld} rows. It misses the "
    + "{withheld.with_noun("purple one", "purple ones")} by {error}."
}

pub view SplitPanel() {
  <section class="panel split-panel">
    <div class="bar">
      <h2>"Split no. {session.shuffle}"</h2>
      <button class="small" on.click={reshuffle()}><Icon name={icons.shuffle}/>"Reshuffle"</button>
    </div>
    <p class="muted">
      "Every row is in one of five folds, and each fold is withheld in turn. The split holds still "
      "while you drag. Distrust a verdict that changes when you reshuffle."
    </p>
    <div class="folds">
      for fold in 0..fold_count {
        <button
          class="small"
          aria-pressed={spotlight.fold == fold}
          disabled={not spotlight.has_rows(fold)}
          on.click={spotlight.toggle(fold)}
        >
          "Fold {fold + 1}"
        </button>
      }
    </div>
    <p class="fold-note" role="status">
      if spotlight.fold is some(fold) {
        {describe(fold)}
      } else {
        "Pick a fold to see it withheld."
      }
    </p>
  </section>
}
