import ../rules/score { fold_error }
import ../rules/split { fold_count }
import ../state/session
import ../state/spotlight

pub view FoldPicker() {
  <div class="row">
    <span class="muted">"Show fold"</span>
    <div class="segmented folds" role="group" aria-label="Fold to show withheld">
      for fold in 0..fold_count {
        <button
          class="small"
          aria-label="Fold {fold + 1}"
          aria-pressed={spotlight.fold == fold}
          disabled={not spotlight.has_rows(fold)}
          on.click={spotlight.toggle(fold)}
        >
          "{fold + 1}"
        </button>
      }
    </div>
  </div>
}

pub view FoldNote() {
  fold = spotlight.fold else return
  rows = session.study.rows
  withheld = rows.count(row => row.fold == fold)
  error = session.error_text(fold_error(rows, session.shown_round, fold))

  <p class="fold-note">
    "The purple line is fitted to {rows.size - withheld} rows. It misses the "
    "{withheld.with_noun("purple one", "purple ones")} by {error}."
  </p>
}
