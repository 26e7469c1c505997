import icons { Icon }
import extra/code_view
import widgets/tabs
import widgets/toasts
import ../state/session
import ../text/formula { Formula, Language }

action copy_text(text: Text) {
  skip if running

  if await Clipboard.write(text) {
    toasts.show("The formula is copied.", kind: :success)
  } else {
    toasts.show("This browser wouldn't copy it.", kind: :error)
  }
}

pub view FormulaPanel() {
  var language = Language.math
  live written = Formula(session.study.curve, session.study.rows, session.allowance, @language)

  <section class="panel formula">
    <h2>"The formula"</h2>
    <tabs.Tabs
      id="languages"
      aria-label="Language"
      items={Language.all}
      selected={@language}
      on.select={@language = value}
    >
      view label(choice) { {choice.label} }
    </tabs.Tabs>
    <tabs.Panel id="languages">
      if @language == :math {
        <Cases written={@written}/>
      } else {
        <code_view.Code
          text={@written.write()}
          language={@language.name}
          line_numbers={false}
          wrap={true}
        />
      }
    </tabs.Panel>
    if not @written.is_close {
      <p class="warning">
        "This formula is inexact. Its terms cancel too finely for any number of digits, so it "
        "can miss the line at a far-off row. The download has every row's fitted value."
      </p>
    }
    <div class="bar">
      <p class="muted">
        "It gives {session.dataset.y_name}, where {@language.variable} stands for {session.dataset.x_name}."
      </p>
      if @language == :math {
        <button class="small" on.click={copy_text(@written.write())}>
          <Icon name={icons.clipboard_copy}/>"Copy"
        </button>
      }
    </div>
  </section>
}

view Cases(written: Formula) {
  <div class="piecewise">
    <span>"y ="</span>
    <svg viewBox="0 0 12 100" preserveAspectRatio="none" aria-hidden="true">
      <path d="M11 1Q6 1 6 10V41Q6 50 1 50Q6 50 6 59V90Q6 99 11 99"/>
    </svg>
    <ul>
      for i, case in written.cases() key i {
        <li><span>"{case.expression} "</span><span class="muted">"for {case.condition}"</span></li>
      }
    </ul>
  </div>
}
