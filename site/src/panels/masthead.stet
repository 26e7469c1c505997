import icons { Icon }
import widgets/menus
import ../state/examples { Example }
import ../state/intake
import ../state/session

pub view Masthead() {
  <header class="masthead">
    <hgroup>
      <h1>"Trend Line With Knots"</h1>
      <p>"Bend a line through your data, and let withheld points say which bends are earned."</p>
    </hgroup>
    <div class="row">
      <button
        class="ghost icon"
        aria-label="Undo"
        data-tip="Undo"
        disabled={not session.can_undo}
        on.click={session.step_back()}
      >
        <Icon name={icons.undo_2}/>
      </button>
      <button
        class="ghost icon"
        aria-label="Redo"
        data-tip="Redo"
        disabled={not session.can_redo}
        on.click={session.step_forward()}
      >
        <Icon name={icons.redo_2}/>
      </button>
      <menus.Menu>
        view label() { "Examples" <Icon name={icons.chevron_down}/> }
        for example in Example.all {
          <menus.MenuItem on.click={session.open(example.setup())}>{example.label}</menus.MenuItem>
        }
      </menus.Menu>
      <button class="primary" on.click={intake.show()}>
        <Icon name={icons.clipboard_paste}/>"Paste data"
      </button>
    </div>
  </header>
}
