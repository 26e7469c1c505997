// The work is saved twice: in the tab for a reload, and in the browser for the next visit. A tab
// only takes up a save as it opens, so it never changes what another is showing.
import storage
import widgets/toasts
import ./setup { Reopened, Setup }

live in_tab = storage.slot<Setup?>("tab-setup", none, area: :session)
live in_browser = storage.slot<Setup?>("setup", none)

// The work that the page opened on, unless neither save was usable.
pub var opened = latest()

// The browser's save may be replaced by another tab before this one has changed anything.
task hold_what_was_opened {
  if @in_tab.value is none and @in_browser.value is some(saved) { @in_tab.set(saved) }
}

task tell_of_simpler_line {
  Reopened { setup, is_simplified } = copy (@opened else return)

  // It's no news if the line was an example's, or if another tab has since saved this very one.
  if is_simplified and not setup.is_example() and @in_browser.value != setup {
    notice = "The saved line is too extreme to fit, so its rows have opened with a simpler one."
    toasts.show(notice, kind: :warning, duration: 0s)
  }
}

fn latest() -> Reopened? {
  if @in_tab.value?.reopened() is some(found) { found } else { @in_browser.value?.reopened() }
}

pub fn latest_pasted() -> Setup? {
  if is_pasted(@in_browser.value) { @in_browser.value?.reopened()?.setup } else { none }
}

fn is_pasted(saved: Setup?) -> Bool { saved is some(setup) and not setup.is_example() }

// An example is always in the menu, so it never takes the place of someone's own data.
pub fn save(setup: Setup) {
  @in_tab.set(copy setup)
  if not (setup.is_example() and is_pasted(@in_browser.value)) { @in_browser.set(copy setup) }
}
