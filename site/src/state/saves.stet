// The work is saved twice: in the tab for a reload, and in the browser for the next visit. A tab
// only takes up a save as it opens, so it never changes what another is showing.
import storage
import ./setup { Setup }

live in_tab = storage.slot<Setup?>("tab-setup", none, area: :session)
live in_browser = storage.slot<Setup?>("setup", none)

// The browser's save may be replaced by another tab before this one has changed anything.
task hold_what_was_opened {
  if @in_tab.value is none and @in_browser.value is some(opened) { @in_tab.set(opened) }
}

fn usable(saved: Setup?) -> Setup? { saved?.reopened() }

// Whether the page opened on pasted rows, but not with the line that was saved with them.
pub fn was_simplified(opened: Setup) -> Bool {
  not opened.is_example() and @in_tab.value != opened and @in_browser.value != opened
}

pub fn latest() -> Setup? {
  if usable(@in_tab.value) is some(setup) { setup } else { usable(@in_browser.value) }
}

pub fn latest_pasted() -> Setup? {
  if is_pasted(@in_browser.value) { usable(@in_browser.value) } else { none }
}

fn is_pasted(saved: Setup?) -> Bool { saved is some(setup) and not setup.is_example() }

// An example is always in the menu, so it never takes the place of someone's own data.
pub fn save(setup: Setup) {
  @in_tab.set(copy setup)
  if not (setup.is_example() and is_pasted(@in_browser.value)) { @in_browser.set(copy setup) }
}
