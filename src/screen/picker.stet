// The whole interface, and which of its screens is showing.
pub module

import snapshot { Snapshot }
import extra/term_ui as ui
import ./finder { Finder }
import ./finder_view
import ./inspector { Inspector }
import ./inspector_rules { is_true_to }
import ./inspector_view

// The finder is kept while a region is open, so that the user comes back to the same search.
pub type Picker { snapshot: Snapshot, finder: Finder, inspector: Inspector? = none }
  // Whatever keys were pressed, the rows and totals belong to the region that's named above them.
  claim if @inspector is some(open) { is_true_to(open, @snapshot) }

pub fn Picker.new(take snapshot: Snapshot) -> Picker {
  Picker { finder: Finder(snapshot.regions), snapshot }
}

// This runs several times for each key, so it changes the state only in answer to one.
pub fn Picker.show(edit self) {
  if edit @inspector is some(open) {
    inspector_view.show(@snapshot, edit open)
    if ui.is_pressed(:escape) { @inspector = none }
    if ui.is_pressed(:char('q')) { ui.quit() }
  } else if finder_view.show(@snapshot, edit @finder) is some(chosen) {
    @inspector = Inspector.at(@snapshot, chosen.region_index, chosen.address)
  }
}
