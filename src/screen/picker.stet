// The whole interface, and which of its screens is showing.
pub module

import snapshot { Snapshot }
import ./finder { Finder }
import ./finder_view

pub type Picker { snapshot: Snapshot, finder: Finder }

pub fn Picker.new(take snapshot: Snapshot) -> Picker {
  Picker { finder: Finder(snapshot.regions), snapshot }
}

// This runs several times for each key, so it changes the state only in answer to one.
pub fn Picker.show(edit self) { finder_view.show(@snapshot.regions, edit @finder) }
