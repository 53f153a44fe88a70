// What the screen shows, and what each key does.
pub module

import snapshot { Snapshot }
import extra/term_ui as ui

pub fn show(snapshot: Snapshot, edit selected: Size) {
  ui.panel("Regions", () => {
    selected = ui.list("regions", snapshot.regions.size, selected, index => {
      region = snapshot.regions[index]
      ui.label("{region.first.hex(16)}  {region.name}")
    })
  })

  if ui.is_pressed(:escape, help: "quit") { ui.quit() }
  ui.key_help()
}
