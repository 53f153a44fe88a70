// What the first screen shows for an address: its hits, and the selected one's details.
import snapshot { Snapshot }
import extra/term_ui as ui
import translation/lookup { Hit }
import ./hit_text
import ./name_text
import ./notation
import ./room

const hit_columns = [
  ui.TableColumn { title: "Region" },
  ui.TableColumn { title: "Guest virtual", width: :fixed(notation.address_digits) },
  ui.TableColumn { title: "Perm", width: :fixed(4) },
]

// The heading, one hit, a separator and the details.
const min_lines = 3 + hit_text.detail_lines

const label_columns = 16

internal fn show(snapshot: Snapshot, hits: [Hit], edit selected: Size, lines: Size) {
  if hits.is_empty() { return room.say("Nothing maps there.", lines) }
  if lines < min_lines { return room.say_too_short(lines) }

  selected = hit_list(snapshot, hits, selected)
  ui.separator()
  for (label, value) in hit_text.details(snapshot, hits[selected]) {
    ui.label("{label.pad_end(label_columns)}{value}")
  }
}

fn hit_list(snapshot: Snapshot, hits: [Hit], selected: Size) -> Size {
  ui.table_list("hits", hit_columns, hits.size, selected, takes_focus: false, (row, column) => {
    hit = hits[row]
    match column {
      0 => name_cell(snapshot, hit)
      1 => ui.label(hit_text.virtual(hit.route(snapshot)))
      else => ui.label(hit_text.effective_permissions(hit.route(snapshot)))
    }
  })
}

fn name_cell(snapshot: Snapshot, hit: Hit) {
  match hit {
    :in_region(_, index) => ui.with_size(height: :fixed(1), (width, _) => {
      ui.label(name_text.fitted(snapshot.regions[index].name, width))
    })
    :no_region(_) => ui.label("no region", style: ui.theme().muted)
    :no_virtual(_) => ui.label("no virtual address", style: ui.theme().muted)
  }
}
