// What the first screen lists for an address.
import snapshot { Snapshot }
import extra/term_ui as ui
import translation/lookup { Hit }
import ./hit_text
import ./name_text
import ./room

const columns = [
  ui.TableColumn { title: "Region" },
  ui.TableColumn { title: "Guest virtual", width: :fixed(16) },
  ui.TableColumn { title: "Perm", width: :fixed(4) },
]

// The heading and one hit.
const min_lines = 2

internal fn show(snapshot: Snapshot, hits: [Hit], edit selected: Size, lines: Size) {
  if hits.is_empty() { return room.say("Nothing maps there.", lines) }
  if lines < min_lines { return room.say_too_short(lines) }

  selected = ui.table_list(
    "hits",
    columns,
    hits.size,
    selected,
    takes_focus: false,
    (row, column) => {
      hit = hits[row]
      match column {
        0 => name_cell(snapshot, hit)
        1 => ui.label(hit_text.virtual(hit.route(snapshot)))
        else => ui.label(hit_text.effective_permissions(hit.route(snapshot)))
      }
    },
  )
}

fn name_cell(snapshot: Snapshot, hit: Hit) {
  match hit {
    :in_region(_, index) => ui.with_size(height: :fixed(1), (width, _) => {
      ui.label(name_text.fitted(snapshot.regions[index].name, width))
    })
    :no_region(_) => ui.label("no region", style: ui.theme().muted)
    :no_virtual(_) => ui.label("no virtual address", style: ui.theme().muted)
  }
}
