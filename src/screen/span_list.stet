// The open region's list of runs and holes, in either of its forms.
import extra/term_ui as ui
import extra/tui { Style }
import translation/span { Backing }
import ./inspector { Inspector }
import ./room
import ./span_table { Layout, stacked_lines }

const scrollbar_columns = 1

// `min_lines` is the room that one row needs, which in the table includes the heading.
internal table Form | min_lines: Int {
  wide              | 2
  stacked           | stacked_lines
}

internal fn Form.fitting(layout: Layout, columns: Int) -> Form {
  if layout.heading().size + scrollbar_columns <= columns { :wide } else { :stacked }
}

table row_style(backing: Backing) -> Style {
  :run(_, _, _) => Style {}
  :host_hole(_) => Style { color: :yellow }
  :guest_hole   => Style { dim: true }
}

// The component gives each region a scroll position of its own.
internal fn show(edit inspector: Inspector, form: Form) {
  ui.component("{inspector.region_index}", () => ui.with_size((_, lines) => {
    if inspector.rows.is_empty() { return room.say("No run has these permissions.", lines) }

    // The list scrolls by whole items, so nothing could bring the rest of a row into view.
    if lines < form.min_lines { return room.say_too_short(lines) }

    inspector.selected = match form {
      :wide => wide_list(inspector)
      :stacked => stacked_list(inspector, lines)
    }
  }))
}

// Both forms have this name, so the list keeps its place when a resize changes its form.
const list_name = "spans"

fn wide_list(inspector: Inspector) -> Size {
  ui.label(inspector.layout.heading(), style: Style { bold: true })
  ui.list(list_name, inspector.rows.size, inspector.selected, height: :fill, index => {
    span = inspector.rows[index]
    ui.label(inspector.layout.row(span), style: row_style(span.backing))
  })
}

// The list scrolls just far enough to put the selection at its bottom, so with any spare lines it
// would begin partway through a row.
fn stacked_list(inspector: Inspector, lines: Size) -> Size {
  height = ui.Length.fixed(lines - lines % stacked_lines)
  ui.list(list_name, inspector.rows.size, inspector.selected, height: height, index => {
    span = inspector.rows[index]
    for line in inspector.layout.stacked(span) { ui.label(line, style: row_style(span.backing)) }
  })
}
