// The second screen: the open region's runs and holes.
import snapshot { Snapshot }
import extra/term_ui as ui
import extra/tui { Style }
import snapshot/permissions { Access }
import snapshot/region { Region }
import translation/filter { Filter }
import translation/span { Backing }
import ./inspector { Direction, Inspector, Totals, is_true_to }
import ./key_help
import ./name_text
import ./notation
import ./room
import ./span_table { stacked_lines }

const scrollbar_columns = 1

table row_style(backing: Backing) -> Style {
  :run(_, _, _) => Style {}
  :host_hole(_) => Style { color: :yellow }
  :guest_hole   => Style { dim: true }
}

table adjective(access: Access) -> Str {
  :reading   => "readable"
  :writing   => "writable"
  :executing => "executable"
}

internal fn show(snapshot: Snapshot, edit inspector: Inspector) {
  claim if is_true_to(old inspector, snapshot) { is_true_to(inspector, snapshot) }

  ui.with_size((columns, _) => region_panel(snapshot, edit inspector, columns))
  if ui.is_pressed(:left) or ui.is_pressed(:char('p')) { inspector.jump(snapshot, :previous) }
  if ui.is_pressed(:right) or ui.is_pressed(:char('n')) { inspector.jump(snapshot, :next) }
  for access in Access.all {
    if ui.is_pressed(:char(access.letter)) { inspector.set_filter(inspector.filter.cycled(access)) }
  }

  if ui.is_pressed(:char('a')) { inspector.set_filter(Filter {}) }
  key_help.show([
    ("↑↓", "scroll"),
    ("←→", "neighbor"),
    ("r w x", "filter"),
    ("a", "show all"),
    ("esc", "back"),
    ("q", "quit"),
  ])
}

fn region_panel(snapshot: Snapshot, edit inspector: Inspector, columns: Size) {
  region = snapshot.regions[inspector.region_index]

  // The title has a corner and a space on each side.
  title = name_text.fitted(region.name, columns - 4, indent: 1)
  ui.panel(title, height: :fill, () => {
    summary(region, inspector.totals)
    if not inspector.filter.is_clear() { filter_line(inspector) }
    ui.separator()

    // The component gives each region a scroll position of its own.
    ui.component(
      "{inspector.region_index}",
      () => ui.with_size((width, lines) => span_list(edit inspector, width, lines)),
    )
    ui.separator()
    ui.row(
      gap: 2,
      () => for direction in Direction.all {
        ui.with_size(
          height: :fixed(1),
          (width, _) => neighbor(snapshot, inspector, direction, width),
        )
      },
    )
  })
}

fn summary(region: Region, totals: Totals) {
  ui.label("{region.first.hex(16)}-{region.last.hex(16)}  {notation.region_size(region)}")
  mapped = "{totals.mapped_pages.with_commas()} of {totals.pages.with_noun("page", "pages")} mapped"
  ui.label(
    "{totals.runs.with_noun("run", "runs")}, {totals.holes.with_noun("hole", "holes")}, {mapped}"
  )
}

fn filter_line(inspector: Inspector) {
  demands = Access.all.filter_map(access => match inspector.filter.demand(access) {
    :either => none
    :allowed => "{adjective(access)}"
    :denied => "not {adjective(access)}"
  })

  shown = "{inspector.rows.size.with_commas()} of {inspector.totals.runs.with_noun("run", "runs")}"
  ui.label("Showing {shown}: {demands.join(", ")}", style: ui.theme().focus)
}

// The name has what its arrow and a space leave. If that's nothing, the space goes too.
fn neighbor(snapshot: Snapshot, inspector: Inspector, direction: Direction, width: Size) {
  index = inspector.neighbor(snapshot, direction) else return
  name = snapshot.regions[index].name
  match direction {
    :previous => ui.label("← {name_text.fitted(name, width - 2, indent: 2)}".trim())
    :next => ui.label("{name_text.fitted(name, width - 2)} →".trim(), align: :right)
  }
}

fn span_list(edit inspector: Inspector, columns: Size, lines: Size) {
  heading = inspector.layout.heading()
  is_wide = heading.size + scrollbar_columns <= columns

  // The list scrolls by whole items, so nothing could bring the rest of a row into view.
  lines_needed = if inspector.rows.is_empty() { 1 } else if is_wide { 2 } else { stacked_lines }
  if lines < lines_needed { return room.say_too_short(lines) }
  if inspector.rows.is_empty() { return ui.text("No run has these permissions.") }

  if is_wide { ui.label(heading, style: Style { bold: true }) }
  inspector.selected = ui.list("spans", inspector.rows.size, inspector.selected, index => {
    span = inspector.rows[index]
    style = row_style(span.backing)
    if is_wide {
      ui.label(inspector.layout.row(span), style: style)
    } else {
      for line in inspector.layout.stacked(span) { ui.label(line, style: style) }
    }
  })
}
