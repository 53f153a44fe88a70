// The second screen: the open region's runs and holes.
import snapshot { Snapshot }
import extra/term_ui as ui
import extra/tui { Style }
import snapshot/permissions { Access }
import snapshot/region { Region }
import translation/filter { Filter }
import translation/span { Backing }
import ./hint
import ./inspector { Direction, Inspector, Totals, is_true_to }
import ./key_help
import ./mark_text
import ./name_text
import ./notation
import ./room
import ./span_table { Layout, stacked_lines }

const scrollbar_columns = 1
const border_columns = 2

// The panel's lines that are always there: two each of border, summary and separator, and the
// neighbors.
const fixed_lines = 7

table row_style(backing: Backing) -> Style {
  :run(_, _, _) => Style {}
  :host_hole(_) => Style { color: :yellow }
  :guest_hole   => Style { dim: true }
}

table adjective(access: Access) -> Str {
  :reading   => "readable"
  :writing   => "writable"
  :executing => "executable"
}

internal fn show(snapshot: Snapshot, edit inspector: Inspector) {
  claim if is_true_to(old inspector, snapshot) { is_true_to(inspector, snapshot) }

  ui.with_size((columns, lines) => region_panel(snapshot, edit inspector, columns, lines))
  if ui.is_pressed(:left) or ui.is_pressed(:char('p')) { inspector.jump(snapshot, :previous) }
  if ui.is_pressed(:right) or ui.is_pressed(:char('n')) { inspector.jump(snapshot, :next) }
  for access in Access.all {
    if ui.is_pressed(:char(access.letter)) { inspector.set_filter(inspector.filter.cycled(access)) }
  }

  if ui.is_pressed(:char('a')) { inspector.set_filter(Filter {}) }
  key_help.show([
    ("↑↓", "scroll"),
    ("←→", "neighbor"),
    ("r w x", "filter"),
    ("a", "show all"),
    ("esc", "back"),
    ("q", "quit"),
  ])
}

fn region_panel(snapshot: Snapshot, edit inspector: Inspector, columns: Size, lines: Size) {
  claim if is_true_to(old inspector, snapshot) { is_true_to(inspector, snapshot) }

  region = snapshot.regions[inspector.region_index]
  inside = columns - border_columns

  // The title has a space on each side.
  title = name_text.fitted(region.name, inside - 2, indent: 1)
  ui.panel(title, height: :fill, () => {
    if title != region.name { full_name(region.name, inspector, inside, lines) }
    summary(region, inspector.totals)
    if not inspector.filter.is_clear() { filter_line(inspector) }
    ui.separator()

    // The component gives each region a scroll position of its own.
    ui.component(
      "{inspector.region_index}",
      () => ui.with_size((width, height) => span_list(edit inspector, width, height)),
    )
    hint.show(mark_text.words(inspector.marked_pages(snapshot), inside - hint.frame_columns))
    ui.row(gap: 2, () => {
      ui.with_size(height: :fixed(1), (width, _) => neighbor(snapshot, inspector, :previous, width))
      ui.with_size(height: :fixed(1), (width, _) => neighbor(snapshot, inspector, :next, width))
    })
  })
}

// The name's lines give way to the rows, all together.
fn full_name(name: Str, inspector: Inspector, columns: Int, panel_lines: Size) {
  wrapped = name_text.wrapped(name, columns)
  list_lines = panel_lines - fixed_lines - Int(not inspector.filter.is_clear()) - wrapped.size
  if list_lines < lines_for_a_row(inspector.layout, columns) { return }
  for line in wrapped { ui.label(line) }
}

fn summary(region: Region, totals: Totals) {
  ui.label("{region.first.hex(16)}-{region.last.hex(16)}  {notation.region_size(region)}")
  mapped = "{totals.mapped_pages.with_commas()} of {totals.pages.with_noun("page", "pages")} mapped"
  ui.label(
    "{totals.runs.with_noun("run", "runs")}, {totals.holes.with_noun("hole", "holes")}, {mapped}"
  )
}

fn filter_line(inspector: Inspector) {
  demands = Access.all.filter_map(access => match inspector.filter.demand(access) {
    :either => none
    :allowed => "{adjective(access)}"
    :denied => "not {adjective(access)}"
  })

  shown = "{inspector.rows.size.with_commas()} of {inspector.totals.runs.with_noun("run", "runs")}"
  ui.label("Showing {shown}: {demands.join(", ")}", style: ui.theme().focus)
}

// The name has what its arrow and a space leave. If that's nothing, the space goes too.
fn neighbor(snapshot: Snapshot, inspector: Inspector, direction: Direction, width: Size) {
  index = inspector.neighbor(snapshot, direction) else return
  name = snapshot.regions[index].name
  match direction {
    :previous => ui.label("← {name_text.fitted(name, width - 2, indent: 2)}".trim())
    :next => ui.label("{name_text.fitted(name, width - 2)} →".trim(), align: :right)
  }
}

fn has_room_for_table(layout: Layout, columns: Int) -> Bool {
  layout.heading().size + scrollbar_columns <= columns
}

// The table needs a line for its heading too.
fn lines_for_a_row(layout: Layout, columns: Int) -> Int {
  if has_room_for_table(layout, columns) { 2 } else { stacked_lines }
}

fn span_list(edit inspector: Inspector, columns: Size, lines: Size) {
  is_wide = has_room_for_table(inspector.layout, columns)

  // The list scrolls by whole items, so nothing could bring the rest of a row into view.
  lines_needed = if inspector.rows.is_empty() {
    1
  } else {
    lines_for_a_row(inspector.layout, columns)
  }

  if lines < lines_needed { return room.say_too_short(lines) }
  if inspector.rows.is_empty() { return ui.text("No run has these permissions.") }

  if is_wide {
    ui.label(inspector.layout.heading(), style: Style { bold: true })
  }

  // The list scrolls just far enough to put the selection at its bottom, so with any spare lines it
  // would begin partway through a row.
  height: ui.Length = if is_wide { :fill } else { :fixed(lines - lines % stacked_lines) }
  count = inspector.rows.size
  inspector.selected = ui.list("spans", count, inspector.selected, height: height, index => {
    span = inspector.rows[index]
    style = row_style(span.backing)
    if is_wide {
      ui.label(inspector.layout.row(span), style: style)
    } else {
      for line in inspector.layout.stacked(span) { ui.label(line, style: style) }
    }
  })
}
