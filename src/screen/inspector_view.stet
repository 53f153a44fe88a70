// The second screen: the open region's runs and holes.
import snapshot { Snapshot }
import extra/term_ui as ui
import snapshot/permissions { Access }
import snapshot/region { Region }
import translation/filter { Filter }
import ./hint
import ./inspector { Direction, Inspector, Totals }
import ./inspector_rules { is_true_to }
import ./key_help
import ./mark_text
import ./name_text
import ./notation { address_text }
import ./span_list { Form }

// The panel's border takes this many columns, and as many lines.
const border = 2

// What the panel draws. Each part takes one line, but the list has all that the others leave.
type Part = name(Text) | range | totals | filter | separator | list | marks | neighbors

table adjective(access: Access) -> Str {
  :reading   => "readable"
  :writing   => "writable"
  :executing => "executable"
}

internal fn show(snapshot: Snapshot, edit inspector: Inspector) {
  claim if is_true_to(old inspector, snapshot) { is_true_to(inspector, snapshot) }

  ui.with_size((columns, lines) => region_panel(snapshot, edit inspector, columns, lines))
  if ui.is_pressed(:left) or ui.is_pressed(:char('p')) { inspector.jump(snapshot, :previous) }
  if ui.is_pressed(:right) or ui.is_pressed(:char('n')) { inspector.jump(snapshot, :next) }
  for access in Access.all {
    if ui.is_pressed(:char(access.letter)) { inspector.set_filter(inspector.filter.cycled(access)) }
  }

  if ui.is_pressed(:char('a')) { inspector.set_filter(Filter {}) }
  key_help.show([
    ("↑↓", "scroll"),
    ("←→", "neighbor"),
    ("r w x", "filter"),
    ("a", "show all"),
    ("esc", "back"),
    ("q", "quit"),
  ])
}

fn region_panel(snapshot: Snapshot, edit inspector: Inspector, columns: Size, lines: Size) {
  claim if is_true_to(old inspector, snapshot) { is_true_to(inspector, snapshot) }

  region = snapshot.regions[inspector.region_index]
  inside = columns - border
  form = Form.fitting(inspector.layout, inside)

  // The title has a space on each side.
  title = name_text.fitted(region.name, inside - 2, indent: 1)
  full_name = if title == region.name { [] } else { name_text.wrapped(region.name, inside) }
  parts = parts_for(full_name, inspector.filter, form, lines - border)
  ui.panel(title, height: :fill, () => {
    for part in parts {
      match part {
        :name(line) => ui.label(line)
        :range => range_line(region)
        :totals => totals_line(inspector.totals)
        :filter => filter_line(inspector)
        :separator => ui.separator()
        :list => span_list.show(edit inspector, form)
        :marks =>
          hint.show(mark_text.words(inspector.marked_pages(snapshot), inside - hint.frame_columns))
        :neighbors => neighbors_line(snapshot, inspector)
      }
    }
  })
}

// Returns the parts from the top. The name's lines give way to the rows, all together.
fn parts_for(full_name: [Text], filter: Filter, form: Form, lines: Int) -> List<Part> {
  var parts: List<Part> = [:range, :totals]
  if not filter.is_clear() { parts.push(:filter) }
  parts.append([:separator, :list, :marks, :neighbors])

  with_name = full_name.map(line => Part.name(line)) + parts
  list_lines = lines - with_name.count(part => part is not :list)
  if list_lines < form.min_lines { parts } else { with_name }
}

fn range_line(region: Region) {
  ui.label(
    "{address_text(region.first)}-{address_text(region.last)}  {notation.region_size(region)}"
  )
}

fn totals_line(totals: Totals) {
  mapped = "{totals.mapped_pages.with_commas()} of {totals.pages.with_noun("page", "pages")} mapped"
  ui.label(
    "{totals.runs.with_noun("run", "runs")}, {totals.holes.with_noun("hole", "holes")}, {mapped}"
  )
}

fn filter_line(inspector: Inspector) {
  demands = Access.all.filter_map(access => match inspector.filter.demand(access) {
    :either => none
    :allowed => "{adjective(access)}"
    :denied => "not {adjective(access)}"
  })

  shown = "{inspector.rows.size.with_commas()} of {inspector.totals.runs.with_noun("run", "runs")}"
  ui.label("Showing {shown}: {demands.join(", ")}", style: ui.theme().focus)
}

fn neighbors_line(snapshot: Snapshot, inspector: Inspector) {
  ui.row(gap: 2, () => {
    ui.with_size(height: :fixed(1), (width, _) => neighbor(snapshot, inspector, :previous, width))
    ui.with_size(height: :fixed(1), (width, _) => neighbor(snapshot, inspector, :next, width))
  })
}

// The name has what its arrow and a space leave. If that's nothing, the space goes too.
fn neighbor(snapshot: Snapshot, inspector: Inspector, direction: Direction, width: Size) {
  index = inspector.neighbor(snapshot, direction) else return
  name = snapshot.regions[index].name
  match direction {
    :previous => ui.label("← {name_text.fitted(name, width - 2, indent: 2)}".trim())
    :next => ui.label("{name_text.fitted(name, width - 2)} →".trim(), align: :right)
  }
}
