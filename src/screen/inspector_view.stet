// The second screen: the open region's runs and holes.
import snapshot { Snapshot }
import extra/term_ui as ui
import extra/tui { Style }
import snapshot/region { Region }
import translation/span { Backing }
import ./inspector { Direction, Inspector, Totals }
import ./key_help
import ./notation

const scrollbar_columns = 1

table row_style(backing: Backing) -> Style {
  :run(_, _, _) => Style {}
  :host_hole(_) => Style { color: :yellow }
  :guest_hole   => Style { dim: true }
}

internal fn show(snapshot: Snapshot, edit inspector: Inspector) {
  region = snapshot.regions[inspector.region_index]
  ui.panel(region.name, height: :fill, () => {
    summary(region, inspector.totals)
    ui.separator()

    // The component gives each region a scroll position of its own.
    ui.component(
      "{inspector.region_index}",
      () => ui.with_size((columns, _) => span_list(edit inspector, columns)),
    )
    ui.separator()
    ui.row(gap: 2, () => {
      ui.label(neighbor_label(snapshot, inspector, :previous), width: :fill)
      ui.label(neighbor_label(snapshot, inspector, :next), align: :right, width: :fill)
    })
  })

  if ui.is_pressed(:left) or ui.is_pressed(:char('p')) { inspector.jump(snapshot, :previous) }
  if ui.is_pressed(:right) or ui.is_pressed(:char('n')) { inspector.jump(snapshot, :next) }
  key_help.show([("↑↓", "scroll"), ("←→", "neighbor"), ("esc", "back"), ("q", "quit")])
}

fn summary(region: Region, totals: Totals) {
  ui.label("{region.first.hex(16)}-{region.last.hex(16)}  {notation.region_size(region)}")
  mapped = "{totals.mapped_pages.with_commas()} of {totals.pages.with_noun("page", "pages")} mapped"
  ui.label(
    "{totals.runs.with_noun("run", "runs")}, {totals.holes.with_noun("hole", "holes")}, {mapped}"
  )
}

fn neighbor_label(snapshot: Snapshot, inspector: Inspector, direction: Direction) -> Text {
  index = inspector.neighbor(snapshot, direction) else return ""
  name = snapshot.regions[index].name
  match direction {
    :previous => "← {name}"
    :next => "{name} →"
  }
}

fn span_list(edit inspector: Inspector, columns: Size) {
  heading = inspector.layout.heading()
  is_wide = heading.size + scrollbar_columns <= columns
  if is_wide { ui.label(heading, style: Style { bold: true }) }
  inspector.selected = ui.list("spans", inspector.spans.size, inspector.selected, index => {
    span = inspector.spans[index]
    style = row_style(span.backing)
    if is_wide {
      ui.label(inspector.layout.row(span), style: style)
    } else {
      for line in inspector.layout.stacked(span) { ui.label(line, style: style) }
    }
  })
}
