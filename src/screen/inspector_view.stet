// The second screen: the open region's runs and holes.
import snapshot { Snapshot }
import extra/term_ui as ui
import extra/tui { Style }
import snapshot/region { Region }
import translation/span { Backing }
import ./inspector { Inspector, Totals }
import ./key_help
import ./notation

const scrollbar_columns = 1

table row_style(backing: Backing) -> Style {
  :run(_, _, _) => Style {}
  :host_hole(_) => Style { color: :yellow }
  :guest_hole   => Style { dim: true }
}

internal fn show(snapshot: Snapshot, edit inspector: Inspector) {
  region = snapshot.regions[inspector.region_index]
  ui.panel(region.name, height: :fill, () => {
    summary(region, inspector.totals)
    ui.separator()
    ui.with_size((columns, _) => span_list(edit inspector, columns))
  })

  key_help.show([("↑↓", "scroll"), ("esc", "back"), ("q", "quit")])
}

fn summary(region: Region, totals: Totals) {
  ui.label("{region.first.hex(16)}-{region.last.hex(16)}  {notation.region_size(region)}")
  mapped = "{totals.mapped_pages.with_commas()} of {totals.pages.with_noun("page", "pages")} mapped"
  ui.label(
    "{totals.runs.with_noun("run", "runs")}, {totals.holes.with_noun("hole", "holes")}, {mapped}"
  )
}

fn span_list(edit inspector: Inspector, columns: Size) {
  heading = inspector.layout.heading()
  is_wide = heading.size + scrollbar_columns <= columns
  if is_wide { ui.label(heading, style: Style { bold: true }) }
  inspector.selected = ui.list("spans", inspector.spans.size, inspector.selected, index => {
    span = inspector.spans[index]
    style = row_style(span.backing)
    if is_wide {
      ui.label(inspector.layout.row(span), style: style)
    } else {
      for line in inspector.layout.stacked(span) { ui.label(line, style: style) }
    }
  })
}
