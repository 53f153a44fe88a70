// The region that's open. This knows nothing about drawing or keys.
import snapshot { Snapshot }
import translation
import translation/span { Span }
import ./span_table { Layout }

internal table Direction | step: Int {
  previous               | -1
  next                   | 1
}

internal data Totals { runs: Int, holes: Int, mapped_pages: Int, pages: Int }

internal type Inspector {
  pub readonly region_index: Size,
  pub readonly spans: List<Span>,
  pub readonly layout: Layout,
  pub readonly totals: Totals,
  pub selected: Size = 0,  // an index of `spans`
}

internal fn Inspector.new(snapshot: Snapshot, region_index: Size) -> Inspector {
  require region_index < snapshot.regions.size

  spans = translation.spans_of(snapshot, snapshot.regions[region_index])
  Inspector { region_index, layout: Layout.fitting(spans), totals: totals_of(spans), spans }
}

// Neighbors go by address, whatever the search matched.
internal fn Inspector.neighbor(self, snapshot: Snapshot, direction: Direction) -> Size? {
  index = @region_index + direction.step
  if 0 <= index < snapshot.regions.size { index } else { none }
}

internal fn Inspector.jump(edit self, snapshot: Snapshot, direction: Direction) {
  if @neighbor(snapshot, direction) is some(index) { self = Inspector(snapshot, index) }
}

fn totals_of(spans: [Span]) -> Totals {
  runs = spans.count(span => span.backing is :run(_, _, _))
  Totals {
    runs,
    holes: spans.size - runs,
    mapped_pages: spans.sum(span => if span.backing is :run(_, _, _) { span.pages() } else { 0 }),
    pages: spans.sum(span => span.pages()),
  }
}
