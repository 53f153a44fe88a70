// The region that's open, and the filter on it. This knows nothing about drawing or keys.
import snapshot { Snapshot }
import translation
import snapshot/page_table { Page, page_of }
import translation/filter { Filter }
import translation/hit_rules { agrees, holds }
import translation/lookup { Hit }
import translation/marks { MarkedPages }
import translation/rules { describes, has_its_marks, host_frame_for, includes, tells_marks }
import translation/span { Span }
import ./inspector_rules { counts_pages, is_true_to }
import ./mark_cache { MarkCache }
import ./span_table { Layout }

part proofs/inspector

internal table Direction | step: Int {
  previous               | -1
  next                   | 1
}

internal data Totals { runs: Int, holes: Int, mapped_pages: Int, pages: Int }

internal type Inspector {
  pub readonly region_index: Size,
  pub readonly spans: List<Span>,
  pub readonly layout: Layout,
  pub readonly totals: Totals,
  pub readonly filter: Filter,
  pub readonly rows: List<Span>,
  pub readonly mark_cache: MarkCache = MarkCache.new(),
  pub selected: Size = 0,  // an index of `rows`
  place: Page = 0,         // where the selection was when a filter last replaced some rows
}
  // The rows are the spans that the filter keeps, all of them, unchanged and in order.
  claim @rows == @spans.filter(span => @filter.keeps(span))
  // Whatever the filter, every span is counted, as a run or as a hole.
  claim @totals.runs == @spans.count(span => span.backing is :run(_, _, _))
  claim @totals.runs + @totals.holes == @spans.size

internal fn Inspector.new(
  snapshot: Snapshot,
  region_index: Size,
  filter: Filter = Filter {},
) -> Inspector {
  require region_index < snapshot.regions.size
  claim result.region_index == region_index and result.filter == filter
  claim result.spans == translation.spans_of(snapshot, snapshot.regions[region_index])
  claim counts_pages(result.totals, snapshot, snapshot.regions[region_index])

  spans = translation.spans_of(snapshot, snapshot.regions[region_index])
  proof spans_add_up(spans, snapshot)
  rows = spans.filter(span => filter.keeps(span))
  Inspector {
    region_index,
    layout: Layout.fitting(spans),
    totals: totals_of(spans),
    filter,
    rows,
    spans,
  }
}

// Opens a region with no filter, and selects the run or hole that holds one of its bytes.
internal fn Inspector.at(snapshot: Snapshot, region_index: Size, address: u64) -> Inspector {
  require region_index < snapshot.regions.size
  claim is_true_to(result, snapshot) and result.region_index == region_index
  claim result.filter.is_clear() and result.rows == result.spans

  // What the search showed of the hit is what the selected row says.
  claim if holds(snapshot.regions[region_index], address) {
    route = Hit.in_region(address, region_index).route(snapshot)
    result.rows.get(result.selected) is some(row) and agrees(row, route, route.effective())
  }

  var inspector = Inspector(snapshot, region_index)
  proof clear_filter_keeps_all(inspector.filter, inspector.spans)
  inspector.selected = inspector.rows.partition_point(span => span.end <= page_of(address))
  proof if holds(snapshot.regions[region_index], address) {
    route_agrees(snapshot, region_index, address, inspector.rows[inspector.selected])
  }

  inspector
}

// The selection stays on its span, or goes to the next one that's still shown, or else the last.
// A filter that shows no rows leaves the place for the next one.
internal fn Inspector.set_filter(edit self, filter: Filter) {
  claim @filter == filter and @spans == old @spans and @region_index == old @region_index
  claim @totals == old @totals and @mark_cache == old @mark_cache

  if @rows.get(@selected) is some(span) { @place = span.first }
  @filter = filter
  @rows = @spans.filter(span => filter.keeps(span))
  @selected = 0
  if not @rows.is_empty() {
    @selected = min(@rows.partition_point(span => span.first < @place), @rows.size - 1)
  }
}

// Returns none unless only some of the selected run's pages have a mark.
internal fn Inspector.marked_pages(edit self, snapshot: Snapshot) -> MarkedPages? {
  claim if is_true_to(old self, snapshot) { is_true_to(self, snapshot) }
  claim if is_true_to(old self, snapshot) and @rows.get(@selected) is some(shown) {
    tells_marks(result, shown, snapshot)
  }

  @mark_cache.partly_marked(snapshot, try @rows.get(@selected))
}

// Neighbors go by address, whatever the search matched.
internal fn Inspector.neighbor(self, snapshot: Snapshot, direction: Direction) -> Size? {
  index = @region_index + direction.step
  if 0 <= index < snapshot.regions.size { index } else { none }
}

internal fn Inspector.jump(edit self, snapshot: Snapshot, direction: Direction) {
  claim if is_true_to(old self, snapshot) { is_true_to(self, snapshot) }
  claim @filter == old @filter
  claim if old @region_index < snapshot.regions.size {
    @region_index == match direction {
      :previous => max(old @region_index - 1, 0)
      :next => min(old @region_index + 1, snapshot.regions.size - 1)
    }
  }

  if @neighbor(snapshot, direction) is some(index) { self = Inspector(snapshot, index, @filter) }
}

fn totals_of(spans: [Span]) -> Totals {
  runs = spans.count(span => span.backing is :run(_, _, _))
  Totals {
    runs,
    holes: spans.size - runs,
    mapped_pages: spans.sum(span => if span.backing is :run(_, _, _) { span.pages() } else { 0 }),
    pages: spans.sum(span => span.pages()),
  }
}
