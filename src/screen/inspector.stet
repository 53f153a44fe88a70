// The region that's open, and the filter on it. This knows nothing about drawing or keys.
import snapshot { Snapshot }
import translation
import snapshot/page_table { Page, page_of }
import snapshot/region { Region }
import translation/filter { Filter }
import translation/hit_rules { agrees, holds }
import translation/lookup { Hit }
import translation/marks { MarkedPages }
import translation/rules { describes, has_its_marks, host_frame_for, includes, tells_marks }
import translation/span { Span }
import ./span_table { Layout }

internal table Direction | step: Int {
  previous               | -1
  next                   | 1
}

internal data Totals { runs: Int, holes: Int, mapped_pages: Int, pages: Int }

data CountedRow { row: Span, marked: MarkedPages? }

internal type Inspector {
  pub readonly region_index: Size,
  pub readonly spans: List<Span>,
  pub readonly layout: Layout,
  pub readonly totals: Totals,
  pub readonly filter: Filter,
  pub readonly rows: List<Span>,
  pub selected: Size = 0,  // an index of `rows`
  place: Page = 0,         // where the selection was when a filter last replaced some rows
  last_counted: CountedRow? = none,
}
  // The rows are the spans that the filter keeps, all of them, unchanged and in order.
  claim @rows == @spans.filter(span => @filter.keeps(span))
  // Whatever the filter, every span is counted, as a run or as a hole.
  claim @totals.runs == @spans.count(span => span.backing is :run(_, _, _))
  claim @totals.runs + @totals.holes == @spans.size

// The totals count the region's pages, and those of them that both stages map, by the tables alone.
internal spec fn counts_pages(totals: Totals, snapshot: Snapshot, region: Region) -> Bool {
  pages = range_list(region.first / 4096, region.last / 4096 + 1)
  totals.pages == pages.size
    and totals.mapped_pages == pages.count(page => host_frame_for(snapshot, page) is not none)
}

// The spans and totals are those of the region that the inspector names, and no count is stale.
internal spec fn is_true_to(inspector: Inspector, snapshot: Snapshot) -> Bool {
  snapshot.regions.get(inspector.region_index) is some(region)
    and inspector.spans == translation.spans_of(snapshot, region)
    and counts_pages(inspector.totals, snapshot, region)
    and if inspector.last_counted is some(counted) {
      tells_marks(counted.marked, counted.row, snapshot)
    }
}

internal fn Inspector.new(
  snapshot: Snapshot,
  region_index: Size,
  filter: Filter = Filter {},
) -> Inspector {
  require region_index < snapshot.regions.size
  claim result.region_index == region_index and result.filter == filter
  claim result.spans == translation.spans_of(snapshot, snapshot.regions[region_index])
  claim counts_pages(result.totals, snapshot, snapshot.regions[region_index])

  spans = translation.spans_of(snapshot, snapshot.regions[region_index])
  proof spans_add_up(spans, snapshot)
  rows = spans.filter(span => filter.keeps(span))
  Inspector {
    region_index,
    layout: Layout.fitting(spans),
    totals: totals_of(spans),
    filter,
    rows,
    spans,
  }
}

// Opens a region with no filter, and selects the run or hole that holds one of its bytes.
internal fn Inspector.at(snapshot: Snapshot, region_index: Size, address: u64) -> Inspector {
  require region_index < snapshot.regions.size
  claim is_true_to(result, snapshot) and result.region_index == region_index
  claim result.filter.is_clear() and result.rows == result.spans

  // What the search showed of the hit is what the selected row says.
  claim if holds(snapshot.regions[region_index], address) {
    route = Hit.in_region(address, region_index).route(snapshot)
    result.rows.get(result.selected) is some(row) and agrees(row, route, route.permissions())
  }

  var inspector = Inspector(snapshot, region_index)
  proof clear_filter_keeps_all(inspector.filter, inspector.spans)
  inspector.selected = inspector.rows.partition_point(span => span.end <= page_of(address))
  proof if holds(snapshot.regions[region_index], address) {
    route_agrees(snapshot, region_index, address, inspector.rows[inspector.selected])
  }

  inspector
}

// The selection stays on its span, or goes to the next one that's still shown, or else the last.
// A filter that shows no rows leaves the place for the next one.
internal fn Inspector.set_filter(edit self, filter: Filter) {
  claim @filter == filter and @spans == old @spans and @region_index == old @region_index
  claim @totals == old @totals and @last_counted == old @last_counted

  if @rows.get(@selected) is some(span) { @place = span.first }
  @filter = filter
  @rows = @spans.filter(span => filter.keeps(span))
  @selected = 0
  if not @rows.is_empty() {
    @selected = min(@rows.partition_point(span => span.first < @place), @rows.size - 1)
  }
}

// Returns none unless only some of the selected run's pages have a mark. A run can have millions of
// entries, and the view asks several times for each key, so the last answer is kept.
internal fn Inspector.marked_pages(edit self, snapshot: Snapshot) -> MarkedPages? {
  claim if is_true_to(old self, snapshot) { is_true_to(self, snapshot) }
  claim if is_true_to(old self, snapshot) and @rows.get(@selected) is some(shown) {
    tells_marks(result, shown, snapshot)
  }

  row = try @rows.get(@selected)
  if @last_counted is some(counted) and counted.row == row { return counted.marked }
  marked = marks.partly_marked(snapshot, row)
  @last_counted = CountedRow { row, marked }
  marked
}

// Neighbors go by address, whatever the search matched.
internal fn Inspector.neighbor(self, snapshot: Snapshot, direction: Direction) -> Size? {
  index = @region_index + direction.step
  if 0 <= index < snapshot.regions.size { index } else { none }
}

internal fn Inspector.jump(edit self, snapshot: Snapshot, direction: Direction) {
  claim if is_true_to(old self, snapshot) { is_true_to(self, snapshot) }
  claim @filter == old @filter
  claim if old @region_index < snapshot.regions.size {
    @region_index == match direction {
      :previous => max(old @region_index - 1, 0)
      :next => min(old @region_index + 1, snapshot.regions.size - 1)
    }
  }

  if @neighbor(snapshot, direction) is some(index) { self = Inspector(snapshot, index, @filter) }
}

fn totals_of(spans: [Span]) -> Totals {
  runs = spans.count(span => span.backing is :run(_, _, _))
  Totals {
    runs,
    holes: spans.size - runs,
    mapped_pages: spans.sum(span => if span.backing is :run(_, _, _) { span.pages() } else { 0 }),
    pages: spans.sum(span => span.pages()),
  }
}

proof fn spans_add_up(spans: [Span], snapshot: Snapshot) {
  require every at in 1..spans.size { spans[at].first == spans[at - 1].end }
  require every span in spans {
    every page in span.first..span.end { describes(span, snapshot, page) }
  }

  claim if spans.last() is some(last) {
    spans.sum(span => span.pages()) == last.end - spans[0].first
      and spans.sum(span => if span.backing is :run(_, _, _) { span.pages() } else { 0 })
        == range_list(spans[0].first, last.end)
          .count(page => host_frame_for(snapshot, page) is not none)
  }

  if spans.last() is some(last) {
    spans_add_up(spans[..spans.size - 1], snapshot)
    range_list_join(spans[0].first, last.first, last.end)
    prove range_list(last.first, last.end).count(page => host_frame_for(snapshot, page) is not none)
      == if last.backing is :run(_, _, _) { last.pages() } else { 0 }
  }
}

proof fn clear_filter_keeps_all(filter: Filter, spans: [Span]) {
  require filter == Filter {}
  claim spans.filter(span => filter.keeps(span)) == spans
}

// Routes and rows are worked out apart, but both say what the tables do.
proof fn route_agrees(snapshot: Snapshot, region_index: Size, address: u64, row: Span) {
  require includes(row, address / 4096) and describes(row, snapshot, address / 4096)
  require has_its_marks(row, snapshot)
  claim {
    route = Hit.in_region(address, region_index).route(snapshot)
    agrees(row, route, route.permissions())
  }
}
