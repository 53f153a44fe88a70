// How a region's spans add up to its totals, and agree with its hits.
part of inspector

proof fn spans_add_up(spans: [Span], snapshot: Snapshot) {
  require every at in 1..spans.size { spans[at].first == spans[at - 1].end }
  require every span in spans {
    every page in span.first..span.end { describes(span, snapshot, page) }
  }

  claim if spans.last() is some(last) {
    spans.sum(span => span.pages()) == last.end - spans[0].first
      and spans.sum(span => if span.backing is :run(_, _, _) { span.pages() } else { 0 })
        == range_list(spans[0].first, last.end)
          .count(page => host_frame_for(snapshot, page) is not none)
  }

  if spans.last() is some(last) {
    spans_add_up(spans[..spans.size - 1], snapshot)
    range_list_join(spans[0].first, last.first, last.end)
    prove range_list(last.first, last.end).count(page => host_frame_for(snapshot, page) is not none)
      == if last.backing is :run(_, _, _) { last.pages() } else { 0 }
  }
}

proof fn clear_filter_keeps_all(filter: Filter, spans: [Span]) {
  require filter == Filter {}
  claim spans.filter(span => filter.keeps(span)) == spans
}

// Routes and rows are worked out apart, but both say what the tables do.
proof fn route_agrees(snapshot: Snapshot, region_index: Size, address: u64, row: Span) {
  require includes(row, address / 4096) and describes(row, snapshot, address / 4096)
  require has_its_marks(row, snapshot)
  claim {
    route = Hit.in_region(address, region_index).route(snapshot)
    agrees(row, route, route.effective())
  }
}
