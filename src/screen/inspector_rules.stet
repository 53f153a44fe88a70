// What the picker has to hold for the open region. Only claims use this. It calls none of the
// screen's code, and takes the spans from `spans_of`, which translation/rules.stet judges.
import snapshot { Snapshot }
import translation
import snapshot/region { Region }
import translation/rules { host_frame_for, tells_marks }
import translation/span { Span }
import ./inspector { Inspector, Totals }
import ./mark_cache { MarkCache }

// The totals count the region's pages, and those of them that both stages map, by the tables alone.
internal spec fn counts_pages(totals: Totals, snapshot: Snapshot, region: Region) -> Bool {
  pages = range_list(region.first / 4096, region.last / 4096 + 1)
  totals.pages == pages.size
    and totals.mapped_pages == pages.count(page => host_frame_for(snapshot, page) is not none)
}

internal spec fn is_fresh(cache: MarkCache, snapshot: Snapshot) -> Bool {
  if cache.last is some(counted) { tells_marks(counted.marked, counted.row, snapshot) }
}

// This is opaque so that a proof can carry it from key to key, without showing each time that
// `spans_of` returns.
spec fn are_spans_of(spans: [Span], snapshot: Snapshot, region: Region) -> Bool {
  opaque

  spans == translation.spans_of(snapshot, region)
}

// The spans and totals are those of the region that the inspector names, and no count is stale.
internal spec fn is_true_to(inspector: Inspector, snapshot: Snapshot) -> Bool {
  snapshot.regions.get(inspector.region_index) is some(region)
    and are_spans_of(inspector.spans, snapshot, region)
    and counts_pages(inspector.totals, snapshot, region)
    and is_fresh(inspector.mark_cache, snapshot)
}
