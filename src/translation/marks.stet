// Finds the pages that a run has its marks from.
pub module

import snapshot { Snapshot }
import snapshot/page_table { Page }
import snapshot/table_rules { covers, entry_for }
import ./rules { count_marked, describes, has_own_mark, is_row, tells_marks }
import ./span { Span }

part proofs/marks

// How many of a run's pages have a mark of their own, and which is the first.
pub data MarkedPages { count: Page, first: Page }

// Returns none unless the span is a run in which some pages have a mark and others have none. The
// time goes by the guest's entries in the run.
pub fn partly_marked(snapshot: Snapshot, span: Span) -> MarkedPages? {
  claim if is_row(span, snapshot) { tells_marks(result, span, snapshot) }

  :run(_, _, effective) = span.backing else return none
  if effective.marked.is_empty() { return none }

  entries = snapshot.guest.entries
  var at = entries.partition_point(entry => entry.end <= span.first), page = span.first
  var count: Page = 0, first: Page = 0
  while page < span.end {
    invariant span.first <= page <= span.end and 0 <= at <= entries.size
    invariant if page < span.end {
      (at == 0 or entries[at - 1].end <= page) and (at == entries.size or page < entries[at].end)
    }

    invariant if is_row(span, snapshot) { count == count_marked(snapshot, span.first, page) }
    invariant if is_row(span, snapshot) and count > 0 {
      span.first <= first < page
        and has_own_mark(snapshot, first)
        and count_marked(snapshot, span.first, first) == 0
    }

    end = min(entries[at].end, span.end)
    proof if is_row(span, snapshot) { entry_is_marked_alike(snapshot, span, at, page, end) }

    // Both stages allow the same throughout a run, so the host refuses whatever the guest adds.
    if entries[at].permissions != effective.allowed {
      if count == 0 { first = page }
      count += end - page
    }

    (at, page) = (at + 1, end)
  }

  if 0 < count < span.pages() { MarkedPages { count, first } } else { none }
}
