// Finds the pages that a run has its marks from.
pub module

import snapshot { Snapshot }
import snapshot/page_table { Page, covers, entry_for }
import ./rules { count_marked, describes, has_own_mark, is_row, tells_marks }
import ./span { Span }

// How many of a run's pages have a mark of their own, and which is the first.
pub data MarkedPages { count: Page, first: Page }

// Returns none unless the span is a run in which some pages have a mark and others have none. The
// time goes by the guest's entries in the run.
pub fn partly_marked(snapshot: Snapshot, span: Span) -> MarkedPages? {
  claim if is_row(span, snapshot) { tells_marks(result, span, snapshot) }

  :run(_, _, permissions) = span.backing else return none
  if permissions.marked.is_empty() { return none }

  entries = snapshot.guest.entries
  var at = entries.partition_point(entry => entry.end <= span.first), page = span.first
  var count: Page = 0, first: Page = 0
  while page < span.end {
    invariant span.first <= page <= span.end and 0 <= at <= entries.size
    invariant if page < span.end {
      (at == 0 or entries[at - 1].end <= page) and (at == entries.size or page < entries[at].end)
    }

    invariant if is_row(span, snapshot) { count == count_marked(snapshot, span.first, page) }
    invariant if is_row(span, snapshot) and count > 0 {
      span.first <= first < page
        and has_own_mark(snapshot, first)
        and count_marked(snapshot, span.first, first) == 0
    }

    end = min(entries[at].end, span.end)
    proof if is_row(span, snapshot) { entry_is_marked_alike(snapshot, span, at, page, end) }

    // Both stages allow the same throughout a run, so the host refuses whatever the guest adds.
    if entries[at].permissions != permissions.allowed {
      if count == 0 { first = page }
      count += end - page
    }

    (at, page) = (at + 1, end)
  }

  if 0 < count < span.pages() { MarkedPages { count, first } } else { none }
}

// The guest's entry at `at` maps the run's pages `first..end`, so all of them have a mark or none
// has.
proof fn entry_is_marked_alike(snapshot: Snapshot, span: Span, at: Int, first: Int, end: Int) {
  require is_row(span, snapshot) and span.first <= first < end <= span.end
  require 0 <= at < snapshot.guest.entries.size and end <= snapshot.guest.entries[at].end
  require at == 0 or snapshot.guest.entries[at - 1].end <= first
  claim if span.backing is :run(_, _, permissions) {
    is_marked = snapshot.guest.entries[at].permissions != permissions.allowed
    has_own_mark(snapshot, first) == is_marked
      and count_marked(snapshot, span.first, end)
        == count_marked(snapshot, span.first, first) + if is_marked { end - first } else { 0 }
  }

  if span.backing is :run(_, _, permissions) {
    entry = snapshot.guest.entries[at]
    prove describes(span, snapshot, first)
    prove covers(entry, first)
    prove every page in first..end { entry_for(snapshot.guest, page) == entry }
    prove every page in first..end {
      has_own_mark(snapshot, page) == (entry.permissions != permissions.allowed)
    } by {
      prove describes(span, snapshot, page)
    }

    range_list_join(span.first, first, end)
    prove count_marked(snapshot, first, end)
      == if entry.permissions != permissions.allowed { end - first } else { 0 }
  }
}
