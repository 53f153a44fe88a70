// Finds the pages that a run has its marks from.
pub module

import snapshot { Snapshot }
import snapshot/page_table { Page }
import ./span { Span }

// How many of a run's pages have a mark of their own, and which is the first.
pub data MarkedPages { count: Page, first: Page }

// Returns none unless the span is a run in which some pages have a mark and others have none. The
// time goes by the guest's entries in the run.
pub fn partly_marked(snapshot: Snapshot, span: Span) -> MarkedPages? {
  :run(_, _, permissions) = span.backing else return none
  if permissions.marked.is_empty() { return none }

  entries = snapshot.guest.entries
  var at = entries.partition_point(entry => entry.end <= span.first), page = span.first
  var count: Page = 0, first: Page = 0
  while page < span.end {
    end = min(entries[at].end, span.end)

    // Both stages allow the same throughout a run, so the host refuses whatever the guest adds.
    if entries[at].permissions != permissions.allowed {
      if count == 0 { first = page }
      count += end - page
    }

    (at, page) = (at + 1, end)
  }

  if 0 < count < span.pages() { MarkedPages { count, first } } else { none }
}
