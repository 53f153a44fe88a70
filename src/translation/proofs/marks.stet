// Why a run's marked pages can be counted an entry at a time.
part of marks

// The guest's entry at `at` maps the run's pages `first..end`, so all of them have a mark or none
// has.
proof fn entry_is_marked_alike(snapshot: Snapshot, span: Span, at: Int, first: Int, end: Int) {
  require is_row(span, snapshot) and span.first <= first < end <= span.end
  require 0 <= at < snapshot.guest.entries.size and end <= snapshot.guest.entries[at].end
  require at == 0 or snapshot.guest.entries[at - 1].end <= first
  claim if span.backing is :run(_, _, effective) {
    is_marked = snapshot.guest.entries[at].permissions != effective.allowed
    has_own_mark(snapshot, first) == is_marked
      and count_marked(snapshot, span.first, end)
        == count_marked(snapshot, span.first, first) + if is_marked { end - first } else { 0 }
  }

  if span.backing is :run(_, _, effective) {
    entry = snapshot.guest.entries[at]
    prove describes(span, snapshot, first)
    prove covers(entry, first)
    prove every page in first..end { entry_for(snapshot.guest, page) == entry }
    prove every page in first..end {
      has_own_mark(snapshot, page) == (entry.permissions != effective.allowed)
    } by {
      prove describes(span, snapshot, page)
    }

    range_list_join(span.first, first, end)
    prove count_marked(snapshot, first, end)
      == if entry.permissions != effective.allowed { end - first } else { 0 }
  }
}
