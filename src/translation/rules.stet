// What the runs and holes have to say, a page at a time. Only claims use this, and it calls none of
// the code that it judges.
pub module

import snapshot { Snapshot }
import snapshot/page_table { PageTable }
import snapshot/permissions { Access }
import snapshot/region { Region }
import snapshot/table_rules { entry_for }
import ./marks { MarkedPages }
import ./span { Span }

pub spec fn touches(region: Region, page: Int) -> Bool {
  page * 4096 <= region.last and region.first < (page + 1) * 4096
}

pub spec fn includes(span: Span, page: Int) -> Bool { span.first <= page < span.end }

pub spec fn frame_for(table: PageTable, page: Int) -> Int? {
  entry = try entry_for(table, page)
  entry.frame + (page - entry.first)
}

pub spec fn host_frame_for(snapshot: Snapshot, page: Int) -> Int? {
  frame_for(snapshot.host, try frame_for(snapshot.guest, page))
}

pub spec fn grants(table: PageTable, page: Int, access: Access) -> Bool {
  entry_for(table, page) is some(entry) and entry.permissions.allows(access)
}

pub spec fn both_grant(snapshot: Snapshot, page: Int, access: Access) -> Bool {
  grants(snapshot.guest, page, access)
    and frame_for(snapshot.guest, page) is some(frame)
    and grants(snapshot.host, frame, access)
}

pub spec fn only_host_refuses(snapshot: Snapshot, page: Int, access: Access) -> Bool {
  grants(snapshot.guest, page, access) and not both_grant(snapshot, page, access)
}

// A run is marked for an access exactly when only the host refuses it on one of the run's pages.
pub spec fn has_its_marks(span: Span, snapshot: Snapshot) -> Bool {
  :run(_, _, effective) = span.backing else return true
  every access: Access {
    effective.marked.allows(access)
      == any page in span.first..span.end { only_host_refuses(snapshot, page, access) }
  }
}

// The page would show a `!` if it were a run by itself.
pub spec fn has_own_mark(snapshot: Snapshot, page: Int) -> Bool {
  host_frame_for(snapshot, page) is not none
    and any access: Access { only_host_refuses(snapshot, page, access) }
}

pub spec fn count_marked(snapshot: Snapshot, first: Int, end: Int) -> Int {
  range_list(first, end).count(page => has_own_mark(snapshot, page))
}

// The span says of this page just what the two tables do.
pub spec fn describes(span: Span, snapshot: Snapshot, page: Int) -> Bool {
  offset = page - span.first
  match span.backing {
    :run(guest_frame, host_frame, effective) => frame_for(snapshot.guest, page)
        == guest_frame + offset
      and host_frame_for(snapshot, page) == host_frame + offset
      and every access: Access {
        effective.allowed.allows(access) == both_grant(snapshot, page, access)
      }
    :host_hole(guest_frame) => frame_for(snapshot.guest, page) == guest_frame + offset
      and host_frame_for(snapshot, page) is none
    :guest_hole => frame_for(snapshot.guest, page) is none
  }
}

pub spec fn is_row(span: Span, snapshot: Snapshot) -> Bool {
  has_its_marks(span, snapshot)
    and every page in span.first..span.end { describes(span, snapshot, page) }
}

// There's an answer just when some of the span's pages have a mark and others have none.
pub spec fn tells_marks(answer: MarkedPages?, span: Span, snapshot: Snapshot) -> Bool {
  count = count_marked(snapshot, span.first, span.end)
  marked = answer else return count == 0 or count == span.end - span.first
  0 < count < span.end - span.first
    and marked.count == count
    and span.first <= marked.first < span.end
    and has_own_mark(snapshot, marked.first)
    and count_marked(snapshot, span.first, marked.first) == 0
}

pub spec fn is_next(before: Int?, after: Int?) -> Bool {
  if before is some(frame) { after == frame + 1 } else { after is none }
}

// This page and the one before it could be in one run or hole.
pub spec fn could_merge(snapshot: Snapshot, page: Int) -> Bool {
  is_next(frame_for(snapshot.guest, page - 1), frame_for(snapshot.guest, page))
    and is_next(host_frame_for(snapshot, page - 1), host_frame_for(snapshot, page))
    and every access: Access {
      both_grant(snapshot, page - 1, access) == both_grant(snapshot, page, access)
    }
}

// A row or one of the guest's entries begins at this page.
pub spec fn is_boundary(snapshot: Snapshot, page: Int) -> Bool {
  not could_merge(snapshot, page) or snapshot.guest.entries.any(entry => entry.first == page)
}
