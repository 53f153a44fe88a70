// Follows a region's pages through both stages, and merges them into runs and holes.
pub module

import snapshot { Snapshot }
import snapshot/page_table { Page, page_of }
import snapshot/region { Region }
import ./effective { Effective }
import ./rules { could_merge, describes, has_its_marks, includes, is_boundary, touches }
import ./span { Span }

// Returns the runs and holes of every page that the region touches, in order. The time doesn't
// go by its pages, so a region can be as large as the address space.
pub fn spans_of(snapshot: Snapshot, region: Region) -> List<Span> {
  // Each of the region's pages is in exactly one span, and no other page is in any.
  claim every page: Int {
    result.count(span => includes(span, page)) == if touches(region, page) { 1 } else { 0 }
  }

  // Frames, permissions and holes are what the tables say, for every page.
  claim every span in result {
    every page in span.first..span.end { describes(span, snapshot, page) }
  }

  // No refusal by the host is left unmarked, and no mark is made up.
  claim every span in result { has_its_marks(span, snapshot) }

  // Each span begins where the one before it ends, and couldn't be merged with it.
  claim every at in 1..result.size {
    result[at].first == result[at - 1].end and not could_merge(snapshot, result[at].first)
  }

  claim result.size > 0
    and result[0].first == region.first / 4096
    and result[result.size - 1].end == region.last / 4096 + 1

  claim never panics
  claim terminates

  end = page_of(region.last) + 1
  var spans = List<Span>(), page = page_of(region.first)
  while page < end {
    invariant page_of(region.first) <= page <= end
    invariant if spans.last() is some(last) {
      spans[0].first == page_of(region.first) and last.end == page
    } else {
      page == page_of(region.first)
    }

    invariant every other: Int {
      spans.count(span => includes(span, other))
        == if page_of(region.first) <= other < page { 1 } else { 0 }
    }

    invariant every span in spans {
      every other in span.first..span.end { describes(span, snapshot, other) }
    }

    invariant every span in spans { has_its_marks(span, snapshot) }
    invariant every at in 1..spans.size {
      spans[at].first == spans[at - 1].end and not could_merge(snapshot, spans[at].first)
    }

    decreases end - page

    piece = piece_at(snapshot, page, end)
    if edit spans.last() is some(previous) and previous.is_continued_by(piece.backing) {
      previous.extend(piece)
    } else {
      spans.push(piece)
    }

    page = piece.end
  }

  spans
}

// Returns the pages from `first` until `limit`, or until the guest's entry or the run or hole ends.
fn piece_at(snapshot: Snapshot, first: Page, limit: Page) -> Span {
  require first < limit
  claim result.first == first and result.end <= limit
  claim every page in first..result.end { describes(result, snapshot, page) }
  claim has_its_marks(result, snapshot)

  // So there are no more pieces than rows and guest entries, however often memory is mapped.
  claim result.end == limit or is_boundary(snapshot, result.end)

  guest = match snapshot.guest.look_up(first) {
    :mapped(entry) => entry
    :unmapped_until(gap_end) => return Span {
      first,
      end: min(gap_end, limit),
      backing: :guest_hole,
    }
  }

  guest_frame = guest.frame + (first - guest.first)
  end = min(guest.end, limit)
  match snapshot.host.look_up_stretch(guest_frame, guest.permissions) {
    :mapped(host) => {
      host_frame = host.frame + (guest_frame - host.first)
      Span {
        first,
        end: min(end, first + (host.end - guest_frame)),
        backing: :run(guest_frame, host_frame, Effective(guest.permissions, host.permissions)),
      }
    }
    :unmapped_until(gap_end) => Span {
      first,
      end: min(end, first + (gap_end - guest_frame)),
      backing: :host_hole(guest_frame),
    }
  }
}
