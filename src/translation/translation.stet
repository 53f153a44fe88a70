// Follows a region's pages through both stages, and merges them into runs and holes.
pub module

import snapshot { Snapshot }
import snapshot/page_table { Page, page_of }
import snapshot/region { Region }
import ./span { Span }

// Returns the runs and holes of every page that the region touches, in order. The time goes by the
// entries that it passes, and not by its pages, so a region can be as large as the address space.
pub fn spans_of(snapshot: Snapshot, region: Region) -> List<Span> {
  end = page_of(region.last) + 1
  var spans = List<Span>(), page = page_of(region.first)
  while page < end {
    piece = piece_at(snapshot, page, end)
    if edit spans.last() is some(previous) and previous.is_continued_by(piece.backing) {
      previous.end = piece.end
    } else {
      spans.push(piece)
    }

    page = piece.end
  }

  spans
}

// Returns the pages from `first` until `limit`, or until either stage reaches another entry or gap.
fn piece_at(snapshot: Snapshot, first: Page, limit: Page) -> Span {
  require first < limit

  guest = match snapshot.guest.look_up(first) {
    :mapped(entry) => entry
    :unmapped_until(gap_end) => return Span {
      first,
      end: min(gap_end, limit),
      backing: :guest_hole,
    }
  }

  guest_frame = guest.frame + (first - guest.first)
  end = min(guest.end, limit)
  match snapshot.host.look_up(guest_frame) {
    :mapped(host) => {
      host_frame = host.frame + (guest_frame - host.first)
      allowed = guest.permissions.intersection(host.permissions)
      Span {
        first,
        end: min(end, first + (host.end - guest_frame)),
        backing: :run(guest_frame, host_frame, allowed),
      }
    }
    :unmapped_until(gap_end) => Span {
      first,
      end: min(end, first + (gap_end - guest_frame)),
      backing: :host_hole(guest_frame),
    }
  }
}
