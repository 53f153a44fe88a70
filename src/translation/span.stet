// A run or a hole: consecutive guest-virtual pages that are backed in the same way.
pub module

import snapshot/page_table { Page }
import ./effective { Effective }

// The frames are those of a span's first page, and each later page has the next ones.
pub type Backing =
  | run(guest_frame: Page, host_frame: Page, effective: Effective)
  | host_hole(guest_frame: Page)  // The guest maps these pages, but the host doesn't back them.
  | guest_hole

// The pages are `first..end`.
pub data Span { first: Page, end: Page, backing: Backing } where first < end

pub fn Span.pages(self) -> Page { @end - @first }

// Returns whether a span that follows this one, with the backing `next`, belongs in it. Marks
// don't keep two runs apart.
internal fn Span.is_continued_by(self, next: Backing) -> Bool {
  match (@backing, next) {
    (:run(guest, host, ours), :run(next_guest, next_host, theirs)) => next_guest == guest + @pages()
      and next_host == host + @pages()
      and theirs.allowed == ours.allowed
    (:host_hole(guest), :host_hole(next_guest)) => next_guest == guest + @pages()
    (:guest_hole, :guest_hole) => true
    else => false
  }
}

// Takes in a span that continues this one, along with its marks.
internal fn Span.extend(edit self, next: Span) {
  @end = next.end
  if next.backing is :run(_, _, added) and edit @backing is :run(_, _, effective) {
    effective.marked = effective.marked.union(added.marked)
  }
}
