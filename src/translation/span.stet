// A run or a hole: consecutive guest-virtual pages that are backed in the same way.
pub module

import snapshot/page_table { Page }
import snapshot/permissions { Permissions }

// The frames are those of a span's first page, and each later page has the next ones.
pub type Backing =
  | run(guest_frame: Page, host_frame: Page, permissions: Permissions)
  | host_hole(guest_frame: Page)  // The guest maps these pages, but the host doesn't back them.
  | guest_hole

// The pages are `first..end`.
pub data Span { first: Page, end: Page, backing: Backing } where first < end

pub fn Span.pages(self) -> Page { @end - @first }

// Returns whether a span that follows this one, with the backing `next`, belongs in it.
internal fn Span.is_continued_by(self, next: Backing) -> Bool {
  match (@backing, next) {
    (:run(guest, host, allowed), :run(next_guest, next_host, next_allowed)) =>
      next_guest == guest + @pages() and next_host == host + @pages() and next_allowed == allowed
    (:host_hole(guest), :host_hole(next_guest)) => next_guest == guest + @pages()
    (:guest_hole, :guest_hole) => true
    else => false
  }
}
