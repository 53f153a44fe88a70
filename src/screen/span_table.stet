// Writes runs and holes as the rows of a table. Half of an address would mislead, so a terminal
// that's too narrow for the table gets each span on several lines.
import snapshot/page_table { Page, first_address, page_bytes }
import translation/span { Span }
import ./notation { address_digits, hole, lacking, not_backed, not_mapped }
import ./reading

part proofs/span_table

const gap = "  "
const virtual_title = "Guest virtual"
const guest_title = "Guest physical"
const host_title = "Host physical"
const size_title = "Size"
const permissions_title = "Perm"
const min_physical_digits = 8
internal const stacked_lines = 3

// The widths that fit all of a region's spans, so that nothing shifts as the user scrolls.
internal data Layout {
  size_width: Int = size_title.size,
  guest_digits: Int = min_physical_digits,
  host_digits: Int = min_physical_digits,
}

internal fn Layout.fitting(spans: [Span]) -> Layout {
  var layout = Layout {}
  for span in spans {
    layout.size_width = max(layout.size_width, notation.pages_size(span.pages()).size)
    if span.backing is :run(frame, _, _) | :host_hole(frame) {
      layout.guest_digits = max(layout.guest_digits, last_address(frame, span).hex(1).size)
    }

    if span.backing is :run(_, frame, _) {
      layout.host_digits = max(layout.host_digits, last_address(frame, span).hex(1).size)
    }
  }

  layout
}

// Every row is as wide as this.
internal fn Layout.heading(self) -> Text {
  @join(virtual_title, size_title, guest_title, host_title, permissions_title)
}

internal fn Layout.row(self, span: Span) -> Text {
  claim reading.is_row_of(span, result)

  cells = @cells(span)
  proof words_of_cells(cells, span)
  @join(cells.virtual, cells.size, cells.guest, cells.host, cells.permissions)
}

internal fn Layout.stacked(self, span: Span) -> List<Text> {
  claim reading.are_lines_of(span, result)

  cells = @cells(span)
  proof words_of_cells(cells, span)
  [
    [cells.virtual, cells.size, cells.permissions].join(gap),
    "{gap}guest {cells.guest}",
    "{gap}host  {cells.host}",
  ]
}

type Cells { virtual: Text, size: Text, guest: Text, host: Text, permissions: Text }

fn Layout.cells(self, span: Span) -> Cells {
  claim reading.are_cells_of(
    span, result.virtual, result.size, result.guest, result.host, result.permissions,
  )

  (guest, host, permissions) = match span.backing {
    :run(guest_frame, host_frame, effective) => (
      range_text(guest_frame, span, @guest_digits),
      range_text(host_frame, span, @host_digits),
      notation.permissions_text(effective),
    )
    :host_hole(guest_frame) => (range_text(guest_frame, span, @guest_digits), not_backed, hole)
    :guest_hole => (not_mapped, lacking, hole)
  }

  virtual = notation.address_text(first_address(span.first))
  Cells { virtual, size: notation.pages_size(span.pages()), guest, host, permissions }
}

fn Layout.join(self, virtual: Str, size: Str, guest: Str, host: Str, permissions: Str) -> Text {
  claim result.word_list()
    == virtual.word_list()
      + size.word_list()
      + guest.word_list()
      + host.word_list()
      + permissions.word_list()

  padded = [
    virtual.pad_end(address_digits),
    size.pad_start(@size_width),
    guest.pad_end(2 * @guest_digits + 1),
    host.pad_end(2 * @host_digits + 1),
    permissions.pad_end(permissions_title.size),
  ]
  proof padding_keeps_words(virtual, address_digits)
  proof padding_keeps_words(size, @size_width)
  proof padding_keeps_words(guest, 2 * @guest_digits + 1)
  proof padding_keeps_words(host, 2 * @host_digits + 1)
  proof padding_keeps_words(permissions, permissions_title.size)
  proof joining_keeps_words(padded)
  padded.join(gap)
}

// The last byte of the span's pages, if they're placed at `frame`.
fn last_address(frame: Page, span: Span) -> u64 { u64(i128(frame + span.pages()) * page_bytes - 1) }

fn range_text(frame: Page, span: Span, digits: Int) -> Text {
  claim reading.is_range(result, frame, span)

  "{first_address(frame).hex(digits)}-{last_address(frame, span).hex(digits)}"
}
