import snapshot/page_table { page_count }
import snapshot/permissions { Permissions }
import translation/effective { Effective }

const reading_alone = Permissions { is_readable: true, is_writable: false, is_executable: false }
const read_only = Effective(guest: reading_alone, host: reading_alone)

test "the columns line up, and a range ends at its last byte" {
  spans = [
    Span { first: 1, end: 514, backing: :run(0x10, 0xfff00, read_only) },
    Span { first: 514, end: 515, backing: :host_hole(0x20) },
    Span { first: 515, end: 517, backing: :guest_hole },
  ]
  layout = Layout.fitting(spans)
  expect [layout.heading()] + spans.map(span => layout.row(span)) == [
    "Guest virtual      Size  Guest physical     Host physical        Perm",
    "0000000000001000  2052K  00010000-00210fff  0fff00000-100100fff  r-- ",
    "0000000000202000     4K  00020000-00020fff  not backed           hole",
    "0000000000203000     8K  not mapped         -                    hole",
  ]
}

test "a span can reach the top of every address space" {
  span = Span { first: 0, end: page_count, backing: :run(0, 0, read_only) }
  expect Layout.fitting([span]).stacked(span) == [
    "0000000000000000  16777216T  r--",
    "  guest 0000000000000000-ffffffffffffffff",
    "  host  0000000000000000-ffffffffffffffff",
  ]
}

test "a run's row has its exact addresses" (
  first: u32,
  guest_frame: u32,
  host_frame: u32,
  extra: u32,
) {
  pages = Int(extra) + 1
  span = Span { first, end: first + pages, backing: :run(guest_frame, host_frame, read_only) }
  layout = Layout.fitting([span])
  row = layout.row(span)
  words = row.replace("-", " ").words().list().map(word => word.bytes.parse_digits(16))
  (guest, host) = (Int(guest_frame) * 4096, Int(host_frame) * 4096)
  expect row.size == layout.heading().size and words[0] == Int(first) * 4096
  expect words[2] == guest and words[3] == guest + pages * 4096 - 1
  expect words[4] == host and words[5] == host + pages * 4096 - 1
}
