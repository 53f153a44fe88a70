// Reads the snapshot format, which README.md describes.
pub module

import ./fields
import ./page_table { Entry, PageTable }
import ./permissions
import ./problem { Invalid, Problem }
import ./region { Region }

const header = "guest-snapshot 1"

pub data Snapshot {
  regions: List<Region>,  // in order of address, with one that encloses another before it
  guest: PageTable,       // from guest-virtual pages to guest-physical ones
  host: PageTable,        // from guest-physical pages to host-physical ones
}

type EntryLine { line_number: Int, entry: Entry }

type Section = header | records | ended

// Takes a line at a time, so that a large file is never in memory as text.
pub type Parser {
  section: Section = :header,
  line_number: Int = 0,
  regions: List<Region> = [],
  guest: List<EntryLine> = [],
  host: List<EntryLine> = [],
}

pub fn Parser.new() -> Parser { Parser {} }

pub fn Parser.add_line(edit self, line: [u8]) fails Invalid {
  @line_number += 1
  @read_line(line.trim()) catch problem { fail Invalid { line_number: @line_number, problem } }
}

pub fn Parser.finish(take self) -> Snapshot fails Invalid {
  match @section {
    :header => fail Invalid { line_number: 1, problem: :not_a_snapshot }
    :records => fail Invalid { line_number: @line_number, problem: :cut_short }
    :ended => {}
  }

  var regions = take @regions
  regions.sort_by(region => (region.first, ~region.last))
  Snapshot { regions, guest: build_table(@guest), host: build_table(@host) }
}

pub fn parse(text: Str) -> Snapshot fails Invalid {
  var parser = Parser.new()
  for line in text.lines() { parser.add_line(line) }
  parser.finish()
}

fn Parser.read_line(edit self, line: [u8]) {
  if @section is :header {
    if line != header.bytes { fail Problem.not_a_snapshot }
    @section = :records
    return
  }

  if line.is_empty() or line.starts_with("#") { return }
  if @section is :ended { fail Problem.after_end }

  match fields.split_word(line.utf8() else fail Problem.not_utf8) {
    ("region", rest) => @regions.push(parse_region(rest))
    ("guest", rest) =>
      @guest.push(EntryLine { line_number: @line_number, entry: parse_entry(rest) })
    ("host", rest) => @host.push(EntryLine { line_number: @line_number, entry: parse_entry(rest) })
    ("end", "") => @section = :ended
    else => fail Problem.unknown_record
  }
}

fn parse_region(text: Str) -> Region {
  (address, after_address) = fields.split_word(text)
  (size, name) = fields.split_word(after_address)
  if name.is_empty() { fail Problem.bad_region }
  (first, last) = fields.byte_range(address, size)
  Region { name, first, last }
}

fn parse_entry(text: Str) -> Entry {
  [address, target, size, letters] = text.words().list() else fail Problem.bad_entry
  (first, end) = fields.page_range(address, size)
  (frame, _) = fields.page_range(target, size)
  allowed = permissions.parse(letters) else fail Problem.bad_permissions
  Entry { first, end, frame, permissions: allowed }
}

fn build_table(lines: [EntryLine]) -> PageTable {
  PageTable(lines.map(line => line.entry)) catch overlap {
    culprit = lines.last_where(line => line.entry.first <= overlap.page < line.entry.end)
      else panic("a page that's mapped twice has an entry")
    fail Invalid { line_number: culprit.line_number, problem: :mapped_twice }
  }
}
