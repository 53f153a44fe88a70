// A snapshot, and the parser that src/loading.stet gives a file's lines to. README.md describes the
// format.
pub module

import ./fields
import ./format { are_by_address, is_given_by, named }
import ./page_table { Entry, Page, PageTable }
import ./permissions
import ./problem { Invalid, Problem }
import ./region { Region }
import ./table_rules { covers, entry_for, maps_a_page_twice }

part proofs/snapshot

const header = "guest-snapshot 1"

pub data Snapshot {
  regions: List<Region>,  // in order of address, with one that encloses another before it
  guest: PageTable,       // from guest-virtual pages to guest-physical ones
  host: PageTable,        // from guest-physical pages to host-physical ones
}

type EntryLine { line_number: Int, entry: Entry }

type Section = header | records | ended

// Takes a line at a time, so that a large file is never in memory as text.
pub type Parser {
  section: Section = :header,
  line_number: Int = 0,
  regions: List<Region> = [],
  guest: List<EntryLine> = [],
  host: List<EntryLine> = [],
  pub readonly accepted: ProofOnly<List<List<u8>>> = proof_only([]),  // the lines so far
}
  // The parser holds just what the lines that it has accepted give.
  claim format.are_in_order(@accepted)
  claim (@section is :header) == (@accepted.size == 0)
  claim (@section is :ended) == format.has_ended(@accepted)
  claim @regions.map(region => named(region)) == format.regions(@accepted)
  claim @guest.map(line => line.entry) == format.guest_entries(@accepted)
  claim @host.map(line => line.entry) == format.host_entries(@accepted)

pub fn Parser.new() -> Parser { Parser {} }

pub fn Parser.add_line(edit self, line: [u8]) fails Invalid {
  claim succeeds == format.may_follow(old @accepted, line)
  claim @accepted == if succeeds { old @accepted + [line] } else { old @accepted }

  // No record is taken as part of a comment or a name because of a CR.
  claim if succeeds { format.is_one_line(line) }

  @line_number += 1
  @read_line(line) catch problem { fail Invalid { line_number: @line_number, problem } }
}

pub fn Parser.finish(take self) -> Snapshot fails Invalid {
  claim succeeds == format.is_snapshot(old @accepted)
  claim if succeeds {
    is_given_by(result, old @accepted) and are_by_address(result.regions)
  }

  claim never panics

  match @section {
    :header => fail Invalid { line_number: 1, problem: :not_a_snapshot }
    :records => fail Invalid { line_number: @line_number, problem: :cut_short }
    :ended => {}
  }

  var regions = take @regions
  regions.sort_by(region => (region.first, ~region.last))
  Snapshot { regions, guest: build_table(@guest), host: build_table(@host) }
}

fn Parser.read_line(edit self, line: [u8]) {
  claim succeeds == format.may_follow(old @accepted, line)
  claim @accepted == if succeeds { old @accepted + [line] } else { old @accepted }
  claim never panics

  text = line.trim()
  if @section is :header {
    if text != header.bytes { fail header_problem(text) }
    @section = :records
  } else if text.has('\r') {
    fail Problem.stray_cr
  } else if not text.is_empty() and not text.starts_with("#") {
    if @section is :ended { fail Problem.after_end }
    match fields.split_word(text.utf8() else fail Problem.not_utf8) {
      ("region", rest) => @regions.push(parse_region(rest))
      ("guest", rest) =>
        @guest.push(EntryLine { line_number: @line_number, entry: parse_entry(rest) })
      ("host", rest) =>
        @host.push(EntryLine { line_number: @line_number, entry: parse_entry(rest) })
      ("end", "") => @section = :ended
      else => fail Problem.unknown_record
    }
  }

  @accepted = proof_only(@accepted + [line])
}

// Why a file can't begin with this line, of which the start is enough. A binary file may have a CR
// by chance, and mending that wouldn't make it a snapshot.
pub fn header_problem(line: [u8]) -> Problem {
  is_text = line.trim_partial_char().utf8() is not none
  if is_text and line.trim().has('\r') { :stray_cr } else { :not_a_snapshot }
}

fn parse_region(text: Str) -> Region {
  claim if format.region_in(text) is some(given) {
    succeeds and named(result) == given
  } else {
    fails
  }

  (address, after_address) = fields.split_word(text)
  (size, name) = fields.split_word(after_address)
  if name.is_empty() { fail Problem.bad_region }
  (first, last) = fields.byte_range(address, size)
  Region { name, first, last }
}

fn parse_entry(text: Str) -> Entry {
  claim if format.entry_in(text) is some(given) { succeeds and result == given } else { fails }

  [address, target, size, letters] = text.words().list() else fail Problem.bad_entry
  (first, end) = fields.page_range(address, size)
  (frame, _) = fields.page_range(target, size)
  allowed = permissions.parse(letters) else fail Problem.bad_permissions
  Entry { first, end, frame, permissions: allowed }
}

fn build_table(lines: [EntryLine]) -> PageTable {
  claim fails == maps_a_page_twice(lines.map(line => line.entry))
  claim if succeeds {
    is_permutation(result.entries, lines.map(line => line.entry))
  }

  PageTable(lines.map(line => line.entry)) catch overlap {
    culprit = lines.last_where(line => line.entry.first <= overlap.page < line.entry.end)
      else panic("a page that's mapped twice has an entry")
    fail Invalid { line_number: culprit.line_number, problem: :mapped_twice }
  }
}
