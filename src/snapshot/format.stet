// What the lines of a snapshot mean, as README.md gives them. Only claims use this, and it calls
// none of the code that it judges.
pub module

import ./page_table { Entry }
import ./region { Region }
import ./snapshot { Snapshot }
import ./table_rules { maps_a_page_twice }
import ./words

pub spec data Named { name: List<u8>, first: Int, last: Int }

pub spec type Line = header | ignored | region(Named) | guest(Entry) | host(Entry) | end | malformed

// Cuts a text at its first space or tab, and drops the white space there.
pub spec fn cut(text: [u8]) -> ([u8], [u8]) {
  at = text.find_in(ascii_set(" \t")) else return (text, [])
  (text[..at], text[at..].trim_start_chars(ascii_set(" \t\n\r\x0c")))
}

// ADDRESS SIZE NAME
pub spec fn region_in(text: [u8]) -> Named? {
  (address, rest) = cut(text)
  (size, name) = cut(rest)
  bytes = try words.range(address, size)
  if name.size > 0 { Named { name, first: bytes.first, last: bytes.end - 1 } } else { none }
}

// ADDRESS TARGET SIZE PERMISSIONS
pub spec fn entry_in(text: [u8]) -> Entry? {
  [address, target, size, permissions] = text.word_list() else return none
  source = try words.whole_pages(address, size)
  Entry {
    first: source.first / 4096,
    end: source.end / 4096,
    frame: (try words.whole_pages(target, size)).first / 4096,
    permissions: try words.permissions(permissions),
  }
}

pub spec fn meaning(line: [u8]) -> Line {
  text = line.trim()
  if text.has('\r') { return :malformed }
  if text == "guest-snapshot 1" { return :header }
  if text.size == 0 or text[0] == '#' { return :ignored }
  if not is_utf8(text) { return :malformed }

  (keyword, rest) = cut(text)
  if keyword == "region" and region_in(rest) is some(region) { return :region(region) }
  if keyword == "guest" and entry_in(rest) is some(entry) { return :guest(entry) }
  if keyword == "host" and entry_in(rest) is some(entry) { return :host(entry) }
  if keyword == "end" and rest.size == 0 { :end } else { :malformed }
}

// A reader who took each CR for a line break would still see only one line with anything on it.
pub spec fn is_one_line(line: [u8]) -> Bool {
  every at in 0..line.size {
    if line[at] == '\r' {
      line[..at].all(byte => byte.is_space()) or line[at..].all(byte => byte.is_space())
    }
  }
}

pub spec fn has_ended(lines: [[u8]]) -> Bool { lines.any(line => meaning(line) is :end) }

pub spec fn may_follow(earlier: [[u8]], line: [u8]) -> Bool {
  match meaning(line) {
    :header => earlier.size == 0
    :ignored => earlier.size > 0
    :region(_) | :guest(_) | :host(_) | :end => earlier.size > 0 and not has_ended(earlier)
    :malformed => false
  }
}

// These lines could be the start of a snapshot.
pub spec fn are_in_order(lines: [[u8]]) -> Bool {
  every at in 0..lines.size { may_follow(lines[..at], lines[at]) }
}

pub spec fn regions(lines: [[u8]]) -> List<Named> {
  lines.flat_map(line => if meaning(line) is :region(region) { [region] } else { [] })
}

pub spec fn guest_entries(lines: [[u8]]) -> List<Entry> {
  lines.flat_map(line => if meaning(line) is :guest(entry) { [entry] } else { [] })
}

pub spec fn host_entries(lines: [[u8]]) -> List<Entry> {
  lines.flat_map(line => if meaning(line) is :host(entry) { [entry] } else { [] })
}

pub spec fn is_snapshot(lines: [[u8]]) -> Bool {
  are_in_order(lines)
    and has_ended(lines)
    and not maps_a_page_twice(guest_entries(lines))
    and not maps_a_page_twice(host_entries(lines))
}

pub spec fn named(region: Region) -> Named {
  Named { name: region.name, first: region.first, last: region.last }
}

// The snapshot has just the regions and entries that these lines give.
pub spec fn is_given_by(snapshot: Snapshot, lines: [[u8]]) -> Bool {
  is_permutation(snapshot.regions.map(region => named(region)), regions(lines))
    and is_permutation(snapshot.guest.entries, guest_entries(lines))
    and is_permutation(snapshot.host.entries, host_entries(lines))
}

pub spec fn are_by_address(regions: [Region]) -> Bool {
  every at in 1..regions.size {
    (before, after) = (regions[at - 1], regions[at])
    before.first < after.first or before.first == after.first and before.last >= after.last
  }
}
