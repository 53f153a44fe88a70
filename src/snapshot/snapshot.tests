import ./permissions { Permissions }
import ./samples { snapshot_of }
import ./whole_text { parse }

fn summary(entry: Entry) -> Text {
  "{entry.first.hex(1)}..{entry.end.hex(1)} to {entry.frame.hex(1)} {entry.permissions.letters()}"
}

test "a region's name is the rest of its line" {
  expect snapshot_of("  region\t0x1010  16   heap #2  (café) ").regions
    == [Region { name: "heap #2  (café)", first: 0x1010, last: 0x101f }]
}

test "comments, blank lines and CR LF are allowed" {
  expect parse("guest-snapshot 1\r\n\r\n # note\r\nregion 0x0 1 a\r\nend\r\n# done").regions.size
    == 1
}

test "regions are put in order of address, outer before inner, and ties keep the file's order" {
  found = snapshot_of("""
    region 0xffff800000000000 4K high
    region 0x1000 4K inner
    region 0x1000 4K alias
    region 0x1000 8K outer
    """)
  expect found.regions.map(region => region.name) == ["outer", "inner", "alias", "high"]
}

test "a file of another kind or version is refused" {
  expect parse(each("", "ELF", "guest-snapshot 2\nend", "guest-snapshot 10\nend")) fails Invalid {
    line_number: 1,
    problem: :not_a_snapshot,
  }
}

test "a malformed line is refused, with its number" {
  (record, problem) = each(
    ("regions 0x0 1 a", Problem.unknown_record),
    ("end now", Problem.unknown_record),
    ("region 0x0 4K", Problem.bad_region),
    ("region 0 4K a", Problem.bad_address),
    ("region 0x0 0 a", Problem.bad_size),
    ("guest 0x0 0x0 4K", Problem.bad_entry),
    ("host 0x0 0x0 4K rwx # note", Problem.bad_entry),
    ("guest 0x0 0x0 4K rw", Problem.bad_permissions),
    ("guest 0x800 0x0 2K rwx", Problem.unaligned),
    ("guest 0x0 0x800 4K rwx", Problem.unaligned),
    ("host 0x0 0x0 4097 rwx", Problem.unaligned),
    ("guest 0xfffffffffffff000 0x0 8K rwx", Problem.past_the_top),
    ("host 0x0 0xfffffffffffff000 8K rwx", Problem.past_the_top),
  )
  expect snapshot_of("# note\n{record}") fails Invalid { line_number: 3, problem }
}

test "each entry goes into its own stage's table" {
  found = snapshot_of("""
    host 0x200000 0x40000000 2M r-x
    guest 0xfffffffffffff000 0x5000 4K rw-
    guest 0x200000 0x5000 8K ---
    """)
  expect found.guest.entries.map(summary)
    == ["200..202 to 5 ---", "fffffffffffff..10000000000000 to 5 rw-"]
  expect found.host.entries.map(summary) == ["200..400 to 40000 r-x"]
}

test "a page that one table maps twice is refused, at the later line" {
  stage = each("guest", "host")
  (one, other) = each(("0x0 0x0 2M", "0x1000 0x1000 4K"), ("0x1ff000 0x0 4K", "0x0 0x0 2M"))
  expect snapshot_of(
    "{stage} {one} rwx\n{stage} {other} rwx\n{stage} 0x400000 0x0 4K rwx"
  ) fails Invalid { line_number: 3, problem: :mapped_twice }
}

test "a record after the end is refused" {
  expect snapshot_of("end\nregion 0x0 1 a") fails Invalid { line_number: 3, problem: :after_end }
}

test "a name that isn't UTF-8 is refused" {
  var parser = Parser.new()
  parser.add_line("guest-snapshot 1")
  expect parser.add_line(concat(["region 0x0 1 ", [0xff]])) fails Invalid {
    line_number: 2,
    problem: :not_utf8,
  }
}

test "a snapshot that's cut short at any byte is refused" {
  whole = "guest-snapshot 1\nregion 0x0 4K the end\nguest 0x0 0x0 4K rwx\nhost 0x0 0x0 4K rwx\nend"
  expect parse(whole) succeeds
  for size in 0..whole.size { expect parse(whole[..size]) fails Invalid { .. } }
}

// The rest writes snapshots from drawn values, in every spelling that the format allows.
table Unit | bytes: Int | suffix: Str {
  byte     | 1          | ""
  kibibyte | 1 << 10    | "K"
  mebibyte | 1 << 20    | "M"
  gibibyte | 1 << 30    | "G"
  tebibyte | 1 << 40    | "T"
}

// Where an address lies. Drawn numbers lean toward 0, so they'd seldom reach these by themselves.
table Zone | first_page: Int {
  low      | 0
  above_4g | 0x10_0000
  user     | 0x7_f3a1_0000
  kernel   | 0xf_fff8_8800_0000
  top      | 0xf_ffff_ffff_0000
}

type Place = in_zone(Zone, u16) | anywhere(u64)
type Amount = Int where 1 <= it <= 5000
type Stage = guest | host
data Spelling { is_hex_size: Bool, is_upper: Bool, is_padded: Bool, has_tabs: Bool, has_cr: Bool }

data Record { kind: Kind, place: Place, amount: Amount, unit: Unit, spelling: Spelling }

type Kind = region(u8) | entry(Stage, Place, Permissions) | comment

const names: [Str] = ["heap", "end", "# 2", "café  au\tlait", "guest 0x0 0x0 4K rwx", "4K"]

fn Place.page(self) -> Int {
  match self {
    :in_zone(zone, offset) => zone.first_page + offset
    :anywhere(number) => Int(number % (1 << 52))
  }
}

// A region may begin inside a page.
fn Record.first_byte(self) -> i128 {
  i128(@place.page()) * 4096 + if @kind is :region(offset) { Int(offset) * 16 } else { 0 }
}

// How many of its unit the size has. An entry's size has to be whole pages.
fn Record.count(self) -> Int {
  if @kind is :region(_) { @amount } else { @amount * max(4096 / @unit.bytes, 1) }
}

fn Record.bytes(self) -> Int { @count() * @unit.bytes }

fn Spelling.hex(self, number: i128) -> Text {
  digits = u64(number).hex(if @is_padded { 20 } else { 1 })
  "0x{if @is_upper { digits.upper_ascii() } else { digits }}"
}

fn Record.line(self) -> Text {
  address = @spelling.hex(@first_byte())
  size = if @spelling.is_hex_size { @spelling.hex(@bytes()) } else { "{@count()}{@unit.suffix}" }
  words: List<Text> = match @kind {
    :region(choice) => ["region", address, size, names[Int(choice) % names.size]]
    :comment => ["#guest", address, address, size, "rwx"]
    :entry(stage, target, allowed) => [
      stage.name,
      address,
      @spelling.hex(i128(target.page()) * 4096),
      size,
      (if allowed.is_readable { "r" } else { "-" })
        + (if allowed.is_writable { "w" } else { "-" })
        + (if allowed.is_executable { "x" } else { "-" }),
    ]
  }

  (gap, margin) = if @spelling.has_tabs { ("\t ", "\t") } else { (" ", "") }
  "{margin}{words.join(gap)}{margin}{if @spelling.has_cr { "\r" } else { "" }}"
}

// Returns why the record can't follow these ones, or none if it can.
fn Record.objection(self, earlier: [Record]) -> Problem? {
  if @kind is :comment { return none }
  (first, end) = (@first_byte(), @first_byte() + @bytes())
  if end > i128(1) << 64 { return :past_the_top }
  :entry(stage, target, _) = @kind else return none
  if target.page() + @bytes() / 4096 > 1 << 52 { return :past_the_top }
  is_taken = earlier.any(
    other => other.kind is :entry(other_stage, _, _)
      and other_stage == stage
      and other.first_byte() < end
      and first < other.first_byte() + other.bytes()
  )
  if is_taken { :mapped_twice } else { none }
}

fn entries_in(records: [Record], stage: Stage) -> List<Entry> {
  var entries = List<Entry>()
  for record in records {
    if record.kind is :entry(its_stage, target, allowed) and its_stage == stage {
      first = record.place.page()
      end = first + record.bytes() / 4096
      entries.push(Entry { first, end, frame: target.page(), permissions: allowed })
    }
  }

  entries.sorted_by(entry => entry.first)
}

fn regions_in(records: [Record]) -> List<Region> {
  var regions = List<Region>()
  for record in records {
    :region(choice) = record.kind else continue
    (first, last) = (u64(record.first_byte()), u64(record.first_byte() + record.bytes() - 1))
    at = regions.count(other => other.first < first or other.first == first and other.last >= last)
    regions.insert(at, Region { name: names[Int(choice) % names.size], first, last })
  }

  regions
}

fn parse_drawn(records: [Record]) -> Snapshot {
  snapshot_of(records.map(record => record.line()).join("\n"))
}

test "a snapshot holds just what its lines give, and one bad record gets it refused" (
  drawn: List<Record>,
) {
  var records = List<Record>()
  for record in drawn {
    if record.objection(records) is some(problem) {
      expect parse_drawn(records + [record]) fails Invalid {
        line_number: records.size + 2,
        problem,
      }
    } else {
      records.push(record)
    }
  }

  found = parse_drawn(records)
  expect found.guest.entries == entries_in(records, :guest)
  expect found.host.entries == entries_in(records, :host)
  expect found.regions == regions_in(records)
}

table Break | spelled: Str      | ends_line: Bool {
  lf        | "\n"              | true
  cr_lf     | "\r\n"            | true
  padded    | "\r \x0c\r\n\r\t" | true
  cr        | "\r"              | false
  padded_cr | " \r\r\x0c"       | false
}

test "records are all read, or else refused at the first CR that joins two of them" (
  drawn: List<(Record, Break)>,
) {
  var text = "guest-snapshot 1\n", records = List<Record>(), stray_at: Int? = none
  for (record, line_break) in drawn {
    if record.objection(records) is not none { continue }
    records.push(record)
    text.add(record.line() + line_break.spelled)
    if not line_break.ends_line and stray_at is none { stray_at = records.size + 1 }
  }

  found = parse(text + "end") catch invalid {
    expect invalid.line_number == stray_at and "{invalid}".contains("stray CR")
    return
  }

  expect found.guest.entries == entries_in(records, :guest)
  expect found.host.entries == entries_in(records, :host)
  expect found.regions == regions_in(records) and stray_at is none
}
