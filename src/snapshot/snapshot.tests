fn parse_records(records: Str) -> Snapshot { parse("guest-snapshot 1\n{records}\nend\n") }

fn summary(entry: Entry) -> Text {
  "{entry.first.hex(1)}..{entry.end.hex(1)} to {entry.frame.hex(1)} {entry.permissions.letters()}"
}

test "a region's name is the rest of its line" {
  expect parse_records("  region\t0x1010  16   heap #2  (café) ").regions
    == [Region { name: "heap #2  (café)", first: 0x1010, last: 0x101f }]
}

test "comments, blank lines and CR LF are allowed" {
  expect parse("guest-snapshot 1\r\n\r\n # note\r\nregion 0x0 1 a\r\nend\r\n# done").regions.size
    == 1
}

test "regions are put in order of address, outer before inner, and ties keep the file's order" {
  found = parse_records("""
    region 0xffff800000000000 4K high
    region 0x1000 4K inner
    region 0x1000 4K alias
    region 0x1000 8K outer
    """)
  expect found.regions.map(region => region.name) == ["outer", "inner", "alias", "high"]
}

test "a file of another kind or version is refused" {
  expect parse(each("", "ELF", "guest-snapshot 2\nend", "guest-snapshot 10\nend")) fails Invalid {
    line_number: 1,
    problem: :not_a_snapshot,
  }
}

test "a malformed line is refused, with its number" {
  (record, problem) = each(
    ("regions 0x0 1 a", Problem.unknown_record),
    ("end now", Problem.unknown_record),
    ("region 0x0 4K", Problem.bad_region),
    ("region 0 4K a", Problem.bad_address),
    ("region 0x0 0 a", Problem.bad_size),
    ("guest 0x0 0x0 4K", Problem.bad_entry),
    ("host 0x0 0x0 4K rwx # note", Problem.bad_entry),
    ("guest 0x0 0x0 4K rw", Problem.bad_permissions),
    ("guest 0x800 0x0 2K rwx", Problem.unaligned),
    ("guest 0x0 0x800 4K rwx", Problem.unaligned),
    ("host 0x0 0x0 4097 rwx", Problem.unaligned),
    ("guest 0xfffffffffffff000 0x0 8K rwx", Problem.past_the_top),
    ("host 0x0 0xfffffffffffff000 8K rwx", Problem.past_the_top),
  )
  expect parse_records("# note\n{record}") fails Invalid { line_number: 3, problem }
}

test "each entry goes into its own stage's table" {
  found = parse_records("""
    host 0x200000 0x40000000 2M r-x
    guest 0xfffffffffffff000 0x5000 4K rw-
    guest 0x200000 0x5000 8K ---
    """)
  expect found.guest.entries.map(summary)
    == ["200..202 to 5 ---", "fffffffffffff..10000000000000 to 5 rw-"]
  expect found.host.entries.map(summary) == ["200..400 to 40000 r-x"]
}

test "a page that one table maps twice is refused, at the later line" {
  stage = each("guest", "host")
  (one, other) = each(("0x0 0x0 2M", "0x1000 0x1000 4K"), ("0x1ff000 0x0 4K", "0x0 0x0 2M"))
  expect parse_records(
    "{stage} {one} rwx\n{stage} {other} rwx\n{stage} 0x400000 0x0 4K rwx"
  ) fails Invalid { line_number: 3, problem: :mapped_twice }
}

test "a record after the end is refused" {
  expect parse_records("end\nregion 0x0 1 a") fails Invalid { line_number: 3, problem: :after_end }
}

test "a name that isn't UTF-8 is refused" {
  var parser = Parser.new()
  parser.add_line("guest-snapshot 1")
  expect parser.add_line(concat(["region 0x0 1 ", [0xff]])) fails Invalid {
    line_number: 2,
    problem: :not_utf8,
  }
}

test "a snapshot that's cut short at any byte is refused" {
  whole = "guest-snapshot 1\nregion 0x0 4K the end\nguest 0x0 0x0 4K rwx\nhost 0x0 0x0 4K rwx\nend"
  expect parse(whole) succeeds
  for size in 0..whole.size { expect parse(whole[..size]) fails Invalid { .. } }
}
