fn parse_records(records: Str) -> Snapshot { parse("guest-snapshot 1\n{records}\nend\n") }

test "a region's name is the rest of its line" {
  expect parse_records("  region\t0x1010  16   heap #2  (café) ").regions
    == [Region { name: "heap #2  (café)", first: 0x1010, last: 0x101f }]
}

test "comments, blank lines and CR LF are allowed" {
  expect parse("guest-snapshot 1\r\n\r\n # note\r\nregion 0x0 1 a\r\nend\r\n# done").regions.size
    == 1
}

test "regions are put in order of address, outer before inner, and ties keep the file's order" {
  found = parse_records("""
    region 0xffff800000000000 4K high
    region 0x1000 4K inner
    region 0x1000 4K alias
    region 0x1000 8K outer
    """)
  expect found.regions.map(region => region.name) == ["outer", "inner", "alias", "high"]
}

test "a file of another kind or version is refused" {
  expect parse(each("", "ELF", "guest-snapshot 2\nend", "guest-snapshot 10\nend")) fails Invalid {
    line_number: 1,
    problem: :not_a_snapshot,
  }
}

test "a malformed line is refused, with its number" {
  (record, problem) = each(
    ("regions 0x0 1 a", Problem.unknown_record),
    ("end now", Problem.unknown_record),
    ("region 0x0 4K", Problem.bad_region),
    ("region 0 4K a", Problem.bad_address),
    ("region 0x0 0 a", Problem.bad_size),
  )
  expect parse_records("# note\n{record}") fails Invalid { line_number: 3, problem }
}

test "a record after the end is refused" {
  expect parse_records("end\nregion 0x0 1 a") fails Invalid { line_number: 3, problem: :after_end }
}

test "a name that isn't UTF-8 is refused" {
  var parser = Parser.new()
  parser.add_line("guest-snapshot 1")
  expect parser.add_line(concat(["region 0x0 1 ", [0xff]])) fails Invalid {
    line_number: 2,
    problem: :not_utf8,
  }
}

test "a snapshot that's cut short at any byte is refused" {
  whole = "guest-snapshot 1\nregion 0x0 4K the end\nend"
  expect parse(whole) succeeds
  for size in 0..whole.size { expect parse(whole[..size]) fails Invalid { .. } }
}
