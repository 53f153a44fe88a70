fn entry(first: Page, end: Page) -> Entry {
  permissions = Permissions { is_readable: true, is_writable: false, is_executable: false }
  Entry { first, end, frame: 100, permissions }
}

test "a lookup finds the page's entry, or says where its gap ends" {
  found = PageTable([entry(8, 9), entry(2, 4), entry(4, 5)])
  expect found.look_up(each(0, 1)) == :unmapped_until(2)
  expect found.look_up(each(2, 3)) == :mapped(entry(2, 4))
  expect found.look_up(4) == :mapped(entry(4, 5))
  expect found.look_up(5) == :unmapped_until(8)
  expect found.look_up(each(9, page_count - 1)) == :unmapped_until(page_count)
}

test "a lookup works across blocks, whether or not the last is whole" {
  count = each(63, 64, 65, 128, 200)
  found = PageTable(List.filled_by(count, at => entry(2 * at + 1, 2 * at + 2)))
  for at in 0..count {
    expect found.look_up(2 * at) == :unmapped_until(2 * at + 1)
    expect found.look_up(2 * at + 1) == :mapped(entry(2 * at + 1, 2 * at + 2))
  }

  expect found.look_up(2 * count) == :unmapped_until(page_count)
}

test "an empty table maps nothing" {
  expect PageTable([]).look_up(0) == :unmapped_until(page_count)
}

test "a table is refused exactly when it maps a page twice" {
  var entries = List<Entry>()
  for _ in 0..3 {
    first = each(0..4)
    entries.push(entry(first, first + each(1, 3)))
  }

  times_mapped = List.filled_by(8, page => entries.count(one => one.first <= page < one.end))
  if times_mapped.find_where(times => times > 1) is some(page) {
    expect PageTable(entries) fails Overlap { page }
  } else {
    expect PageTable(entries).entries.size == 3
  }
}
