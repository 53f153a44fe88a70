// These tests read the `!` that stands for an access which only the host refuses.
import extra/tui { Frame }
import ./driving { Driver, down, drive_example, lines, listed, selection }

fn last_word(line: Str) -> Text { line.cut_last(' ').1 else panic("{line} is one word") }

fn permissions_on(frame: Frame) -> List<Text> { listed(frame).map(line => last_word(line)) }

test "a run that the host write-protects is told from one that the guest does" {
  var driver = drive_example()
  expect permissions_on(driver.press("e1drv\r")) == ["r-x", "r--", "rw-", "r!-", "hole", "hole"]

  driver.session.resize((44, 24))
  expect selection(driver.press(down.repeat(3))).lines()[0] == "ffffffffc0105000 4K r!-"
}

test "the region's screen says what the mark means, in the line under the list" {
  columns = each(44..=80)
  var driver = drive_example(columns)
  frame = driver.press("e1drv\r{each("", "w", "wx")}")
  expect lines(frame)[20].starts_with("─ ! guest allows, host refuses (1+ pages)")
  expect not lines(frame)[20].contains("…")
}

test "to a filter, a marked access is one that the run doesn't have" {
  var driver = drive_example()
  runs = listed(driver.press("kernel direct map\r")).filter(row => not row.ends_with(" hole"))
  marked = runs.filter(row => row.ends_with(" r!-"))
  writable = runs.filter(row => row.ends_with(" rw-"))
  expect marked.map(row => row.first_bytes(16)) == ["ffff888001000000", "ffff888006200000"]
  expect writable.size == 5 and runs.size == 7
  expect listed(driver.press("w")) == writable
  expect listed(driver.press("w")) == marked
}

test "a hit's line has the mark, and its details have each stage's own permissions" {
  var driver = drive_example()
  frame = driver.press("gpa:1000000")
  expect listed(frame)
    == ["kernel direct map ffff888001000000 r!-", "kernel text ffffffff81000000 r-x"]
  expect lines(frame).has("Permissions guest rw- host r-x")
  row = selection(driver.press("\r"))
  expect row.starts_with("ffff888001000000 ") and row.ends_with(" r!-")
}

const every_access = """
  region 0x1000 20K a
  guest 0x1000 0x10000 4K rwx
  guest 0x2000 0x20000 4K r-x
  guest 0x3000 0x30000 4K -w-
  guest 0x4000 0x40000 4K r--
  guest 0x5000 0x50000 4K rwx
  host 0x10000 0x110000 4K ---
  host 0x20000 0x120000 4K rw-
  host 0x30000 0x130000 4K r-x
  host 0x40000 0x140000 4K r--
  """

test "reading, writing and executing are marked alike, and a hole isn't" {
  var by_name = Driver(every_access, 80, 24), by_address = Driver(every_access, 80, 24)
  expect permissions_on(by_name.press("a\r")) == ["!!!", "r-!", "-!-", "r--", "hole"]
  frame = by_address.press("gva:1008")
  expect listed(frame) == ["a 0000000000001008 !!!"]
  expect lines(frame).has("Permissions guest rwx host ---")
}

test "a hit that one stage lacks has no mark" {
  (typed, shown) = each(("gpa:febc0008", "hole"), ("gpa:20000000", "-"))
  var driver = drive_example()
  expect permissions_on(driver.press(typed)) == [shown]
}

test "a run is marked if any of its pages is, and a hit only for its own page" {
  (first, second) = each(("rw-", "r--"), ("r--", "rw-"))
  (address, in_guest) = each(("1000", first), ("2000", second))
  records = """
    region 0x1000 8K a
    guest 0x1000 0x5000 4K {first}
    guest 0x2000 0x6000 4K {second}
    host 0x5000 0x9000 8K r-x
    """
  var driver = Driver(records, 80, 24)
  expect permissions_on(driver.press("gva:{address}")) == [in_guest.replace("w", "!")]
  expect listed(driver.press("\r"))
    == ["0000000000001000 8K 00005000-00006fff 00009000-0000afff r!-"]
}

const last_page_marked = """
  region 0x200000 2M a
  region 0x3ff000 4K b
  guest 0x200000 0x0 2044K r--
  guest 0x3ff000 0x1ff000 4K rw-
  host 0x0 0x40000000 2044K rwx
  host 0x1ff000 0x401ff000 4K r-x
  """

// Returns the words in the line under the list.
fn hint_on(frame: Frame) -> Text { lines(frame)[frame.rows - 4].replace("─", "").trim() }

const explanation = "! guest allows, host refuses (1+ pages)"

test "a run that has its mark from one page says which, and one that's all marked doesn't" {
  var driver = Driver(last_page_marked, each(44, 80), 24)
  frame = driver.press("\r")
  expect lines(frame)[2].starts_with("1 run, 0 holes")
  expect selection(frame).contains(" 2M ") and selection(frame).contains(" r!-")
  expect hint_on(frame) == "! on 1 page, first at 00000000003ff000"
  expect hint_on(driver.press("n")) == explanation
}

test "a filter that hides the run takes its count away, and the next one brings it back" {
  records = """
    region 0x0 12K a
    guest 0x0 0x0 4K r--
    guest 0x1000 0x1000 8K rw-
    host 0x0 0x0 12K r--
    """
  count = "! on 2 pages, first at 0000000000001000"
  var driver = Driver(records, 80, 24)
  expect hint_on(driver.press("gva:10\r")) == count
  frame = driver.press("w")
  expect listed(frame) == ["No run has these permissions."] and hint_on(frame) == explanation
  expect hint_on(driver.press("w")) == count
}

test "a hole, or a run whose pages are alike, keeps the explanation" {
  var driver = drive_example()
  expect hint_on(driver.press("e1drv\r{down.repeat(each(0..6))}")) == explanation
}

// The host refuses writing and executing, so only `readable` has no mark, and a gap or a page that
// can't be read ends a run.
table InGuest | letters: Str {
  readable    | "r--"
  writable    | "rw-"
  executable  | "r-x"
  unreadable  | "-w-"
  gap         | ""
}

type Pages = Int where 1 <= it <= 3
type Margin = Int where 0 <= it <= 3

// Returns the line under the list for a row, from what the guest allows on each of its pages.
fn expected_hint(pages: [InGuest], first: Int) -> Text {
  marked = pages.count(page => page is not :readable | :gap)
  if marked == 0 or marked == pages.size { return explanation }
  at = pages.find_where(page => page is not :readable) else panic("a page is marked")
  "! on {marked.with_noun("page")}, first at {((first + at) * 4096).hex(16)}"
}

test "the selected run says how many of its pages have a mark, and the first, just if only some do" (
  entries: [(InGuest, Pages); 8],
  margins: (Margin, Margin),
  is_filtered: Bool,
) {
  var records = "host 0x0 0x900000 1M r--", pages = List<InGuest>()
  for (kind, count) in entries {
    address = "0x{pages.size.hex(1)}000"
    if kind is not :gap {
      records.add("\nguest {address} {address} {4 * count}K {kind.letters}")
    }

    pages.grow_by(count, kind)
  }

  // The region leaves out some pages at each end, and begins inside a page.
  (start, end) = (margins.0, pages.size - margins.1)
  records.add("\nregion 0x{start}800 {(end - start) * 4096 - 0x800} a")
  var driver = Driver(records, 80, 24)
  var frame = driver.press(if is_filtered { "\rr" } else { "\r" }), first = start
  for row in pages[start..end].chunks_by(page => page.letters.first_bytes(1)) {
    if not is_filtered or row[0].letters.starts_with("r") {
      expect selection(frame).starts_with((first * 4096).hex(16))
      expect hint_on(frame) == expected_hint(row, first)
      frame = driver.press(down)
    }

    first += row.size
  }
}

test "from 44 columns up, the count and the address are whole, however many pages have a mark" {
  (pages, counted) = each(
    (511, "! on 511 pages, first at"),
    (99_999_999, "! on 99,999,999 pages, first at"),
    ((1 << 52) - 1, "! on 4,503,599,627,370,495 pages, first at"),
  )
  records = """
    region 0x0 16777216T a
    guest 0x0 0x0 4K r--
    guest 0x1000 0x1000 {4 * pages}K rw-
    host 0x0 0x0 16777216T r--
    """
  columns = each(44..=66)
  var driver = Driver(records, columns, 24)
  shown = hint_on(driver.press("\r"))
  expect shown.ends_with(" 0000000000001000") and shown.replace(",", "").contains("{pages} ")
  if columns >= counted.size + 22 { expect shown == "{counted} 0000000000001000" }
}

test "a large count's words are shortened only as far as the line needs" {
  (size, columns, expected) = each(
    ("1G", 50, "! on 262,144 pages, first at 0000000000001000"),
    ("1G", 49, "! on 262,144, first 0000000000001000"),
    ("1G", 44, "! on 262,144, first 0000000000001000"),
    ("512G", 44, "! x134217728 at 0000000000001000"),
  )
  records = """
    region 0x0 1T a
    guest 0x0 0x0 4K r--
    guest 0x1000 0x1000 {size} rw-
    host 0x0 0x0 1T r--
    """
  var driver = Driver(records, columns, 24)
  expect hint_on(driver.press("a\r")) == expected
}
