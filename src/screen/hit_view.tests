// These tests look up addresses, and read the screen.
import extra/tui { Frame }
import translation/lookup { Space }
import translation/small_guest { ModelHit, SmallGuest, offsets, pages }
import ./driving {
  Driver, down, drive_example, escape, left, lines, listed, page_down, right, selection,
}

// Returns the lines between the last separator and the border.
fn details(frame: Frame) -> List<Text> { copy lines(frame)[frame.rows - 7..frame.rows - 2] }

const driver_details: List<Text> = [
  "Offset 0x5a10",
  "Guest virtual ffffffffc0105a10",
  "Guest physical 0000000006200a10",
  "Host physical 00000002c9600a10",
  "Permissions guest rw- host r-x",
]

const driver_hit = "e1000e driver ffffffffc0105a10 r!-"

test "a guest-virtual address finds its region, however it's spelled" {
  typed = each("gva:0xffffffffc0105a10", "GVA: FFFFFFFFC0105A10")
  var driver = drive_example()
  frame = driver.press(typed)
  expect lines(frame)[1] == "> {typed} 1 hit" and listed(frame) == [driver_hit]
  expect details(frame) == driver_details
}

test "a physical address finds everyone who shares its page" {
  var driver = drive_example()
  frame = driver.press(each("hpa:2c9600a10", "gpa:6200a10"))
  expect lines(frame)[1].ends_with(" 2 hits")
  expect listed(frame) == ["kernel direct map ffff888006200a10 r!-", driver_hit]
  expect details(frame)[0..2] == ["Offset 0x6200a10", "Guest virtual ffff888006200a10"]
  expect details(driver.press(down)) == driver_details
}

test "a region holds its exact bytes, and the smaller one comes first" {
  (address, is_in_pool) = each(("2f3f", false), ("2f40", true), ("307f", true), ("3080", false))
  var driver = drive_example()
  cells = "000055d0c1a0{address} rw-"
  both = ["nginx heap: connection pool {cells}", "nginx heap {cells}"]
  expect listed(driver.press("gva:55d0c1a0{address}")) == both.last_items(1 + Int(is_in_pool))
}

test "a route is listed even if it ends early, or has no region or no virtual address" {
  (typed, line) = each(
    ("gpa:febc0008", "e1000e mmio registers ffffc90000400008 hole"),
    ("gva:ffffffffc0106000", "e1000e driver ffffffffc0106000 hole"),
    ("gva:10", "no region 0000000000000010 hole"),
    ("gva:ffffffffffffffff", "no region ffffffffffffffff hole"),
    ("gpa:20000000", "no virtual address - -"),
  )
  var driver = drive_example()
  expect listed(driver.press(typed)) == [line]
}

test "it says so if nothing maps to a host-physical address" {
  var driver = drive_example()
  expect lines(driver.press("hpa:0"))[1..5].filter(line => not line.starts_with("─"))
    == ["> hpa:0 0 hits", "Nothing maps there.", ""]
}

test "a bad address lists nothing, and the screen says what's expected" {
  var driver = drive_example(columns: each(44, 80))
  frame = driver.press(each("gva:", "gva:0x", "gva:12g4", "gpa:1 2", "hpa:10000000000000000"))
  expect listed(frame) == ["Expected a 64-bit hexadecimal address."]
  expect lines(frame)[3] == listed(frame)[0]
  expect driver.press("\r").text() == frame.text()
}

test "a snapshot with no regions can still be looked into" {
  var driver = Driver("guest 0x0 0x5000 4K rw-\nhost 0x5000 0x9000 4K r-x", 80, 24)
  expect listed(driver.press("hpa:9001")) == ["no region 0000000000000001 r!-"]
}

test "a name that looks like an address is found with a space in front" {
  var driver = Driver("region 0x1000 4K gva:10\nregion 0x0 4K low", 80, 24)
  frame = driver.press("gva:10")
  expect listed(frame) == ["low 0000000000000010 hole"] and details(frame)[0] == "Offset 0x10"
  expect lines(driver.press("{escape} gva:10"))[1] == "> gva:10 1/2"
  expect lines(driver.press("\r"))[1] == "0000000000001000-0000000000001fff 4K"
}

test "a changed search selects the first hit, and Esc goes back to the names" {
  var driver = drive_example()
  expect selection(driver.press("gpa:6200a10{down}")) == driver_hit
  expect selection(driver.press(each(" ", "\x7f1"))).starts_with("kernel direct map")
  expect lines(driver.press(escape))[1].ends_with(" 11/11")
}

test "a hit's long name loses its middle, and leaves the rest of its line whole" {
  var driver = Driver("region 0x0 4K start{"界".repeat(100)}finish", each(44..=80), 24)
  [name, "0000000000000010", "hole"] =
    selection(driver.press("gva:10")).words().list() else panic("a column is lost")
  expect name.starts_with("start界") and name.count("…") == 1 and name.ends_with("界finish")
}

test "each region that holds a byte has its own offset, and the same route" {
  var driver = drive_example()
  (pool, heap) = (details(driver.press("gva:55d0c1a02f40")), details(driver.press(down)))
  expect pool[0] == "Offset 0x0" and heap[0] == "Offset 0x2f40" and pool[1..] == heap[1..]
  expect pool[2..4] == ["Guest physical 0000000009002f40", "Host physical 00000002cc402f40"]
}

// Returns the details without their labels.
fn values(frame: Frame) -> Text {
  labels = ["Offset ", "Guest virtual ", "Guest physical ", "Host physical ", "Permissions "]
  shown = details(frame)
  List
    .filled_by(5, at => shown[at].strip_prefix(labels[at]) else panic("a label is lost"))
    .join(", ")
}

test "the details say what a hit lacks" {
  (typed, expected) = each(
    ("gpa:febc0008", "0x8, ffffc90000400008, 00000000febc0008, not backed, guest rw- host -"),
    ("gva:ffffffffc0106000", "0x6000, ffffffffc0106000, not mapped, -, guest - host -"),
    ("gva:10", "-, 0000000000000010, not mapped, -, guest - host -"),
    ("gpa:20000000", "-, -, 0000000020000000, not backed, guest - host -"),
  )
  var driver = drive_example()
  expect values(driver.press(typed)) == expected
}

const shared_page = """
  region 0x1000 8K a
  guest 0x1000 0x5000 4K rw-
  guest 0x2000 0x5000 4K r--
  guest 0x8000 0x6000 4K r-x
  host 0x4000 0x9000 4K rw-
  host 0x5000 0x9000 4K rwx
  host 0x6000 0x9000 4K r--
  """

test "a host page that's shared at both stages has every route, in order" {
  var driver = Driver(shared_page, 80, 24)
  expect listed(driver.press("hpa:9abc")) == [
    "a 0000000000001abc rw-",
    "a 0000000000002abc r--",
    "no region 0000000000008abc r-!",
    "no virtual address - -",
  ]
  expect ["", down, down, down].map(key => values(driver.press(key))) == [
    "0xabc, 0000000000001abc, 0000000000005abc, 0000000000009abc, guest rw- host rwx",
    "0x1abc, 0000000000002abc, 0000000000005abc, 0000000000009abc, guest r-- host rwx",
    "-, 0000000000008abc, 0000000000006abc, 0000000000009abc, guest r-x host r--",
    "-, -, 0000000000004abc, 0000000000009abc, guest - host rw-",
  ]
}

test "at any height, a hit and all of its details show, or else the screen is too short" {
  (columns, height) = (each(44, 80), each(1..=16))
  var driver = drive_example(columns)
  _ = driver.press("gpa:6200a10{down}")
  driver.session.resize((columns, height))
  frame = driver.press("")
  expect frame.text().contains("The terminal is too short.") == (height < 13)
  if height >= 13 {
    expect selection(frame) == driver_hit and details(frame) == driver_details
  }

  // Nothing is lost when there's room again.
  driver.session.resize((columns, 13))
  expect selection(driver.press("")) == driver_hit
}

fn hex_or(address: u64?, lacking: Str) -> Text { address?.hex(16) else lacking }

fn expected_permissions(hit: ModelHit) -> Text {
  if hit.virtual is none { return "-" }
  (some(guest), some(host)) = (hit.guest, hit.host) else return "hole"
  guest.letters.char_list()
    .map(c => if c == '-' or host.letters.contains("{c}") { "{c}" } else { "!" })
    .join("")
}

fn expected_line(hit: ModelHit) -> Text {
  name = hit.region?.name else if hit.virtual is none { "no virtual address" } else { "no region" }
  "{name} {hex_or(hit.virtual, "-")} {expected_permissions(hit)}"
}

fn expected_values(hit: ModelHit) -> Text {
  var offset = "-"
  if (hit.region, hit.virtual) is (some(region), some(virtual)) {
    offset = "0x{(virtual - region.first).hex(1)}"
  }

  [
    offset,
    hex_or(hit.virtual, "-"),
    hex_or(hit.physical, "not mapped"),
    hex_or(hit.host?.address, if hit.physical is none { "-" } else { "not backed" }),
    "guest {hit.guest?.letters else "-"} host {hit.host?.letters else "-"}",
  ].join(", ")
}

type Columns = Int where 44 <= it <= 100
type Height = Int where 13 <= it <= 20
type Page = Int where 0 <= it < pages
type OffsetIndex = Int where 0 <= it < 4

data Lookup { small: SmallGuest, space: Space, page: Page, offset_index: OffsetIndex }

fn Lookup.typed(self) -> Text {
  address = @small.address(@space, @page, offsets[@offset_index])
  "{["gva", "gpa", "hpa"][Int(@space)]}:{address.hex(1)}"
}

fn Lookup.hits(self) -> List<ModelHit> { @small.hits(@space, @page, offsets[@offset_index]) }

test "Down goes through just the model's hits, each with its whole line and details" (
  drawn: Lookup,
  columns: Columns,
  height: Height,
) {
  var driver = Driver(drawn.small.records(), columns, height)
  var frame = driver.press(drawn.typed())
  hits = drawn.hits()
  expect lines(frame)[1] == "> {drawn.typed()} {hits.size.with_noun("hit")}"
  for hit in hits {
    expect selection(frame) == expected_line(hit) and values(frame) == expected_values(hit)
    frame = driver.press(down)
  }
}

const driver_row = "ffffffffc0105000 4K 06200000-06200fff 2c9600000-2c9600fff r!-"

test "Enter opens a hit's region at the run or hole that holds its address" {
  (typed, row) = each(
    ("gva:0xffffffffc0105a10", driver_row),
    ("gva:ffffffffc0106000", "ffffffffc0106000 4K not mapped - hole"),
    ("gpa:c100fff{down}", "ffffffffc0107000 4K 0c100000-0c100fff not backed hole"),
    ("e1drv", "ffffffffc0100000 12K 06000000-06002fff 2c9400000-2c9402fff r-x"),
  )
  var driver = drive_example()

  // An Enter that was typed during the loading arrives as LF.
  frame = driver.press(typed + each("\r", "\n"))
  expect lines(frame)[0].starts_with("╭ e1000e driver ") and selection(frame) == row
}

test "Enter does nothing on a hit without a region" {
  var driver = drive_example()
  before = driver.press(each("gva:10", "gpa:20000000", "hpa:0")).text()
  expect driver.press("\r").text() == before
}

test "Esc returns to the same search and hit, even after a jump" {
  var driver = drive_example()
  before = driver.press("{each("hpa:2c9600a10", "GPA: 6200a10")}{down}").text()
  expect selection(driver.press("\r")) == driver_row
  expect lines(driver.press(right))[0].starts_with("╭ virtio_balloon driver ")
  frame = driver.press(escape)
  expect frame.text() == before and selection(frame) == driver_hit
}

test "filters and jumps go on from a hit's row, and the next Enter has no filter" {
  var driver = drive_example()
  expect selection(driver.press("gva:ffffffffc0105a10\rr")) == driver_row
  expect lines(driver.press("r")).has("No run has these permissions.")
  expect selection(driver.press("a")) == driver_row
  expect selection(driver.press("x{right}{left}")).starts_with("ffffffffc0100000")
  _ = driver.press(escape)
  frame = driver.press("\r")
  expect selection(frame) == driver_row and not frame.text().contains("Showing")
}

test "a hit can be opened while the terminal is too short" {
  var driver = drive_example(height: each(1, 8, 12))
  _ = driver.press("gva:ffffffffc0105a10\r")
  driver.session.resize((80, 10))
  expect selection(driver.press("")) == driver_row
}

test "a hit deep in a long region is whole at 44 columns, and so is its row" {
  var records = "region 0xffff888000000000 4000K {each("long", "long".repeat(20))}"
  for page in 0..1000 {
    physical = "0xa000000000{(2 * page).hex(3)}000"
    records.add("\nguest 0xffff888000{page.hex(3)}000 {physical} 4K rw-")
    records.add("\nhost {physical} 0xb000000000{page.hex(3)}000 4K rwx")
  }

  var driver = Driver(records, 44, 20)
  expect values(driver.press("gva:ffff888000383008"))
    == "0x383008, ffff888000383008, a000000000706008, b000000000383008, guest rw- host rwx"
  expect selection(driver.press("\r")).lines() == [
    "ffff888000383000 4K rw-",
    "guest a000000000706000-a000000000706fff",
    "host b000000000383000-b000000000383fff",
  ]
}

test "Esc brings a hit far down a long list back into sight" {
  var records = "region 0x0 1M all"
  for page in 0..200 { records.add("\nguest 0x{page.hex(1)}000 0x0 4K r--") }
  var driver = Driver(records, 80, 24)
  before = driver.press("gpa:1{page_down.repeat(8)}")
  expect not selection(before).contains("0000000000000001")
  _ = driver.press("\r")
  after = driver.press(escape)
  expect selection(after) == selection(before) and details(after) == details(before)
}

fn number(digits: Str) -> u64 {
  digits.bytes.parse_digits_u64(16) else panic("{digits} isn't hex")
}

// By the model, a row has the letters of its pages, and the marks of any of them.
fn expected_of_row(small: SmallGuest, first: u64, bytes: u64) -> Text {
  first_page = Int((first - small.address(:guest_virtual, 0, 0)) / 4096)
  words = List.filled_by(
    Int(bytes / 4096),
    at => expected_permissions(small.hits(:guest_virtual, first_page + at, 0)[0]),
  )
  var shown = ""
  for at, symbol in words[0].char_list() {
    shown.push_char(if words.any(word => word[at] == '!') { '!' } else { symbol })
  }

  shown
}

// Checks a row of the wide table against a hit's line and details.
fn expect_row_agrees(small: SmallGuest, row: Str, line: Str, shown: [Text]) {
  cells = row.replace("not ", "not_")
  [first, size, guest, host, allowed] = cells.words().list() else panic("{row} isn't a row")
  into_row = number(shown[1].last_bytes(16)) - number(first)
  bytes = 1024 * (size.trim_suffix("K").to_u64() else panic("{size} isn't in K"))
  expect into_row < bytes
  expect line.replace("!", "-").ends_with(" {allowed.replace("!", "-")}")
  expect allowed == expected_of_row(small, number(first), bytes)
  for (cell, detail) in [(guest, shown[2]), (host, shown[3])] {
    if cell.cut('-') is (start, some(_)) and start != "" {
      expect number(detail.last_bytes(16)) == number(start) + into_row
    } else {
      expect detail.ends_with(" {cell.replace("_", " ")}")
    }
  }
}

test "each hit agrees with the row that Enter selects, in the region that its name opens" (
  drawn: Lookup,
) {
  records = drawn.small.records()
  var driver = Driver(records, 110, 20)
  var frame = driver.press(drawn.typed())
  for hit in drawn.hits() {
    opened = driver.press("\r")
    if hit.region is some(region) {
      var by_name = Driver(records, 110, 20)
      expect opened.text() == by_name.press("{region.name}\r").text()
      expect_row_agrees(drawn.small, selection(opened), selection(frame), details(frame))
      expect selection(driver.press(escape)) == selection(frame)
    } else {
      expect opened.text() == frame.text()
    }

    frame = driver.press(down)
  }
}
