// These tests type into the picker, with no terminal, and read its screen.
import translation
import ./driving { Driver, down, end, escape, left, lines, listed, right, selection }

const sample = """
  region 0xffffffffc0100000 32K  e1000e driver
  region 0xffffc90000200000 8K   e1000e rx ring
  region 0x000055d0c1a00000 132K nginx heap
  region 0x000055d0c1a02f40 320  nginx heap: connection pool
  guest 0xffffffffc0100000 0x6000000 12K r-x
  guest 0xffffffffc0103000 0x6003000 4K  r--
  guest 0xffffffffc0104000 0x61ff000 8K  rw-
  guest 0xffffffffc0107000 0xc100000 4K  rw-
  guest 0xffffc90000200000 0x4a00000 8K  rwx
  host 0x2000000 0x142000000 66M rwx
  host 0x6200000 0x2c9600000 2M  r-x
  """

fn drive(records: Str = sample, columns: Int = 80) -> Driver { Driver(records, columns, 18) }

test "every region is listed at first, in order of address" {
  var driver = drive()
  frame = driver.press("")
  expect lines(frame)[1] == "> part of a name 4/4"
  expect lines(frame)[4..8] == [
    "nginx heap 000055d0c1a00000 132K",
    "nginx heap: connection pool 000055d0c1a02f40 320B",
    "e1000e rx ring ffffc90000200000 8K",
    "e1000e driver ffffffffc0100000 32K",
  ]
}

test "fragments of a name find it, in any order" {
  var driver = drive()
  frame = driver.press(each("e1drv", "drv e1"))
  expect selection(frame) == "e1000e driver ffffffffc0100000 32K"
  expect lines(frame)[1].ends_with(" 1/4")
}

test "Down moves the selection, and typing puts it back on the best match" {
  var driver = drive()
  expect selection(driver.press("hea{down}")).starts_with("nginx heap: connection pool")
  expect selection(driver.press("p")) == "nginx heap 000055d0c1a00000 132K"
}

test "Esc clears the query, and then quits" {
  var driver = drive()
  expect lines(driver.press("qqq")).has("No region's name matches.")
  expect lines(driver.press(escape))[1].ends_with("4/4") and not driver.session.has_quit()
  _ = driver.press(escape)
  expect driver.session.has_quit()
}

test "it says so if a snapshot has no regions" {
  var driver = drive("")
  expect lines(driver.press("{down}\r")).has("This snapshot has no regions.")
}

const driver_rows: List<Text> = [
  "ffffffffc0100000 12K 06000000-06002fff 146000000-146002fff r-x",
  "ffffffffc0103000 4K 06003000-06003fff 146003000-146003fff r--",
  "ffffffffc0104000 4K 061ff000-061fffff 1461ff000-1461fffff rw-",
  "ffffffffc0105000 4K 06200000-06200fff 2c9600000-2c9600fff r!-",
  "ffffffffc0106000 4K not mapped - hole",
  "ffffffffc0107000 4K 0c100000-0c100fff not backed hole",
]

test "Enter opens the selected region, with its runs and holes" {
  var driver = drive()
  frame = driver.press("drv\r")
  expect lines(frame)[0].contains("e1000e driver")
  expect lines(frame)[1..3]
    == ["ffffffffc0100000-ffffffffc0107fff 32K", "4 runs, 2 holes, 6 of 8 pages mapped"]
  expect listed(frame) == driver_rows
  expect selection(driver.press(down)) == driver_rows[1]
}

test "each list has its heading, just under the first separator" {
  (keys, at, heading) = each(
    ("", 3, "Region Guest virtual Size"),
    ("gva:10", 3, "Region Guest virtual Perm"),
    ("\r", 4, "Guest virtual Size Guest physical Host physical Perm"),
    ("drv\rw", 5, "Guest virtual Size Guest physical Host physical Perm"),
  )
  var driver = drive()
  shown = lines(driver.press(keys))
  expect shown[at - 1].starts_with("─") and shown[at] == heading
}

test "Enter opens nothing if nothing matches" {
  var driver = drive()
  expect lines(driver.press("zzz\r")).has("No region's name matches.")
}

test "Esc goes back to the same search, and q quits from a region" {
  var driver = drive()
  before = driver.press("heap{down}").text()
  expect lines(driver.press("\r"))[1] == "000055d0c1a02f40-000055d0c1a0307f 320B"
  expect driver.press(escape).text() == before and not driver.session.has_quit()
  _ = driver.press("\rq")
  expect driver.session.has_quit()
}

test "no address is cut off, however narrow the terminal" {
  var driver = drive(columns: each(40..80))
  text = driver.press("drv\r").text()
  expect text.contains("06000000-06002fff") and text.contains("146000000-146002fff")
  expect text.contains("r-x") and not text.lines()[4..10].any(line => line.contains("…"))
}

test "a name can't send codes to the terminal" {
  var driver = drive("region 0x0 4K a\x1b[2Jb\x07")
  text = driver.press(each("", "ab", "\r")).text()
  expect text.contains("a?[2Jb?")
}

test "a region names its neighbors by address, and jumps to them" {
  var driver = drive()
  (back, forward) = each((left, right), ("p", "n"))
  expect lines(driver.press("ring\r")).has("← nginx heap: connection pool e1000e driver →")
  expect listed(driver.press(forward)) == driver_rows
  expect lines(driver.press(back.repeat(2)))[0].contains("connection pool")
}

test "the first and last regions have a neighbor on one side only" {
  var driver = drive()
  first = driver.press("\r")
  expect lines(first).has("nginx heap: connection pool →")
  expect driver.press(left).text() == first.text()
  last = driver.press("nnn{down}")
  expect lines(last).has("← e1000e rx ring")
  expect selection(driver.press(right)) == driver_rows[1]
}

test "a jump starts at the top of the new region" {
  var records = "region 0x0 400K low\nregion 0x1000 400K high"
  for page in 0..100 { records.add("\nguest 0x{page.hex(1)}000 0x0 4K rwx") }
  var driver = drive(records)
  expect selection(driver.press("\r{end}")).starts_with("0000000000063000")
  expect selection(driver.press(right)).starts_with("0000000000001000")
  expect selection(driver.press(down)).starts_with("0000000000002000")
}

test "a letter demands its permission, then its absence, and then neither" {
  var driver = drive()
  frame = driver.press("drv\rw")
  expect listed(frame) == [driver_rows[2]] and lines(frame).has("Showing 1 of 4 runs: writable")
  expect listed(driver.press("w")) == [driver_rows[0], driver_rows[1], driver_rows[3]]
  expect listed(driver.press("w")) == driver_rows
}

test "demands combine, and a shows everything again" {
  var driver = drive()
  frame = driver.press("drv\rrwwxx")
  expect listed(frame) == [driver_rows[1], driver_rows[3]]
  expect lines(frame).has("Showing 2 of 4 runs: readable, not writable, not executable")
  expect listed(driver.press("a")) == driver_rows
}

test "the filter lasts through a jump, but not through a new search" {
  var driver = drive()
  expect lines(driver.press("drv\rwx")).has("No run has these permissions.")
  expect listed(driver.press(left))
    == ["ffffc90000200000 8K 04a00000-04a01fff 144a00000-144a01fff rwx"]
  _ = driver.press(escape)
  expect listed(driver.press("\r")) == driver_rows
}

test "the selection stays as near as the filter allows" {
  var driver = drive()
  expect selection(driver.press("drv\r{down}r")) == driver_rows[1]
  expect selection(driver.press("w")) == driver_rows[2]
  expect selection(driver.press("w")) == driver_rows[3]
  expect selection(driver.press("a")) == driver_rows[3]
  expect selection(driver.press("x")) == driver_rows[0]
}

test "a filter that matches nothing keeps my place" {
  var driver = drive()
  expect lines(driver.press("drv\r{down.repeat(3)}rr")).has("No run has these permissions.")
  expect selection(driver.press(each("r", "a"))) == driver_rows[3]
}

test "a jump forgets the place that an empty filter kept" {
  var driver = drive()
  expect selection(driver.press("drv\r{down.repeat(3)}rr{left}{right}a")) == driver_rows[0]
}

type Width = Int where 1 <= it <= 120
type Choices = List<u8> where it.size <= 40

test "whatever is pressed, the rows belong to the region that's named" (
  columns: Width,
  choices: Choices,
) {
  keys = ["\r", "\r", escape, down, end, left, right, "r", "w", "x", "a", "e", "\t", "\x7f"]
  var driver = drive(columns: columns)
  for choice in choices {
    _ = driver.press(keys[Int(choice) % keys.size])
    if driver.picker.inspector is some(open) {
      parsed = driver.picker.snapshot
      expect open.spans == translation.spans_of(parsed, parsed.regions[open.region_index])
      expect open.rows.is_empty() or open.selected < open.rows.size
    }
  }
}

test "a terminal with no line left for the list says that it's too short" {
  (keys, height) = each(("", 6), ("drv\r", 8), ("drv\rw", 9))
  var driver = Driver(sample, 80, height)
  expect driver.press(keys).text().contains("The terminal is too short.")
}

test "at any height, each screen has all of what's selected, or else says that it's too short" {
  (keys, expected, lines_needed) = each(
    ("", ["nginx heap", "000055d0c1a00000", "132K"][..], (7, 7)),
    (down.repeat(3), ["e1000e driver", "ffffffffc0100000", "32K"][..], (7, 7)),
    ("zzz", ["No region's name matches."][..], (6, 6)),
    ("drv\r", ["ffffffffc0100000 12K", "06000000-06002fff", "146000000-146002fff"][..], (10, 11)),
    ("drv\r{end}", ["ffffffffc0107000 4K", "0c100000-0c100fff", "not backed"][..], (10, 11)),
    ("drv\rw", ["ffffffffc0104000 4K", "061ff000-061fffff", "1461ff000-1461fffff"][..], (11, 12)),
    ("drv\rwx", ["No run has these permissions."][..], (10, 10)),
  )
  (columns, min_height) = each((80, lines_needed.0), (50, lines_needed.1))
  height = each(1..=14)
  var driver = drive(columns: columns)
  _ = driver.press(keys)
  driver.session.resize((columns, height))
  shown = lines(driver.press("")).join("\n")
  expect shown.contains("The terminal is too short.") == (height < min_height)
  if height >= min_height { expect expected.all(words => shown.contains(words)) }

  // Nothing is lost when there's room again.
  driver.session.resize((columns, min_height))
  restored = lines(driver.press("")).join("\n")
  expect expected.all(words => restored.contains(words))
}

// Keys that are typed during the loading arrive together, and line mode has turned each CR into LF.
test "keys that were typed ahead do what they would have done afterwards" (choices: Choices) {
  keys = ["\r", "e", "n", "r", "w", "p", " ", down, end, left, right]
  typed = choices.map(choice => keys[Int(choice) % keys.size])
  var ahead = drive(), afterwards = drive()
  var expected = afterwards.press("")
  for key in typed { expected = afterwards.press(key) }
  frame = ahead.press(typed.join("").replace("\r", "\n"))
  expect lines(frame) == lines(expected) and selection(frame) == selection(expected)
}
