// These tests press each key, mostly in examples/linux-guest.snap, and read the screen.
import translation
import ./driving { Driver, down, drive_example, end, escape, left, lines, listed, right, selection }

test "every region is listed at first, in order of address" {
  var driver = drive_example()
  frame = driver.press("")
  expect lines(frame)[1] == "> part of a name 11/11"
  expect listed(frame) == [
    "nginx text 000055d0c0400000 40K",
    "nginx heap 000055d0c1a00000 132K",
    "nginx heap: connection pool 000055d0c1a02f40 320B",
    "nginx pcre jit code 00007f3a10000000 32K",
    "nginx stack 00007ffc8e3e0000 128K",
    "kernel direct map ffff888000000000 256M",
    "e1000e rx ring ffffc90000200000 48K",
    "e1000e mmio registers ffffc90000400000 128K",
    "kernel text ffffffff81000000 16M",
    "e1000e driver ffffffffc0100000 32K",
    "virtio_balloon driver ffffffffc0200000 16K",
  ]
}

test "fragments of a name find it, in any order" {
  var driver = drive_example()
  frame = driver.press(each("e1drv", "drv e1"))
  expect selection(frame) == "e1000e driver ffffffffc0100000 32K"
  expect lines(frame)[1].ends_with(" 1/11")
}

test "Down moves the selection, and typing puts it back on the best match" {
  var driver = drive_example()
  expect selection(driver.press("hea{down}")).starts_with("nginx heap: connection pool")
  expect selection(driver.press("p")) == "nginx heap 000055d0c1a00000 132K"
}

test "Esc clears the query, and then quits" {
  var driver = drive_example()
  expect lines(driver.press("qqq")).has("No region's name matches.")
  expect lines(driver.press(escape))[1].ends_with("11/11") and not driver.session.has_quit()
  _ = driver.press(escape)
  expect driver.session.has_quit()
}

test "it says so if a snapshot has no regions" {
  var driver = Driver("", 80, 24)
  expect lines(driver.press("{down}\r")).has("This snapshot has no regions.")
}

const driver_rows: List<Text> = [
  "ffffffffc0100000 12K 06000000-06002fff 2c9400000-2c9402fff r-x",
  "ffffffffc0103000 4K 06003000-06003fff 2c9403000-2c9403fff r--",
  "ffffffffc0104000 4K 061ff000-061fffff 2c95ff000-2c95fffff rw-",
  "ffffffffc0105000 4K 06200000-06200fff 2c9600000-2c9600fff r!-",
  "ffffffffc0106000 4K not mapped - hole",
  "ffffffffc0107000 4K 0c100000-0c100fff not backed hole",
]

test "Enter opens the selected region, with its runs and holes" {
  var driver = drive_example()
  frame = driver.press("e1drv\r")
  expect lines(frame)[0].contains("e1000e driver")
  expect lines(frame)[1..3]
    == ["ffffffffc0100000-ffffffffc0107fff 32K", "4 runs, 2 holes, 6 of 8 pages mapped"]
  expect listed(frame) == driver_rows
  expect selection(driver.press(down)) == driver_rows[1]
}

test "each list has its heading, just under the first separator" {
  (keys, at, heading) = each(
    ("", 3, "Region Guest virtual Size"),
    ("gva:10", 3, "Region Guest virtual Perm"),
    ("\r", 4, "Guest virtual Size Guest physical Host physical Perm"),
    ("e1drv\rw", 5, "Guest virtual Size Guest physical Host physical Perm"),
  )
  var driver = drive_example()
  shown = lines(driver.press(keys))
  expect shown[at - 1].starts_with("─") and shown[at] == heading
}

test "Enter opens nothing if nothing matches" {
  var driver = drive_example()
  expect lines(driver.press("zzz\r")).has("No region's name matches.")
}

test "Esc goes back to the same search, and q quits from a region" {
  var driver = drive_example()
  before = driver.press("heap{down}").text()
  expect lines(driver.press("\r"))[1] == "000055d0c1a02f40-000055d0c1a0307f 320B"
  expect driver.press(escape).text() == before and not driver.session.has_quit()
  _ = driver.press("\rq")
  expect driver.session.has_quit()
}

test "no address is cut off, however narrow the terminal" {
  var driver = drive_example(columns: each(40..80))
  text = driver.press("e1drv\r").text()
  expect text.contains("06000000-06002fff") and text.contains("2c9400000-2c9402fff")
  expect text.contains("r-x") and not text.lines()[4..10].any(line => line.contains("…"))
}

test "a name can't send codes to the terminal" {
  var driver = Driver("region 0x0 4K a\x1b[2Jb\x07", 80, 24)
  text = driver.press(each("", "ab", "\r")).text()
  expect text.contains("a?[2Jb?")
}

test "a region names its neighbors by address, and jumps to them" {
  var driver = drive_example()
  (back, forward) = each((left, right), ("p", "n"))
  expect lines(driver.press("kernel text\r")).has("← e1000e mmio registers e1000e driver →")
  expect listed(driver.press(forward)) == driver_rows
  expect lines(driver.press(back.repeat(2)))[0].contains("mmio registers")
}

test "the first and last regions have a neighbor on one side only" {
  var driver = drive_example()
  first = driver.press("\r")
  expect lines(first).has("nginx heap →")
  expect driver.press(left).text() == first.text()
  last = driver.press("n".repeat(10) + down)
  expect lines(last).has("← e1000e driver")
  expect selection(driver.press(right))
    == "ffffffffc0202000 8K 06402000-06403fff 2c9802000-2c9803fff rw-"
}

test "a jump starts at the top of the new region" {
  var records = "region 0x0 400K low\nregion 0x1000 400K high"
  for page in 0..100 { records.add("\nguest 0x{page.hex(1)}000 0x0 4K rwx") }
  var driver = Driver(records, 80, 18)
  expect selection(driver.press("\r{end}")).starts_with("0000000000063000")
  expect selection(driver.press(right)).starts_with("0000000000001000")
  expect selection(driver.press(down)).starts_with("0000000000002000")
}

test "a letter demands its permission, then its absence, and then neither" {
  var driver = drive_example()
  frame = driver.press("e1drv\rw")
  expect listed(frame) == [driver_rows[2]] and lines(frame).has("Showing 1 of 4 runs: writable")
  expect listed(driver.press("w")) == [driver_rows[0], driver_rows[1], driver_rows[3]]
  expect listed(driver.press("w")) == driver_rows
}

test "demands combine, and a shows everything again" {
  var driver = drive_example()
  frame = driver.press("e1drv\rrwwxx")
  expect listed(frame) == [driver_rows[1], driver_rows[3]]
  expect lines(frame).has("Showing 2 of 4 runs: readable, not writable, not executable")
  expect listed(driver.press("a")) == driver_rows
}

test "the filter lasts through a jump, but not through a new search" {
  var driver = drive_example()
  expect lines(driver.press("stack\rwx")).has("No run has these permissions.")
  expect listed(driver.press(left))
    == ["00007f3a10000000 16K 09400000-09403fff 2cc800000-2cc803fff rwx"]
  _ = driver.press(escape)
  expect listed(driver.press("\r")) == [
    "00007ffc8e3e0000 112K not mapped - hole",
    "00007ffc8e3fc000 16K 09500000-09503fff 2cc900000-2cc903fff rw-",
  ]
}

test "the selection stays as near as the filter allows" {
  var driver = drive_example()
  expect selection(driver.press("e1drv\r{down}r")) == driver_rows[1]
  expect selection(driver.press("w")) == driver_rows[2]
  expect selection(driver.press("w")) == driver_rows[3]
  expect selection(driver.press("a")) == driver_rows[3]
  expect selection(driver.press("x")) == driver_rows[0]
}

test "a filter that matches nothing keeps my place" {
  var driver = drive_example()
  expect lines(driver.press("e1drv\r{down.repeat(3)}rr")).has("No run has these permissions.")
  expect selection(driver.press(each("r", "a"))) == driver_rows[3]
}

test "a jump forgets the place that an empty filter kept" {
  var driver = drive_example()
  expect selection(driver.press("e1drv\r{down.repeat(3)}rr{left}{right}a")) == driver_rows[0]
}

type Width = Int where 1 <= it <= 120
type Choices = List<u8> where it.size <= 40

test "whatever is pressed, the rows belong to the region that's named" (
  columns: Width,
  choices: Choices,
) {
  keys = ["\r", "\r", escape, down, end, left, right, "r", "w", "x", "a", "e", "\t", "\x7f"]
  var driver = drive_example(columns: columns)
  for choice in choices {
    _ = driver.press(keys[Int(choice) % keys.size])
    if driver.picker.inspector is some(open) {
      parsed = driver.picker.snapshot
      expect open.spans == translation.spans_of(parsed, parsed.regions[open.region_index])
      expect open.rows.is_empty() or open.selected < open.rows.size
    }
  }
}

test "a terminal with no line left for the list says that it's too short" {
  (keys, height) = each(("", 6), ("e1drv\r", 8), ("e1drv\rw", 9))
  var driver = drive_example(80, height)
  expect driver.press(keys).text().contains("The terminal is too short.")
}

test "at any height, each screen has all of what's selected, or else says that it's too short" {
  (keys, expected, lines_needed) = each(
    ("", ["nginx text", "000055d0c0400000", "40K"][..], (7, 7)),
    (down.repeat(9), ["e1000e driver", "ffffffffc0100000", "32K"][..], (7, 7)),
    ("zzz", ["No region's name matches."][..], (6, 6)),
    ("e1drv\r", ["ffffffffc0100000 12K", "06000000-06002fff", "2c9400000-2c9402fff"][..], (10, 11)),
    ("e1drv\r{end}", ["ffffffffc0107000 4K", "0c100000-0c100fff", "not backed"][..], (10, 11)),
    ("e1drv\rw", ["ffffffffc0104000 4K", "061ff000-061fffff", "2c95ff000-2c95fffff"][..], (11, 12)),
    ("e1drv\rwx", ["No run has these permissions."][..], (10, 10)),
  )
  (columns, min_height) = each((80, lines_needed.0), (50, lines_needed.1))
  height = each(1..=14)
  var driver = drive_example(columns: columns)
  _ = driver.press(keys)
  driver.session.resize((columns, height))
  shown = lines(driver.press("")).join("\n")
  expect shown.contains("The terminal is too short.") == (height < min_height)
  if height >= min_height { expect expected.all(words => shown.contains(words)) }

  // Nothing is lost when there's room again.
  driver.session.resize((columns, min_height))
  restored = lines(driver.press("")).join("\n")
  expect expected.all(words => restored.contains(words))
}
