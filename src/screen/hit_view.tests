// These tests look up addresses, and read the screen.
import extra/tui { Frame }
import ./driving { Driver, down, escape, lines, selection }

const example: Str = embed "../../examples/linux-guest.snap"

fn drive(columns: Int = 80, height: Int = 24) -> Driver {
  Driver(example.trim().trim_prefix("guest-snapshot 1").trim_suffix("end"), columns, height)
}

// Returns the lines of the list, below its heading.
fn listed(frame: Frame) -> List<Text> {
  copy lines(frame)[4..].split_where(line => line == "" or line.starts_with("─"))[0]
}

const driver_hit = "e1000e driver ffffffffc0105a10 r--"

test "a guest-virtual address finds its region, however it's spelled" {
  typed = each("gva:0xffffffffc0105a10", "GVA: FFFFFFFFC0105A10")
  var driver = drive()
  frame = driver.press(typed)
  expect lines(frame)[1] == "> {typed} 1 hit" and listed(frame) == [driver_hit]
}

test "a physical address finds everyone who shares its page" {
  var driver = drive()
  frame = driver.press(each("hpa:2c9600a10", "gpa:6200a10"))
  expect lines(frame)[1].ends_with(" 2 hits")
  expect listed(frame) == ["kernel direct map ffff888006200a10 r--", driver_hit]
}

test "a region holds its exact bytes, and the smaller one comes first" {
  (address, is_in_pool) = each(("2f3f", false), ("2f40", true), ("307f", true), ("3080", false))
  var driver = drive()
  cells = "000055d0c1a0{address} rw-"
  both = ["nginx heap: connection pool {cells}", "nginx heap {cells}"]
  expect listed(driver.press("gva:55d0c1a0{address}")) == both.last_items(1 + Int(is_in_pool))
}

test "a route is listed even if it ends early, or has no region or no virtual address" {
  (typed, line) = each(
    ("gpa:febc0008", "e1000e mmio registers ffffc90000400008 hole"),
    ("gva:ffffffffc0106000", "e1000e driver ffffffffc0106000 hole"),
    ("gva:10", "no region 0000000000000010 hole"),
    ("gva:ffffffffffffffff", "no region ffffffffffffffff hole"),
    ("gpa:20000000", "no virtual address - -"),
  )
  var driver = drive()
  expect listed(driver.press(typed)) == [line]
}

test "it says so if nothing maps to a host-physical address" {
  var driver = drive()
  expect lines(driver.press("hpa:0"))[1..5].filter(line => not line.starts_with("─"))
    == ["> hpa:0 0 hits", "Nothing maps there.", ""]
}

test "a bad address lists nothing, and the screen says what's expected" {
  var driver = drive(columns: each(44, 80))
  frame = driver.press(each("gva:", "gva:0x", "gva:12g4", "gpa:1 2", "hpa:10000000000000000"))
  expect lines(frame)[3] == "Expected a 64-bit hexadecimal address." and listed(frame) == []
  expect driver.press("\r").text() == frame.text()
}

test "a snapshot with no regions can still be looked into" {
  var driver = Driver("guest 0x0 0x5000 4K rw-\nhost 0x5000 0x9000 4K r-x", 80, 24)
  expect listed(driver.press("hpa:9001")) == ["no region 0000000000000001 r--"]
}

test "a changed search selects the first hit, and Esc goes back to the names" {
  var driver = drive()
  expect selection(driver.press("gpa:6200a10{down}")) == driver_hit
  expect selection(driver.press(each(" ", "\x7f1"))).starts_with("kernel direct map")
  expect lines(driver.press(escape))[1].ends_with(" 11/11")
}

test "a hit's long name loses its middle, and leaves the rest of its line whole" {
  var driver = Driver("region 0x0 4K start{"界".repeat(100)}finish", each(44..=80), 24)
  [name, "0000000000000010", "hole"] =
    selection(driver.press("gva:10")).words().list() else panic("a column is lost")
  expect name.starts_with("start界") and name.count("…") == 1 and name.ends_with("界finish")
}
