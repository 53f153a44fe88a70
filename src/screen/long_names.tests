// These tests read long names wherever the screen shows them.
import unicode
import extra/tui { Frame }
import ./driving { Driver, down, lines, page_down, selection }

const module_path =
  "/lib/modules/6.8.0-45-generic/kernel/drivers/net/ethernet/intel/e1000e/e1000e.ko"

const sections = """
  region 0xffffffffc0100000 8K {module_path} .text
  region 0xffffffffc0102000 8K {module_path} .data
  """

fn is_cut(text: Str, start: Str, end: Str) -> Bool {
  text.starts_with(start) and text.count("…") == 1 and text.ends_with(end)
}

test "two sections of one module can be told apart, in the list and when open" {
  var driver = Driver(sections, 80, 24)
  listed = lines(driver.press(""))
  expect is_cut(listed[4], "/lib/modules/", "e1000e.ko .text ffffffffc0100000 8K")
  expect is_cut(listed[5], "/lib/modules/", "e1000e.ko .data ffffffffc0102000 8K")

  first = lines(driver.press("\r"))
  expect is_cut(first[0], "╭ /lib/modules/", ".text ╮") and is_cut(first[21], "/lib/", ".data →")
  second = lines(driver.press("n"))
  expect is_cut(second[0], "╭ /lib/modules/", ".data ╮") and is_cut(second[21], "← /lib/", ".text")
}

// The characters that a person sees. `shown` is how the screen draws one.
table Glyph | spelled: Str             | shown: Str               | columns: Int {
  a         | "a"                      | "a"                      | 1
  slash     | "/"                      | "/"                      | 1
  wide      | "界"                     | "界"                     | 2
  accented  | "e\u{301}"               | "e\u{301}"               | 1
  family    | "👨\u{200d}👩\u{200d}👧" | "👨\u{200d}👩\u{200d}👧" | 2
  flag      | "🇩🇪"                     | "🇩🇪"                     | 2
  control   | "\x01"                   | "?"                      | 1
}

type Motif = List<Glyph> where 1 <= it.size <= 9
type Length = Int where 1 <= it <= 250
type Columns = Int where 30 <= it <= 100

// Drawn lists are short, so a name repeats its motif.
data Name { motif: Motif, length: Length }

fn Name.glyphs(self) -> List<Glyph> { List.filled_by(@length, at => @motif[at % @motif.size]) }

fn Name.record(self) -> Text {
  "region 0x0 4K {@glyphs().map(glyph => "{glyph.spelled}").join("")}\n"
}

fn shown(glyphs: [Glyph]) -> Text { glyphs.map(glyph => "{glyph.shown}").join("") }

fn width(glyphs: [Glyph]) -> Int { glyphs.sum(glyph => glyph.columns) }

// Returns the widths of the whole characters that are shown before and after the ellipsis.
fn widths_of_ends(text: Str, glyphs: [Glyph]) -> (Int, Int) {
  (start, some(end)) = text.cut_text("…") else panic("nothing says that {text} is cut")
  (start_size, end_size) = (unicode.grapheme_count(start), unicode.grapheme_count(end))
  expect start_size + end_size < glyphs.size
  (first, last) = (glyphs.first_items(start_size), glyphs.last_items(end_size))
  expect start == shown(first) and end == shown(last)
  (width(first), width(last))
}

// A wide character that doesn't fit can leave a column unused, or make the ends unequal.
fn expect_name_in(text: Str, glyphs: [Glyph], room: Int) {
  if width(glyphs) <= room {
    expect text == shown(glyphs)
    return
  }

  (start, end) = widths_of_ends(text, glyphs)
  expect room - 1 <= start + 1 + end <= room and (start - end).abs() <= 3
}

fn expect_borders_in_line(frame: Frame) {
  for line in frame.text().lines()[..frame.rows - 1] {
    expect tui.display_width(line) == frame.columns
  }
}

test "wherever a name is shown, it's whole or has lost just its middle" (
  name: Name,
  columns: Columns,
) {
  glyphs = name.glyphs()
  var driver = Driver(name.record().repeat(3), columns, 16)
  list = driver.press("")
  expect_borders_in_line(list)
  for line in lines(list)[4..7] {
    [cell, "0000000000000000", "4K"] = line.words().list() else panic("a column is lost: {line}")
    expect_name_in(cell, glyphs, columns - 25)
  }

  open = driver.press("\rn")
  expect_borders_in_line(open)
  expect_name_in(lines(open)[0].words().list()[1], glyphs, columns - 4)
  ["←", previous, next, "→"] = lines(open)[13].words().list() else panic("an arrow is lost")
  expect_name_in(previous, glyphs, (columns - 8) / 2)
  expect_name_in(next, glyphs, (columns - 8).ceil_div(2))
}

test "a tab in a name never pushes its end or an arrow out of sight" {
  name = each("start\t{"x".repeat(each(0..12))}\t.end", "start{"x\t".repeat(20)}.end")
  var driver = Driver("region 0x0 4K {name}\n".repeat(3), each(44..60), 16)
  expect lines(driver.press(""))[4].ends_with(".end 0000000000000000 4K")
  open = lines(driver.press("\rn"))
  expect open[0].contains(".end ") and open[13].contains(".end start")
  expect open[13].starts_with("← start") and open[13].ends_with(".end →")
}

test "the arrows stay in sight while each has a column" {
  var driver = Driver("region 0x0 4K 界界\n".repeat(3), each(6..20), 16)
  neighbors = lines(driver.press("\rn"))[13]
  expect neighbors.starts_with("←") and neighbors.ends_with("→")
}

// Returns the lines between the title and the address range, without their borders.
fn above_the_range(frame: Frame) -> List<Text> {
  range_at = lines(frame).find_where(line => line.starts_with("0000") or line.starts_with("ffff"))
    else panic("the address range is lost")
  frame.text().lines()[1..range_at].map(line => "{line.replace("│", "").trim_end()}")
}

test "a name that the title cuts is shown in full above the range" {
  var driver = Driver(sections, 80, 24)
  wrapped = above_the_range(driver.press("\r"))
  expect wrapped.size == 2 and wrapped.join("") == "{module_path} .text"
}

test "the full name gives way to a row" {
  var driver = Driver(sections, 80, 10)
  frame = driver.press("\r")
  expect above_the_range(frame) == [] and selection(frame).contains("not mapped")
  expect not frame.text().contains("too short")
}

test "a name that's too long for three lines loses its middle there too" {
  var driver = Driver("region 0x0 4K start{"界".repeat(500)}finish", 80, 24)
  (list, open) = (driver.press(""), driver.press("\r"))
  expect is_cut(lines(list)[4], "start界", "界finish 0000000000000000 4K")
  expect is_cut(lines(open)[0].words().list()[1], "start界", "界finish")
  wrapped = above_the_range(open)
  expect wrapped.size == 3 and is_cut(wrapped.join(""), "start界", "界finish")
  expect_borders_in_line(list)
  expect_borders_in_line(open)
}

test "a tab or a form feed in a name doesn't start a line" {
  var driver = Driver("region 0x0 4K a\tb\x0cc\x0bd{"x".repeat(80)}", 80, 24)
  expect above_the_range(driver.press("\r")).join("") == "a b?c?d{"x".repeat(80)}"
}

fn lines_to_wrap(glyphs: [Glyph], room: Int) -> Int {
  var count = 1, used = 0
  for glyph in glyphs {
    if used + glyph.columns > room { (count, used) = (count + 1, 0) }
    used += glyph.columns
  }

  count
}

test "a name is wrapped just when the title cuts it, and is whole if three lines can hold it" (
  name: Name,
  columns: Columns,
) {
  glyphs = name.glyphs()
  var driver = Driver(name.record(), columns, 16)
  wrapped = above_the_range(driver.press("\r"))
  needed = if width(glyphs) <= columns - 4 { 0 } else { lines_to_wrap(glyphs, columns - 2) }
  expect wrapped.size == min(needed, 3)
  if 0 < needed <= 3 { expect wrapped.join("") == shown(glyphs) }
  if needed > 3 {
    (start, end) = widths_of_ends(wrapped.join(""), glyphs)
    expect start + 1 + end >= 3 * (columns - 3) and (start - end).abs() <= 4
  }
}

test "a long name never hides a row that a short one would show" {
  (columns, height) = (each(1, 3, 4, 30, 69, 70, 71, 72, 80), each(1..=16))
  name = "n".repeat(each(77, 100, 300))
  filter = each("", "r", "rr")
  entries = "guest 0x0 0x5000 8K r--\nguest 0x2000 0x0 4K r--\nhost 0x0 0x9000 1M rwx"
  var long = Driver("region 0x0 16K {name}\n{entries}", columns, height)
  var short = Driver("region 0x0 16K n\n{entries}", columns, height)
  for keys in ["\r{filter}", "{down}", "{down}"] {
    (frame, expected) = (long.press(keys), short.press(keys))
    expect selection(frame) == selection(expected)
    for message in ["too short", "No run has"] {
      expect frame.text().contains(message) == expected.text().contains(message)
    }
  }
}

test "the full name shows as soon as there's room for it and one row" {
  (columns, row_lines) = each((80, 2), (50, 3))
  (filter, filter_lines) = each(("", 0), ("r", 1))
  spare = each(-1, 0)
  var driver = Driver(sections, columns, 8 + 2 + row_lines + filter_lines + spare)
  expect above_the_range(driver.press("\r{filter}")).size == if spare < 0 { 0 } else { 2 }
}

test "names are cut afresh when the terminal or the size column changes width" {
  name = "start{"x".repeat(100)}finish"
  var driver = Driver("region 0x0 4K {name}\n".repeat(40) + "region 0x1 123456789 {name}", 100, 16)
  _ = driver.press("")
  driver.session.resize((80, 16))
  for keys in ["", page_down, page_down.repeat(4)] {
    expect lines(driver.press(keys))[4..14].all(line => is_cut(line.cut(' ').0, "start", "finish"))
  }

  expect selection(driver.press("")).ends_with("123456789B")
  _ = driver.press("\r")
  driver.session.resize((60, 16))
  frame = driver.press("")
  expect is_cut(lines(frame)[0], "╭ start", "finish ╮") and above_the_range(frame).join("") == name
  expect is_cut(lines(frame)[13], "← start", "finish")
}
