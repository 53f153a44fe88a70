// These tests read long names wherever the screen shows them.
import unicode
import extra/tui { Frame }
import ./driving { Driver, lines }

const module_path =
  "/lib/modules/6.8.0-45-generic/kernel/drivers/net/ethernet/intel/e1000e/e1000e.ko"

const sections = """
  region 0xffffffffc0100000 8K {module_path} .text
  region 0xffffffffc0102000 8K {module_path} .data
  """

fn is_cut(text: Str, start: Str, end: Str) -> Bool {
  text.starts_with(start) and text.count("…") == 1 and text.ends_with(end)
}

test "two sections of one module can be told apart, in the list and when open" {
  var driver = Driver(sections, 80, 24)
  listed = lines(driver.press(""))
  expect is_cut(listed[4], "/lib/modules/", "e1000e.ko .text ffffffffc0100000 8K")
  expect is_cut(listed[5], "/lib/modules/", "e1000e.ko .data ffffffffc0102000 8K")

  first = lines(driver.press("\r"))
  expect is_cut(first[0], "╭ /lib/modules/", ".text ╮") and is_cut(first[21], "/lib/", ".data →")
  second = lines(driver.press("n"))
  expect is_cut(second[0], "╭ /lib/modules/", ".data ╮") and is_cut(second[21], "← /lib/", ".text")
}

// The characters that a person sees. `shown` is how the screen draws one.
table Glyph | spelled: Str             | shown: Str               | columns: Int {
  a         | "a"                      | "a"                      | 1
  slash     | "/"                      | "/"                      | 1
  wide      | "界"                     | "界"                     | 2
  accented  | "e\u{301}"               | "e\u{301}"               | 1
  family    | "👨\u{200d}👩\u{200d}👧" | "👨\u{200d}👩\u{200d}👧" | 2
  flag      | "🇩🇪"                     | "🇩🇪"                     | 2
  control   | "\x01"                   | "?"                      | 1
}

type Motif = List<Glyph> where 1 <= it.size <= 9
type Length = Int where 1 <= it <= 250
type Columns = Int where 30 <= it <= 100

// Drawn lists are short, so a name repeats its motif.
data Name { motif: Motif, length: Length }

fn Name.glyphs(self) -> List<Glyph> { List.filled_by(@length, at => @motif[at % @motif.size]) }

fn Name.record(self) -> Text {
  "region 0x0 4K {@glyphs().map(glyph => "{glyph.spelled}").join("")}\n"
}

fn shown(glyphs: [Glyph]) -> Text { glyphs.map(glyph => "{glyph.shown}").join("") }

fn width(glyphs: [Glyph]) -> Int { glyphs.sum(glyph => glyph.columns) }

// Returns the widths of the whole characters that are shown before and after the ellipsis.
fn widths_of_ends(text: Str, glyphs: [Glyph]) -> (Int, Int) {
  (start, some(end)) = text.cut_text("…") else panic("nothing says that {text} is cut")
  (start_size, end_size) = (unicode.grapheme_count(start), unicode.grapheme_count(end))
  expect start_size + end_size < glyphs.size
  (first, last) = (glyphs.first_items(start_size), glyphs.last_items(end_size))
  expect start == shown(first) and end == shown(last)
  (width(first), width(last))
}

// A wide character that doesn't fit can leave a column unused, or make the ends unequal.
fn expect_name_in(text: Str, glyphs: [Glyph], room: Int) {
  if width(glyphs) <= room {
    expect text == shown(glyphs)
    return
  }

  (start, end) = widths_of_ends(text, glyphs)
  expect room - 1 <= start + 1 + end <= room and (start - end).abs() <= 3
}

fn expect_borders_in_line(frame: Frame) {
  for line in frame.text().lines()[..frame.rows - 1] {
    expect tui.display_width(line) == frame.columns
  }
}

test "wherever a name is shown, it's whole or has lost just its middle" (
  name: Name,
  columns: Columns,
) {
  glyphs = name.glyphs()
  var driver = Driver(name.record().repeat(3), columns, 16)
  list = driver.press("")
  expect_borders_in_line(list)
  for line in lines(list)[4..7] {
    [cell, "0000000000000000", "4K"] = line.words().list() else panic("a column is lost: {line}")
    expect_name_in(cell, glyphs, columns - 25)
  }

  open = driver.press("\rn")
  expect_borders_in_line(open)
  expect_name_in(lines(open)[0].words().list()[1], glyphs, columns - 4)
  ["←", previous, next, "→"] = lines(open)[13].words().list() else panic("an arrow is lost")
  expect_name_in(previous, glyphs, (columns - 8) / 2)
  expect_name_in(next, glyphs, (columns - 8).ceil_div(2))
}

test "a tab in a name never pushes its end or an arrow out of sight" {
  name = each("start\t{"x".repeat(each(0..12))}\t.end", "start{"x\t".repeat(20)}.end")
  var driver = Driver("region 0x0 4K {name}\n".repeat(3), each(44..60), 16)
  expect lines(driver.press(""))[4].ends_with(".end 0000000000000000 4K")
  open = lines(driver.press("\rn"))
  expect open[0].contains(".end ") and open[13].contains(".end start")
  expect open[13].starts_with("← start") and open[13].ends_with(".end →")
}

test "the arrows stay in sight while each has a column" {
  var driver = Driver("region 0x0 4K 界界\n".repeat(3), each(6..20), 16)
  neighbors = lines(driver.press("\rn"))[13]
  expect neighbors.starts_with("←") and neighbors.ends_with("→")
}
