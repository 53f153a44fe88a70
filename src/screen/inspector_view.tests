// These tests go from a drawn region's records to the text on the screen.
import extra/tui { Frame }
import ./driving {
  Driver, down, drive_example, end, escape, home, lines, list_area, listed, page_down, page_up,
  selection, up,
}
import ./plan { Expected, Plan, Row }

// The borders and the scrollbar.
const frame_columns = 3

// From 44 columns, the three-line form has room for any address.
type Columns = Int where 44 <= it <= 130
type Width = just_wide_enough | just_too_narrow | exactly(Columns)

fn Width.columns(self, expected: Expected) -> Int {
  match self {
    :just_wide_enough => expected.table_width + frame_columns
    :just_too_narrow => expected.table_width + frame_columns - 1
    :exactly(columns) => columns
  }
}

fn is_wide_at(columns: Int, expected: Expected) -> Bool {
  expected.table_width + frame_columns <= columns
}

fn summary_on(frame: Frame) -> List<Text> { frame.text().lines()[1..3].map(line => "{line}") }

// A line that's too long for the panel ends in an ellipsis.
fn in_panel(line: Str, columns: Int) -> Text {
  room = columns - 2
  if line.size <= room { "│{line.pad_end(room)}│" } else { "│{line[..room - 1]}…│" }
}

// The keys that make each demand on a permission.
table Wish | presses: Int {
  either   | 0
  with_it  | 1
  without  | 2
}

fn keys_for(wishes: [Wish; 3]) -> Text {
  "r".repeat(wishes[0].presses) + "w".repeat(wishes[1].presses) + "x".repeat(wishes[2].presses)
}

fn is_wished_for(row: Row, wishes: [Wish; 3]) -> Bool {
  for at, wish in wishes {
    if wish is :either { continue }
    if row.permissions == "hole" or (row.permissions[at] is '-' | '!') != (wish is :without) {
      return false
    }
  }

  true
}

test "the screen has a region's exact rows and totals, in either form" (plan: Plan, width: Width) {
  expected = plan.expected()
  columns = width.columns(expected)
  var driver = Driver(expected.records, columns, 3 * expected.rows.size + 8)
  frame = driver.press("\r")
  expect listed(frame) == expected.rows.flat_map(row => row.lines(is_wide_at(columns, expected)))
  expect summary_on(frame) == expected.summary.map(line => in_panel(line, columns))
}

test "a filter shows and counts just the runs that were asked for, under the same totals" (
  plan: Plan,
  wishes: [Wish; 3],
) {
  expected = plan.expected()
  var driver = Driver(expected.records, 130, expected.rows.size + 10)
  frame = driver.press("\r" + keys_for(wishes))
  expect summary_on(frame) == expected.summary.map(line => in_panel(line, 130))

  kept = expected.rows.filter(row => is_wished_for(row, wishes))
  if kept.is_empty() {
    expect listed(frame) == ["No run has these permissions."]
  } else {
    expect listed(frame) == kept.flat_map(row => row.lines(true))
  }

  if keys_for(wishes) != "" {
    runs = expected.rows.count(row => row.permissions != "hole")
    expect lines(frame)[3].starts_with("Showing {kept.size} of {runs.with_noun("run")}: ")
  }
}

test "a region with only holes lists them, and a filter then has no runs to show" {
  records = """
    region 0x0 16K a
    guest 0x0 0x5000 4K rw-
    guest 0x1000 0x6000 4K r-x
    guest 0x2000 0x9000 4K rw-
    """
  var driver = Driver(records, 80, 24)
  frame = driver.press("\r")
  expect lines(frame)[2] == "0 runs, 3 holes, 0 of 4 pages mapped"
  expect listed(frame) == [
    "0000000000000000 8K 00005000-00006fff not backed hole",
    "0000000000002000 4K 00009000-00009fff not backed hole",
    "0000000000003000 4K not mapped - hole",
  ]

  filtered = driver.press("r")
  expect lines(filtered)[3] == "Showing 0 of 0 runs: readable"
  expect listed(filtered) == ["No run has these permissions."]
}

table Step  | key: Str {
  reading   | "r"
  writing   | "w"
  executing | "x"
  clearing  | "a"
  moving    | down
}

type Steps = List<Step> where it.size <= 30

test "each filter selects the row at my place, or the next, or the last, whatever came between" (
  plan: Plan,
  steps: Steps,
) {
  expected = plan.expected(min_pieces: 12)
  rows = expected.rows
  var driver = Driver(expected.records, 130, 14)
  var place = 6 % rows.size, wishes = [Wish.either; 3]
  _ = driver.press("\r" + down.repeat(place))
  for step in steps {
    match step {
      :clearing => wishes = [Wish.either; 3]
      :moving => {}
      else => wishes[Int(step)] = Wish.all[(wishes[Int(step)].presses + 1) % 3]
    }

    frame = driver.press(step.key)
    last = rows.find_last_where(row => is_wished_for(row, wishes)) else continue
    place = min(place + Int(step is :moving), last)
    while not is_wished_for(rows[place], wishes) { place += 1 }
    expect selection(frame) == rows[place].lines(true)[0]
  }
}

// The lines of the screen that aren't rows: borders, totals, separators, neighbors and keys.
const frame_lines = 8

type Length = Int where 40 <= it <= 120
type SpareLines = Int where 0 <= it <= 25

// Returns the positions of the rows on the screen, and of the selected one. The screen has to have
// as many consecutive, whole rows as fit.
fn rows_on(frame: Frame, rows: [Row], is_wide: Bool, room: Int) -> (List<Int>, Int) {
  selected = rows.find_where(row => row.lines(is_wide).join("\n") == selection(frame))
    else panic("the selection isn't a whole row: {selection(frame)}")
  shown = listed(frame)
  top = rows.find_where(row => row.lines(is_wide)[0] == shown[0])
    else panic("the list begins partway through a row: {shown[0]}")
  count = min(room / rows[0].lines(is_wide).size, rows.size)
  expect shown == rows[top..top + count].flat_map(row => row.lines(is_wide))
  (List.filled_by(count, at => top + at), selected)
}

test "scrolling puts every row of a long region on the screen, whole" (
  plan: Plan,
  length: Length,
  width: Width,
  spare_lines: SpareLines,
  is_upward: Bool,
  is_by_page: Bool,
) {
  expected = plan.expected(min_pieces: length)
  (rows, columns) = (expected.rows, width.columns(expected))
  is_wide = is_wide_at(columns, expected)
  room = spare_lines + if is_wide { 1 } else { 3 }
  var driver = Driver(expected.records, columns, frame_lines + Int(is_wide) + room)
  var frame = driver.press(if is_upward { "\r{end}" } else { "\r" })
  key = match (is_upward, is_by_page) {
    (false, false) => down
    (false, true) => page_down
    (true, false) => up
    (true, true) => page_up
  }

  var is_seen = List.filled(rows.size, false)
  for presses in 0..rows.size {
    (whole, selected) = rows_on(frame, rows, is_wide, room)
    for at in whole { is_seen[at] = true }
    moved = if is_upward { rows.size - 1 - selected } else { selected }
    expect if is_by_page { moved >= presses } else { moved == presses }
    if moved == rows.size - 1 { break }
    frame = driver.press(key)
  }

  expect is_seen.find(false) is none
}

const too_short = "The terminal is too short."

// Without the message, the three-line form would lose its host line, with nothing to show for it.
test "a terminal says so if it has no room for a whole row" {
  entries = "guest 0x0 0x5000 4K rwx\nhost 0x5000 0x9000 4K rwx"
  (columns, height) = each((50, 9), (50, 10), (80, 9))
  var driver = Driver("region 0x0 8K a\nregion 0x1000 4K b\n{entries}", columns, height)
  expect listed(driver.press("\r")) == [too_short]

  driver.session.resize((columns, 11))
  expect selection(driver.press("")).contains("00009000-00009fff")
  expect selection(driver.press(down)).contains("not mapped")

  // The filter's line takes the last of the room, and the keys still work.
  driver.session.resize((columns, if columns == 50 { 11 } else { 10 }))
  expect listed(driver.press("r")) == [too_short]
  expect selection(driver.press("a")).contains("00009000-00009fff")
}

type FewColumns = Int where 4 <= it < 44

test "an address that's too wide even for the three-line form ends in an ellipsis" (
  plan: Plan,
  columns: FewColumns,
) {
  expected = plan.expected()
  name_lines = if "drawn".size <= columns - 4 { 0 } else { "drawn".size.ceil_div(columns - 2) }
  var driver = Driver(expected.records, columns, 3 * expected.rows.size + frame_lines + name_lines)
  shown = lines(driver.press("\r"))[4 + name_lines..]
  for at, line in expected.rows.flat_map(row => row.lines(false)) {
    expect shown[at] == line
      or shown[at].strip_suffix("…") is some(start) and line.starts_with(start)
  }
}

test "a list with four lines begins with a row's first line, and leaves the spare one blank" {
  var driver = drive_example(50, 12)
  expect list_area(driver.press("e1drv\r{down}"))
    == ["ffffffffc0103000 4K r--", "guest 06003000-06003fff", "host 2c9403000-2c9403fff", ""]
  expect list_area(driver.press(end))
    == ["ffffffffc0107000 4K hole", "guest 0c100000-0c100fff", "host not backed", ""]
}

test "Page Down goes by the whole rows of a list that has a spare line" {
  var driver = drive_example(50, 18)
  frame = driver.press("kernel direct\r")
  expect listed(frame).size == 9 and list_area(frame)[9..] == [""]
  expect selection(driver.press(page_down)).starts_with("ffff888002000000 ")
  paged = driver.press(page_down)
  expect selection(paged).starts_with("ffff888006200000 ")
  expect listed(paged)[0].starts_with("ffff888002000000 ")
}

type Height = Int where 9 <= it <= 30
type RowIndex = Int where 0 <= it < 40

// Every way to move the list, or to change its rows or its room.
type Action = press(u8) | click(line: Height) | resize(Columns, Height) | open_at(RowIndex)

fn Action.perform(self, edit driver: Driver) -> Frame {
  (wheel_up, wheel_down) = ("\x1b[<64;5;7M", "\x1b[<65;5;7M")
  keys = [down, end, up, page_down, page_up, home, wheel_down, wheel_up, "w", "a", "n", "p"]
  if self is :resize(columns, height) { driver.session.resize((columns, height)) }
  driver.press(match self {
    :press(choice) => keys[Int(choice) % keys.size]
    :click(line) => "\x1b[<0;5;{line - 4}M\x1b[<0;5;{line - 4}m"
    :resize(_, _) => ""
    :open_at(row) => "{escape}\x15gva:{row.hex(1)}000\r"
  })
}

test "however I got there, a guest or host line is under its row's first, and the selection is whole" (
  height: Height,
  actions: [Action; 20],
) {
  var records = "region 0x0 160K a\nregion 0x0 160K {"long".repeat(25)}\nhost 0x0 0x0 4K rwx"
  for page in 0..40 {
    records.add("\nguest 0x{page.hex(1)}000 0x0 4K {["r--", "rw-"][page % 2]}")
  }

  var driver = Driver(records, 50, height)
  _ = driver.press("\r")
  for action in actions {
    frame = action.perform(edit driver)
    if frame.text().contains(too_short) or frame.text().contains("Guest virtual") { continue }
    for at, line in listed(frame) { expect line.starts_with(["0000", "guest ", "host "][at % 3]) }
    expect selection(frame).lines().size == 3
  }
}
