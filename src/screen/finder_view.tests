// These tests search drawn names, and read the screen.
import unicode
import snapshot/samples { snapshot_of }
import ./driving { Driver, down, drive_example, escape, lines, listed, selection }
import ./query

// With so few letters, a query often matches some names and not others, and names often differ only
// in their order, their capitals or an accent.
table Letter | spelled: Str {
  a          | "a"
  b          | "b"
  capital_a  | "A"
  e          | "e"
  accented   | "é"
  capital_e  | "É"
}

type Word = List<Letter> where 1 <= it.size <= 4
type Phrase = List<Letter> where 1 <= it.size <= 3
type Names = List<Word> where 1 <= it.size <= 30
type Fragments = List<Word> where it.size <= 2

fn spell(letters: [Letter], between: Str = "") -> Text {
  letters.map(letter => "{letter.spelled}").join(between)
}

fn without_capitals(name: Str) -> Text { name.replace("A", "a").replace("É", "é") }

fn without_accents(name: Str) -> Text { name.replace("é", "e").replace("É", "E") }

fn has_in_order(name: Str, fragment: Str) -> Bool {
  var found = 0
  for byte in name.bytes {
    if fragment.get(found) == byte { found += 1 }
  }

  found == fragment.size
}

fn is_match(name: Str, query: Str) -> Bool {
  searched = if query == without_capitals(query) { without_capitals(name) } else { "{name}" }
  query.words().all(fragment => has_in_order(without_accents(searched), without_accents(fragment)))
}

test "a search lists each matching region once, and Enter opens the selected one" (
  drawn: Names,
  fragments: Fragments,
) {
  names = drawn.map(word => spell(word))
  query = fragments.map(word => spell(word)).join(" ")
  var records = "", expected = List<Text>()
  for at, name in names {
    records = "region 0x{at.hex(1)}000 4K {name}\n{records}"
    if is_match(name, query) { expected.push("{name} {(at * 4096).hex(16)} 4K") }
  }

  var driver = Driver(records, 60, 12), visited = List<Text>()
  var frame = driver.press(query)
  expect lines(frame)[1].ends_with(" {expected.size}/{names.size}")
  for _ in expected {
    visited.push(selection(frame))
    [name, address, _] = selection(frame).words().list() else panic("a region has three cells")
    opened = lines(driver.press("\r"))
    expect opened[0].starts_with("╭ {name} ─") and opened[1].starts_with("{address}-")
    _ = driver.press(escape)
    frame = driver.press(down)
  }

  expect visited.sorted() == expected.sorted()
  if query.is_empty() { expect visited == expected }
}

// The regions have 4K each, from 0x1000 up.
fn drive_names(names: [Text]) -> Driver {
  var records = ""
  for at, name in names { records.add("region 0x{(at + 1).hex(1)}000 4K {name}\n") }
  Driver(records, 80, names.size + 6)
}

fn queue_names() -> List<Text> { List.filled_by(64, at => "nic {at / 16} queue {at % 16}") }

test "a whole name selects its region, though others have the same fragments" {
  var driver = drive_names(queue_names())
  for at, name in queue_names() {
    expect selection(driver.press(name)) == "{name} {((at + 1) * 4096).hex(16)} 4K"
    _ = driver.press(escape)
  }
}

test "the other matches keep their order, and so do all if the search is nobody's name" {
  (typed, first_three) = each(
    ("nic 3 queue 3", ["nic 3 queue 3", "nic 0 queue 3", "nic 1 queue 3"]),
    ("queue 3 nic 3", ["nic 0 queue 3", "nic 1 queue 3", "nic 2 queue 3"]),
  )
  var driver = drive_names(queue_names())
  shown = listed(driver.press(typed))
  expect shown.size == 22
  for at, name in first_three { expect shown[at].starts_with("{name} ") }
}

test "equal names come first, then those that differ only in capitals, and then the rest" {
  (typed, pages) =
    each(("heap", [2, 6, 1, 5, 4, 3][..]), (" heap ", [2, 6, 1, 5, 4, 3][..]), ("Heap", [1][..]))
  names: List<Text> = ["Heap", "heap", "my heap", "heap 2", "HEAP", "heap"]
  var driver = drive_names(names)
  expect listed(driver.press(typed))
    == pages.map(page => "{names[page - 1]} {(page * 4096).hex(16)} 4K")
}

test "a name lists its own regions, those with other capitals, and the rest, each in fuzzy order" (
  drawn: [Phrase; 20],
  chosen: u8,
  has_spaces: Bool,
) {
  names = drawn.map(phrase => spell(phrase, between: " "))
  name = names[Int(chosen) % names.size]
  typed = if has_spaces { "  {name} " } else { name }
  var own = List<Text>(), alike = List<Text>(), rest = List<Text>()
  for at in fuzzy.query(typed).best_match_indexes(names, names.size) {
    line = "{names[at]} {((at + 1) * 4096).hex(16)} 4K"
    if names[at] == name {
      own.push(line)
    } else if without_capitals(names[at]) == without_capitals(name) {
      alike.push(line)
    } else {
      rest.push(line)
    }
  }

  var driver = drive_names(names)
  frame = driver.press(typed)
  expect listed(frame) == own + alike + rest and selection(frame) == own[0]
}

// Matching takes a name's length times the search's, so these keep both to a few hundred bytes.
type ShortText = Text where it.size <= 40
type Repeats = Int where 1 <= it <= 10

// This leaves out the keys, since a name may have characters that can't be typed.
test "any whole name chooses a region with that name" (words: [ShortText; 3], repeats: Repeats) {
  (one, other) = (words[0].repeat(repeats), words[1] + words[2])
  names = ["{one} {other}", "{other} {one}", "{one}{other}", unicode.upper(one), one]
  records = names
    .map(name => "region 0x0 4K {name.replace("\r", "").replace("\n", "")}")
    .filter(record => record.trim() != "region 0x0 4K")
  parsed = snapshot_of(records.join("\n"))
  var finder = Finder(parsed.regions)
  for region in parsed.regions {
    finder.search(
      parsed,
      if query.parse(region.name) is :name { region.name } else { " {region.name}" },
    )
    choice = finder.choice(parsed.regions) else panic("{region.name} finds nothing")
    expect parsed.regions[choice.region_index].name == region.name
  }
}

test "the prefixes are named just when the search is empty or no name matches" {
  (typed, is_named) =
    each(("", true), ("zzz", true), ("gva", true), ("e1", false), ("gva:1", false))
  var driver = drive_example(each(44, 80), each(6, 7, 24))
  expect lines(driver.press(typed))[2].contains("gva:, gpa: or hpa: and an address") == is_named
}
