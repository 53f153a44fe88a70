// These tests search drawn names, and read the screen.
import ./driving { Driver, down, escape, lines, selection }

// With so few letters, a query often matches some names and not others.
table Letter | spelled: Str {
  a          | "a"
  b          | "b"
  c          | "c"
  capital_a  | "A"
}

type Word = List<Letter> where 1 <= it.size <= 4
type Names = List<Word> where 1 <= it.size <= 30
type Fragments = List<Word> where it.size <= 2

fn spell(word: Word) -> Text { word.map(letter => "{letter.spelled}").join("") }

fn has_in_order(name: Str, fragment: Str) -> Bool {
  var found = 0
  for byte in name.bytes {
    if fragment.get(found) == byte { found += 1 }
  }

  found == fragment.size
}

fn is_match(name: Str, query: Str) -> Bool {
  searched = if query.has('A') { "{name}" } else { name.lower_ascii() }
  query.words().all(fragment => has_in_order(searched, fragment))
}

test "a search lists each matching region once, and Enter opens the selected one" (
  drawn: Names,
  fragments: Fragments,
) {
  names = drawn.map(word => spell(word))
  query = fragments.map(word => spell(word)).join(" ")
  var records = "", expected = List<Text>()
  for at, name in names {
    records = "region 0x{at.hex(1)}000 4K {name}\n{records}"
    if is_match(name, query) { expected.push("{name} {(at * 4096).hex(16)} 4K") }
  }

  var driver = Driver(records, 60, 12), listed = List<Text>()
  var frame = driver.press(query)
  expect lines(frame)[1].ends_with(" {expected.size}/{names.size}")
  for _ in expected {
    listed.push(selection(frame))
    [name, address, _] = selection(frame).words().list() else panic("a region has three cells")
    opened = lines(driver.press("\r"))
    expect opened[0].starts_with("╭ {name} ─") and opened[1].starts_with("{address}-")
    _ = driver.press(escape)
    frame = driver.press(down)
  }

  expect listed.sorted() == expected.sorted()
  if query.is_empty() { expect listed == expected }
}
