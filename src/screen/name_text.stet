// Fits a region's name into the room that it has. A name's end often matters most, so one that's
// too long loses its middle, where the widgets would cut its end.
import unicode
import extra/tui

internal const ellipsis = "…"

// `indent` is how many columns of its line come before the name, which decides a tab's width.
internal fn fits(name: Str, room: Int, indent: Size = 0) -> Bool {
  tui.display_width(" ".repeat(indent) + name) - indent <= room
}

// Returns what's kept of a name that doesn't fit, before and after the ellipsis.
internal fn ends(name: Str, room: Int) -> (Str, Str) {
  start = start_within(name, (room - 1) / 2)
  rest = name[start.size..]
  (start, end_within(rest, room - 1 - max_width(start)))
}

internal fn fitted(name: Str, room: Int, indent: Size = 0) -> Text {
  if fits(name, room, indent) { return name }
  if room < 1 { return "" }
  (start, end) = ends(name, room)
  "{start}{ellipsis}{end}"
}

// Breaks a name into three lines at most. If it needs more, the second one loses its middle.
internal fn wrapped(name: Str, room: Int) -> List<Text> {
  text = name.replace("\t", " ")
  first = start_within(text, room)
  rest = text[first.size..]
  second = start_within(rest, room)
  third = rest[second.size..]
  if fits(third, room) {
    return [first, second, third].filter(line => not line.is_empty()).map(line => "{line}")
  }

  last = end_within(rest, room)
  [first, fitted(rest[..rest.size - last.size], room), last]
}

// This measures a character at a time, as the two below do, so a tab counts as wide as it can be.
fn max_width(text: Str) -> Int {
  unicode.graphemes(text).map(character => tui.display_width(character)).sum()
}

fn start_within(text: Str, room: Int) -> Str {
  var size = 0, width = 0
  for character in unicode.graphemes(text) {
    width += tui.display_width(character)
    if width > room { break }
    size += character.size
  }

  text[..size]
}

fn end_within(text: Str, room: Int) -> Str {
  var first = text.size, width = 0
  while first > 0 {
    previous = unicode.grapheme_start(text, first - 1)
    width += tui.display_width(text[previous..first])
    if width > room { break }
    first = previous
  }

  text[first..]
}
