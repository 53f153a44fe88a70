// What a screen says in place of a list that has no room.
import extra/term_ui as ui

const message = "The terminal is too short."

// `lines` is how many the list was given. If there are none, the message covers the first line.
internal fn say_too_short(lines: Size) {
  if lines > 0 {
    ui.label(message)
  } else {
    ui.overlay(:top_left, width: :fill, () => ui.label(message))
  }
}
