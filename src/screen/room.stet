// What a screen says in place of a list that's empty or has no room.
import extra/term_ui as ui

const message = "The terminal is too short."

// Says why there's nothing to list, if there's a line to say it on.
internal fn say(reason: Str, lines: Size) {
  if lines > 0 { ui.text(reason) } else { say_too_short(lines) }
}

// `lines` is how many the list was given. If there are none, the message covers the first line.
internal fn say_too_short(lines: Size) {
  if lines > 0 {
    ui.label(message)
  } else {
    ui.overlay(:top_left, width: :fill, () => ui.label(message))
  }
}
