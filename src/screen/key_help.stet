// The last line of the screen. `ui.key_help` would leave out the widgets' own keys, such as Enter.
import extra/term_ui as ui
import extra/tui { Run, Style }

internal fn show(keys: [(Str, Str)]) {
  var runs = List<Run>()
  for (key, action) in keys {
    runs.push(Run { text: " {key}", style: Style { bold: true } })
    runs.push(Run { text: " {action} ", style: ui.theme().muted })
  }

  ui.styled_text(runs, wraps: false)
}
