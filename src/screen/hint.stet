// A separator with a few words of help in it. They share its line, so they cost a list no row.
import extra/term_ui as ui

// The dash before the words, and a space on each side of them.
internal const frame_columns = 3

internal fn show(words: Str) {
  ui.row(gap: 1, () => {
    ui.label("─ {words}", style: ui.theme().muted)
    ui.column(width: :fill, () => ui.separator())
  })
}
