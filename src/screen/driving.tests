// Types into the picker, with no terminal, and reads its screen.
import snapshot { Snapshot }
import extra/term_ui as ui
import extra/tui { Frame }
import snapshot/samples { snapshot_of }
import snapshot/whole_text
import ./picker { Picker }
import ./typing_ahead

pub const up = "\x1b[A"
pub const down = "\x1b[B"
pub const right = "\x1b[C"
pub const left = "\x1b[D"
pub const page_up = "\x1b[5~"
pub const page_down = "\x1b[6~"
pub const home = "\x1b[H"
pub const end = "\x1b[F"
pub const escape = "\x1b"

pub const example: Str = embed "../../examples/linux-guest.snap"

pub data Driver { picker: Picker, session: ui.Session }

fn Driver.of(take snapshot: Snapshot, columns: Int, height: Int) -> Driver {
  Driver { picker: Picker(snapshot), session: ui.Session.new((columns, height)) }
}

pub fn Driver.new(records: Str, columns: Int, height: Int) -> Driver {
  Driver.of(snapshot_of(records), columns, height)
}

pub fn drive_example(columns: Int = 80, height: Int = 24) -> Driver {
  Driver.of(whole_text.parse(example), columns, height)
}

// The keys arrive together, and are read as `typing_ahead.run` would read them. An Esc at their end
// takes effect at once, so it never waits for the next call's keys.
pub fn Driver.press(edit self, keys: Str) -> Frame {
  kept = typing_ahead.with_escapes_kept(keys, follows_escape: false)
  @session.send_keys(kept.utf8_lossy(), uses_alt: typing_ahead.ui_options.uses_alt)
  @session.render((edit provider) => with ui.View = edit provider { @picker.show() })
}

// Returns a text's lines, with single spaces and no borders or scrollbar.
fn squeezed(text: Str) -> List<Text> {
  text.lines().map(line => line.replace("│", "").replace("┃", "").words().list().join(" "))
}

pub fn lines(frame: Frame) -> List<Text> { squeezed(frame.text()) }

pub fn selection(frame: Frame) -> Text { squeezed(ui.highlighted_text(frame)).join("\n") }

// Returns every line that either screen has for its list, between the first separator and the next
// one or the border.
pub fn list_area(frame: Frame) -> List<Text> {
  copy lines(frame).split_where(line => line.starts_with("─") or line.starts_with("╰"))[1]
}

const headings: [Str] = [
  "Region Guest virtual Size",
  "Region Guest virtual Perm",
  "Guest virtual Size Guest physical Host physical Perm",
]

// Returns what's in that area, without a heading or the blank lines at the bottom.
pub fn listed(frame: Frame) -> List<Text> {
  var shown = list_area(frame)
  if shown.first() is some(top) and headings.has(top) { shown.remove(0) }
  while shown.last() == "" { _ = shown.pop() }
  shown
}

// The screen that the whole program's output leaves on a terminal.
pub fn drawn_by(output: [u8]) -> Frame {
  var pane = tui.Pane.new(80, 24, 0)
  _ = pane.push(output.cut_bytes("\x1b[?1049l").0)  // That code leaves the full screen.
  pane.frame(0)
}
