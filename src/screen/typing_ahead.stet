// Makes keys that were typed while the picker was busy do what they usually do. They arrive
// together, and would go wrong in three ways:
//
// - An Esc and the key after it would be read as Alt, which `ui_options` turns off.
// - Even so, term_ui takes Esc and then `P1`, `]1`, `_G` or the like for the start of a terminal's
//   reply, and drops what follows. A search for `P2P` or `_GLOBAL` begins that way, so
//   `with_escapes_kept` ends the Esc first.
// - An Enter that's typed during the loading arrives as another key, which `is_early_enter` takes.
pub module

import screen_io { ScreenIo }
import extra/term_ui as ui

internal const ui_options = ui.Options { uses_alt: false }

const escape: u8 = 0x1b

// This says that the window has the focus. The picker ignores it, and no reply can go on with it.
const ignored_event = "\x1b[I"

// Shows a view until it quits. The picker has no work to lose, so it doesn't pay for a copy of its
// state at each key.
pub fn run(view: fn(edit ui.ViewProvider)) -> ui.Ending {
  with ScreenIo = EscapeKeepingScreen {} { ui.run_without_undo(ui_options, view) }
}

// The terminal is in line mode while the snapshot loads, and sends Enter as LF, which is Ctrl-J.
internal fn is_early_enter() -> Bool { ui.is_pressed(:char('j'), mods: :ctrl) }

// Puts an event between each Esc and any keys after it that only look like a reply.
// `follows_escape` says whether the byte before these was an Esc.
internal fn with_escapes_kept(bytes: [u8], follows_escape: Bool) -> List<u8> {
  var kept = List<u8>()
  for at, byte in bytes {
    is_after_escape = if at == 0 { follows_escape } else { bytes[at - 1] == escape }
    if is_after_escape and byte is 'P' | ']' | '_' and not is_whole_reply(bytes[at..]) {
      kept.extend(ignored_event)
    }

    kept.push(byte)
  }

  kept
}

// The picker asks the terminal nothing, but an answer to the program before it may come late.
fn is_whole_reply(bytes: [u8]) -> Bool {
  end = bytes.find_where(byte => byte < ' ') else return false
  bytes[end..].starts_with("\x07") or bytes[end..].starts_with("\x1b\\")
}

// Wraps the screen's own provider, and changes only what it reads.
type EscapeKeepingScreen {}

EscapeKeepingScreen is ScreenIo {
  forward size, palette, is_full_screen, hold, release, draw, write, wait_for_resize, suspend

  fn read(self, max_bytes: Size) -> ScreenIo.read {
    received = ScreenIo.read(max_bytes)
    if received is :bytes(bytes) { :bytes(EscapeKeeper.pass_on(bytes)) } else { received }
  }
}

// Applies `with_escapes_kept` to each read in turn. It's a port because an Esc may be the last byte
// of a read, and a provider that waits can't remember that itself.
pub port EscapeKeeper {
  pass_on(bytes: [u8]) -> List<u8>
}

default EscapeKeeper = PreviousRead {}

shared type PreviousRead { ended_in_escape: Bool = false }

PreviousRead is EscapeKeeper {
  fn pass_on(edit self, bytes: [u8]) -> List<u8> {
    kept = with_escapes_kept(bytes, @ended_in_escape)
    if bytes.last() is some(last) { @ended_in_escape = last == escape }
    kept
  }
}
