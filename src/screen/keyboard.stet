// Keeps an Esc from being lost among the keys that were typed after it.
//
// Even with no Alt keys, term_ui takes Esc and then `P1`, `]1`, `_G` or the like for the start of a
// terminal's reply, and drops what follows. A search for `P2P` or `_GLOBAL` begins that way.
pub module

import screen_io { ScreenIo }

const escape: u8 = 0x1b

// This says that the window has the focus. The picker ignores it, and no reply can go on with it.
const divider = "\x1b[I"

// Wraps the screen's own provider.
pub data Keyboard {}

pub Keyboard is ScreenIo {
  forward size, palette, is_full_screen, hold, release, draw, write, wait_for_resize, suspend

  fn read(self, max_bytes: Size) -> ScreenIo.read {
    received = ScreenIo.read(max_bytes)
    if received is :bytes(bytes) { :bytes(Escapes.divide(bytes)) } else { received }
  }
}

// An Esc may be the last byte of a read, and a provider that waits can't remember that itself.
pub port Escapes {
  divide(bytes: [u8]) -> List<u8>
}

default Escapes = LastByte {}

shared type LastByte { is_escape: Bool = false }

LastByte is Escapes {
  fn divide(edit self, bytes: [u8]) -> List<u8> {
    var divided = List<u8>()
    for at, byte in bytes {
      if @is_escape and byte is 'P' | ']' | '_' and not is_whole_reply(bytes[at..]) {
        divided.extend(divider)
      }

      divided.push(byte)
      @is_escape = byte == escape
    }

    divided
  }
}

// The picker asks the terminal nothing, but an answer to the program before it may come late.
fn is_whole_reply(bytes: [u8]) -> Bool {
  end = bytes.find_where(byte => byte < ' ') else return false
  bytes[end..].starts_with("\x07") or bytes[end..].starts_with("\x1b\\")
}
