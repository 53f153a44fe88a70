// Draws up a region a row at a time, and gives both its records and what the screen has to say of
// it. It calls none of the program's code, so it can't share a mistake with it.
import snapshot/permissions { Permissions }

table Zone | first_page: Int {
  low      | 0
  below_4g | 0xf_ff00  // Addresses gain a digit partway through the region.
  user     | 0x7_f3a1_0000
  kernel   | 0xf_fff8_8800_0000
  top      | 1 << 52
}

table Scale | pages: Int {
  page      | 1
  mebibyte  | 1 << 8
  gibibyte  | 1 << 18
  tebibyte  | 1 << 28
}

type Kind = run(guest: Permissions, host: Permissions) | host_hole(Permissions) | guest_hole
type Amount = Int where 1 <= it <= 1100
data Piece { kind: Kind, amount: Amount, scale: Scale }
type Pieces = List<Piece> where 1 <= it.size <= 8
type Margin = Int where 0 <= it < 2048

pub type Plan {
  pieces: Pieces,
  virtual: Zone,
  guest: Zone,
  host: Zone,
  head: Margin,  // how many bytes of its first page the region leaves out
  tail: Margin,  // and of its last
}

// `permissions` is three characters, or "hole".
pub data Row { virtual: Text, size: Text, guest: Text, host: Text, permissions: Text }

pub data Expected { records: Text, summary: List<Text>, rows: List<Row>, table_width: Int }

pub fn Row.lines(self, is_wide: Bool) -> List<Text> {
  if is_wide {
    return ["{@virtual} {@size} {@guest} {@host} {@permissions}"]
  }

  ["{@virtual} {@size} {@permissions}", "guest {@guest}", "host {@host}"]
}

// Where a piece's pages begin in each of the three address spaces.
data Placed { kind: Kind, pages: Int, virtual: Int, guest: Int, host: Int }

// Guest frames go up with gaps between them, and host frames go down, so no two pieces can merge.
fn Plan.placed(self, repeats: Int) -> List<Placed> {
  var pieces = List<Piece>()
  for _ in 0..repeats {
    for piece in @pieces {
      is_same_hole = piece.kind is :guest_hole and pieces.last()?.kind == Kind.guest_hole
      if not is_same_hole { pieces.push(piece) }
    }
  }

  total = pieces.sum(piece => piece.amount * piece.scale.pages)
  virtual = min(@virtual.first_page, (1 << 52) - total)
  guest = min(@guest.first_page, (1 << 52) - total - (pieces.size - 1))
  host_end = min(@host.first_page + total, 1 << 52)
  var placed = List<Placed>(), done = 0
  for at, piece in pieces {
    pages = piece.amount * piece.scale.pages
    placed.push(Placed {
      kind: piece.kind,
      pages,
      virtual: virtual + done,
      guest: guest + done + at,
      host: host_end - done - pages,
    })

    done += pages
  }

  placed
}

// The pieces are repeated until there are that many of them.
pub fn Plan.expected(self, min_pieces: Int = 1) -> Expected {
  placed = @placed(min_pieces.ceil_div(@pieces.size))
  runs = placed.filter(piece => piece.kind is :run(_, _))
  in_guest = placed.filter(piece => piece.kind is not :guest_hole)
  guest_digits = digits_for(in_guest.map(piece => piece.guest + piece.pages))
  host_digits = digits_for(runs.map(piece => piece.host + piece.pages))
  rows = placed.map(piece => piece.row(guest_digits, host_digits))
  size_width = max(rows.map(row => row.size.size).max() else 0, 4)

  (pages, mapped) = (placed.sum(piece => piece.pages), runs.sum(piece => piece.pages))
  first = first_byte(placed[0].virtual) + u64(@head)
  last = last_byte(placed[0].virtual + pages) - u64(@tail)
  bytes = Int(last - first) + 1
  counts = "{runs.size.with_noun("run")}, {(rows.size - runs.size).with_noun("hole")}"
  Expected {
    records: "region 0x{first.hex(1)} {bytes} drawn\n"
      + placed.map(piece => piece.entries()).join(""),
    summary: [
      "{first.hex(16)}-{last.hex(16)}  {size_text(bytes)}",
      "{counts}, {mapped.with_commas()} of {pages.with_noun("page")} mapped",
    ],
    rows,
    table_width: 16 + size_width + (2 * guest_digits + 1) + (2 * host_digits + 1) + 4 + 4 * 2,
  }
}

// The host maps a run by two entries, which the program has to merge.
fn Placed.entries(self) -> Text {
  half = @pages / 2
  match @kind {
    :run(in_guest, on_host) => entry("guest", @virtual, @guest, @pages, in_guest)
      + entry("host", @guest + half, @host + half, @pages - half, on_host)
      + entry("host", @guest, @host, half, on_host)
    :host_hole(in_guest) => entry("guest", @virtual, @guest, @pages, in_guest)
    :guest_hole => ""
  }
}

fn entry(stage: Str, page: Int, frame: Int, pages: Int, allowed: Permissions) -> Text {
  if pages == 0 { return "" }
  "{stage} 0x{page.hex(1)}000 0x{frame.hex(1)}000 {pages * 4}K {letters(allowed)}\n"
}

fn Placed.row(self, guest_digits: Int, host_digits: Int) -> Row {
  guest = range_text(@guest, @pages, guest_digits)
  hole = Row {
    virtual: first_byte(@virtual).hex(16),
    size: size_text(@pages * 4096),
    guest: "not mapped",
    host: "-",
    permissions: "hole",
  }

  match @kind {
    :run(in_guest, on_host) => Row {
      ..hole,
      guest,
      host: range_text(@host, @pages, host_digits),
      permissions: through_both(in_guest, on_host),
    }
    :host_hole(_) => Row { ..hole, guest, host: "not backed" }
    :guest_hole => hole
  }
}

fn letters(stage: Permissions) -> Text {
  (if stage.is_readable { "r" } else { "-" })
    + (if stage.is_writable { "w" } else { "-" })
    + (if stage.is_executable { "x" } else { "-" })
}

// The guest's own letters, with a `!` for each one that the host lacks.
fn through_both(in_guest: Permissions, on_host: Permissions) -> Text {
  letters(in_guest)
    .char_list()
    .map(c => if c == '-' or letters(on_host).contains("{c}") { "{c}" } else { "!" })
    .join("")
}

fn first_byte(page: Int) -> u64 { u64(page) << 12 }

fn last_byte(end_page: Int) -> u64 { first_byte(end_page - 1) | 0xfff }

fn digits_for(end_pages: [Int]) -> Int {
  end_pages.map(end => last_byte(end).hex(8).size).max() else 8
}

fn range_text(frame: Int, pages: Int, digits: Int) -> Text {
  "{first_byte(frame).hex(digits)}-{last_byte(frame + pages).hex(digits)}"
}

fn size_text(bytes: Int) -> Text {
  for (unit, suffix) in [(1 << 40, "T"), (1 << 30, "G"), (1 << 20, "M"), (1 << 10, "K")] {
    if bytes % unit == 0 { return "{bytes / unit}{suffix}" }
  }

  "{bytes}B"
}
