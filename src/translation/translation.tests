import snapshot/page_table { page_count }
import snapshot/permissions { Permissions }
import snapshot/samples { snapshot_of }
import ./span { Backing }

// Translates the region that's given as "ADDRESS SIZE".
fn translate(range: Str, entries: [Str]) -> List<Span> {
  parsed = snapshot_of("region {range} test\n{entries.join("\n")}")
  spans_of(parsed, parsed.regions[0])
}

// `shown` has a `!` for each access that's marked.
fn run(first: Page, end: Page, guest_frame: Page, host_frame: Page, shown: Str) -> Span {
  allowed =
    permissions.parse(shown.replace("!", "-")) else panic("the test's permissions are valid")
  marked = Permissions {
    is_readable: shown[0] == '!',
    is_writable: shown[1] == '!',
    is_executable: shown[2] == '!',
  }

  Span { first, end, backing: :run(guest_frame, host_frame, Effective { allowed, marked }) }
}

fn hole(first: Page, end: Page, backing: Backing) -> Span { Span { first, end, backing } }

const two_guest_pages: [Str] = ["guest 0x0 0x5000 4K rw-", "guest 0x1000 0x6000 4K rw-"]

test "pages merge across both stages' entries" {
  host = ["host 0x5000 0x9000 4K rwx", "host 0x6000 0xa000 4K rwx"]
  expect translate("0x0 8K", two_guest_pages + host) == [run(0, 2, 5, 9, "rw-")]
}

test "a jump in host frames splits a run" {
  host = ["host 0x5000 0x9000 4K rwx", "host 0x6000 0x8000 4K rwx"]
  expect translate("0x0 8K", two_guest_pages + host)
    == [run(0, 1, 5, 9, "rw-"), run(1, 2, 6, 8, "rw-")]
}

test "a jump in guest frames splits a run, even if the host frames are consecutive" {
  guest = ["guest 0x0 0x5000 4K rw-", "guest 0x1000 0x7000 4K rw-"]
  host = ["host 0x5000 0x9000 4K rwx", "host 0x7000 0xa000 4K rwx"]
  expect translate("0x0 8K", guest[..] + host) == [run(0, 1, 5, 9, "rw-"), run(1, 2, 7, 10, "rw-")]
}

test "one stage's permissions split a run only if they change the intersection" {
  host = "host 0x5000 0x9000 4K rwx"
  expect translate("0x0 8K", two_guest_pages + [host, "host 0x6000 0xa000 4K rw-"])
    == [run(0, 2, 5, 9, "rw-")]
  expect translate("0x0 8K", two_guest_pages + [host, "host 0x6000 0xa000 4K r-x"])
    == [run(0, 1, 5, 9, "rw-"), run(1, 2, 6, 10, "r!-")]
}

test "marks don't split a run, which has those of all its pages, wherever they are" {
  (one, other) = (each(0..3), each(0..3))
  var entries: List<Text> = ["host 0x5000 0x9000 12K r--"]
  for page in 0..3 {
    letters = "r{if page == one { "w" } else { "-" }}{if page == other { "x" } else { "-" }}"
    entries.push("guest 0x{page}000 0x{page + 5}000 4K {letters}")
  }

  expect translate("0x0 12K", entries.map(entry => entry[..])) == [run(0, 3, 5, 9, "r!!")]
}

test "a run has no mark from a page outside the region" {
  entries = [
    "guest 0x0 0x5000 4K rw-",
    "guest 0x1000 0x6000 4K r--",
    "guest 0x2000 0x7000 4K r-x",
    "host 0x5000 0x9000 12K r--",
  ]
  expect translate("0x1000 4K", entries) == [run(1, 2, 6, 10, "r--")]
}

test "a mapped page that allows nothing is a run, and not a hole" {
  expect translate("0x0 8K", two_guest_pages + ["host 0x0 0x0 2M --x"]) == [run(0, 2, 5, 5, "!!-")]
}

test "a hole keeps runs apart, and says which stage lacks the page" {
  entries = [
    "guest 0x1000 0x5000 12K rwx",
    "host 0x5000 0x9000 4K rwx",
    "host 0x7000 0xa000 8K rwx",
  ]
  expect translate("0x0 24K", entries) == [
    hole(0, 1, :guest_hole),
    run(1, 2, 5, 9, "rwx"),
    hole(2, 3, :host_hole(6)),
    run(3, 4, 7, 10, "rwx"),
    hole(4, 6, :guest_hole),
  ]
}

test "a region has every page that it touches, and no more of a huge page" {
  entries = ["guest 0x0 0x200000 2M rwx", "host 0x0 0x40000000 1G rwx"]
  expect translate("0x1fff 2", entries) == [run(1, 3, 0x201, 0x40201, "rwx")]
  expect translate("0x1000 4K", entries) == [run(1, 2, 0x201, 0x40201, "rwx")]
}

test "a region can be the whole address space" {
  top = page_count - 1
  entries = ["guest 0xfffffffffffff000 0x0 4K rwx", "host 0x0 0xfffffffffffff000 4K rwx"]
  expect translate("0x0 16777216T", entries)
    == [hole(0, top, :guest_hole), run(top, page_count, 0, top, "rwx")]
}

// A guest maps its huge zero page wherever memory has been read but never written.
test "memory that the guest maps many times, and the host a page at a time, opens quickly" {
  count = 20_000
  var entries = List<Text>()
  for at in 0..count {
    entries.push("guest 0x{(at * count).hex(1)}000 0x0 {count * 4}K r--")
    entries.push("host 0x{at.hex(1)}000 0x{(at + 9).hex(1)}000 4K {["rwx", "r-x"][at % 2]}")
  }

  expect translate("0x0 {count * count * 4}K", entries.map(entry => entry[..]))
    == List.filled_by(count, at => run(at * count, (at + 1) * count, 0, 9, "r--"))
}

// Stages of eight pages, in which a page often goes on from the one before it.
type Slot = unmapped | next | next_with(Letters) | jump(Frame, Letters)
type Frame = Int where 0 <= it < 8
type Letters = rwx | rw | rx | r | wx
data ModelPage { frame: Int, letters: Text }

table spelled(letters: Letters) -> Str {
  :rwx => "rwx"
  :rw  => "rw-"
  :rx  => "r-x"
  :r   => "r--"
  :wx  => "-wx"
}

// Returns what each page maps to, and writes the entries that say so. A `:next` lengthens an entry.
fn model_stage(stage: Str, slots: [Slot], edit lines: List<Text>) -> List<ModelPage?> {
  var pages = List<ModelPage?>(), current = ModelPage { frame: -1, letters: "rwx" }
  for page, slot in slots {
    current = match slot {
      :unmapped | :next => ModelPage { ..current, frame: current.frame + 1 }
      :next_with(letters) => ModelPage { frame: current.frame + 1, letters: spelled(letters) }
      :jump(frame, letters) => ModelPage { frame, letters: spelled(letters) }
    }

    pages.push(if slot is :unmapped { none } else { current })
    is_in_earlier_entry = slot is :next and page > 0 and slots[page - 1] is not :unmapped
    if slot is :unmapped or is_in_earlier_entry { continue }
    later = slots[page + 1..]
    count = 1 + (later.find_where(other => other is not :next) else later.size)
    lines.push("{stage} 0x{page}000 0x{current.frame.hex(1)}000 {count * 4}K {current.letters}")
  }

  pages
}

test "it agrees with a walk of one page at a time" (
  guest_slots: [Slot; 8],
  host_slots: [Slot; 8],
  first: Frame,
) {
  var lines = List<Text>()
  guest = model_stage("guest", guest_slots, edit lines)
  host = model_stage("host", host_slots, edit lines)

  // Pages belong together when they're the same distance from their frames, and allow the same.
  var model = List<Span>(), previous_key = ""
  for page in first..8 {
    var single = hole(page, page + 1, :guest_hole), key = "unmapped"
    if guest[page] is some(inner) {
      single = hole(page, page + 1, :host_hole(inner.frame))
      key = "{inner.frame - page}"
      if inner.frame < 8 and host[inner.frame] is some(outer) {
        var letters = ""
        for letter in inner.letters.chars {
          letters.push_char(if outer.letters.contains("{letter}") { letter } else { '-' })
        }

        single = run(page, page + 1, inner.frame, outer.frame, letters)
        key.add(" {outer.frame - page} {letters}")
      }
    }

    if key == previous_key { model[model.size - 1].end += 1 } else { model.push(single) }
    previous_key = key
  }

  // A run is marked for an access that it lacks, if the guest allows that on any of its pages.
  for edit span in model {
    in_guest = guest[span.first..span.end].filter_map(page => page?.letters).join("")
    if edit span.backing is :run(_, _, effective) {
      effective.marked = Permissions {
        is_readable: in_guest.has('r') and not effective.allowed.is_readable,
        is_writable: in_guest.has('w') and not effective.allowed.is_writable,
        is_executable: in_guest.has('x') and not effective.allowed.is_executable,
      }
    }
  }

  expect translate("0x{first}000 {(8 - first) * 4}K", lines.map(line => line[..])) == model
}
