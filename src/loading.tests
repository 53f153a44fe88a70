// The parser is proved right for the lines that it's given. These test that it's given the file's.
import screen/driving { drawn_by, listed }
import snapshot/samples { file_of }
import ./main { sample }

with main

test "a raw dump or an empty file isn't a snapshot" {
  Fs.files["vm.snap"] = List.filled(each(0, 100_000), u8(0))
  expect main.main() == 1 and Log.lines[0].contains("line 1: this isn't a snapshot")
}

fn one_page_with(guest_line: Str) -> List<u8> {
  file_of("region 0x1000 4K a\n{guest_line}\nhost 0x5000 0x9000 4K rwx").into_bytes()
}

test "a form feed straight after a record's first word is refused" {
  Fs.files["vm.snap"] = one_page_with("guest\x0c0x1000 0x5000 4K rw-")
  expect main.main() == 1
    and Log.lines == ["regionpick: vm.snap: line 3: expected `region`, `guest`, `host` or `end`"]
}

test "a form feed may part an entry's later fields, and a comment needn't be UTF-8" {
  run_as_written()
  Fs.files["vm.snap"] = each(
    one_page_with("guest 0x1000\x0c0x5000 4K rw-"),
    one_page_with("guest 0x1000 0x5000 4K rw-\n# caf?").replace("?", [0xe9]),
  )
  Stdin.after(1s, "a\r")
  Stdin.after(2s, "q")
  expect main.main() == 0
  expect listed(drawn_by(Stdout.out))
    == ["0000000000001000 4K 00005000-00005fff 00009000-00009fff rw-"]
}

type Pages = Int where 0 <= it <= 3000
type NameBytes = Int where 1 <= it <= 200_000

test "every line of a file is read, however long the file or the line" (
  pages: Pages,
  name_bytes: NameBytes,
  has_cr: Bool,
  has_mark: Bool,
  has_last_break: Bool,
) {
  name = "n".repeat(name_bytes)
  var lines: List<Text> = ["guest-snapshot 1"]
  for page in 0..pages {
    lines.push("guest 0x{page.hex(1)}000 0x{(3 * page).hex(1)}000 4K rw-")
    lines.push("host 0x{page.hex(1)}000 0x{(5 * page).hex(1)}000 4K r-x")
  }

  lines.insert(1 + pages, "region 0x0 4K {name}")
  lines.push("end")
  if has_last_break { lines.push("") }
  mark = if has_mark { "\u{feff}" } else { "" }
  Fs.files["vm.snap"] = concat([mark, lines.join(if has_cr { "\r\n" } else { "\n" })])

  run_as_written()  // A failing disk has a test of its own.
  found = load("vm.snap")
  expect found.regions.map(region => region.name) == [name]
  expect found.guest.entries.map(entry => Int(entry.frame)) == List.filled_by(pages, at => 3 * at)
  expect found.host.entries.map(entry => Int(entry.frame)) == List.filled_by(pages, at => 5 * at)
}

test "a file that's cut short at any byte, or goes on after its end, is refused" {
  Fs.files["vm.snap"] =
    each(copy sample.bytes[..each(0..sample.size)], concat([sample, "\n", sample]))
  expect load("vm.snap") fails Invalid { .. }
}

test "a failing disk never gives part of a snapshot" {
  Fs.files["vm.snap"] = sample.replace("region", "#".repeat(200_000) + "\nregion").into_bytes()
  simulate(() => {
    found = load("vm.snap") catch io.Error(_) { return }
    expect (found.regions.size, found.guest.entries.size, found.host.entries.size) == (1, 1, 1)
  })
}
