// These tests run the real main on a fake terminal. Time is simulated, so waiting takes no time.
import sockets { FakeSignals }
import system { FakeDisk, FakeEnv, FakeLog, FakeStdin, FakeStdout }
import unix { FakeTerminal }
import extra/tui { Frame }
import screen/driving {
  down, drawn_by, end, escape, example, left, lines, page_down, right, selection, up,
}
import snapshot/samples { file_of }

const sample = """
  guest-snapshot 1
  region 0x1000 8K heap
  guest 0x1000 0x5000 8K rw-
  host 0x0 0x40000000 2M r-x
  end
  """

fn disk_with_sample() -> FakeDisk {
  var disk = FakeDisk.new()
  disk.files["vm.snap"] = copy sample.bytes
  disk
}

with Env = FakeEnv { arguments: ["vm.snap"] },
  Fs, Disk, FileInfo, FileControl = disk_with_sample(),
  Log = FakeLog.new(),
  Signals = FakeSignals.new(),
  Stdin = FakeStdin { input: [], stays_open: true },
  Stdout, Console = FakeStdout.new(),
  Terminal = FakeTerminal.new()

test "it lists the regions, Esc quits, and the terminal is put back" {
  run_as_written()  // If the key were lost, the program would rightly keep running.
  Stdin.after(1s, "\x1b")
  expect main() == 0 and Terminal.mode is :normal
  expect Stdout.out.contains("heap")
}

// Until the snapshot has loaded the terminal is in line mode, where Enter is sent as LF.
test "an Enter that was typed while the snapshot loaded opens the region" {
  run_as_written()
  Stdin.after(0s, "hp\n")
  Stdin.after(1s, "\x03")
  _ = main()
  expect Stdout.out.contains("1 run, 0 holes")
}

test "Ctrl-C isn't a success" {
  run_as_written()
  Stdin.after(1s, "\x03")
  expect main() == 130
}

test "the terminal is put back after SIGTERM" {
  run_as_written()  // If the signal were lost, the program would rightly keep running.
  Signals.after(1s, :term)
  _ = main()
  expect Terminal.mode is :normal and Signals.exit_signal == :term
}

test "it says so if there's no terminal" {
  Terminal.attached = false
  expect main() == 1 and Log.lines.any(line => line.contains("can't use the terminal"))
}

test "it says so if the file is missing" {
  Fs.files.clear()
  expect main() == 1 and Log.lines == [`regionpick: "vm.snap": no such file or folder`]
}

test "it says which line of a snapshot is wrong, and draws nothing" {
  Fs.files["vm.snap"] = file_of("region 0x0 4K").into_bytes()
  expect main() == 1 and Stdout.out.is_empty()
  expect Log.lines == ["regionpick: vm.snap: line 2: expected `region ADDRESS SIZE NAME`"]
}

test "a ! in a snapshot's permissions is refused" {
  line = "{each("guest", "host")} 0x1000 0x5000 4K {each("r!-", "!wx", "rw!")}"
  Fs.files["vm.snap"] = file_of(line).into_bytes()
  expect main() == 1
    and Log.lines
      == ["regionpick: vm.snap: line 2: permissions are r or -, then w or -, and then x or -"]
}

fn heap_with_host_after(line_break: Str) -> List<u8> {
  heap = "region 0x1000 8K heap\nguest 0x1000 0x5000 8K rw-"
  file_of("{heap}\n# host tables{line_break}host 0x5000 0x9000 8K rwx").into_bytes()
}

fn stray_cr_at(line_number: Int) -> Text {
  "regionpick: vm.snap: line {line_number}: there's a stray CR, and only LF or CR LF ends a line"
}

test "a record after a lone CR gets the snapshot refused" {
  Stdin.after(1s, "\x03")
  Fs.files["vm.snap"] = heap_with_host_after("\r")
  expect main() == 1 and Log.lines == [stray_cr_at(4)]
}

test "a record after CR LF is read" {
  run_as_written()
  Fs.files["vm.snap"] = heap_with_host_after("\r\n")
  Stdin.after(1s, "\r")
  Stdin.after(2s, "q")
  expect main() == 0 and Stdout.out.contains("1 run, 0 holes")
  expect Stdout.out.contains("8K  00005000-00006fff  00009000-0000afff  rw-")
}

test "a CR inside a region or an entry is stray too" {
  Stdin.after(1s, "\x03")
  line = each("region 0x1000 8K heap\rguest 0x1000 0x5000 8K rw-", "guest 0x1000\r0x5000 8K rw-")
  Fs.files["vm.snap"] = file_of(line).into_bytes()
  expect main() == 1 and Log.lines == [stray_cr_at(2)]
}

test "a snapshot whose lines all end in a lone CR is told so, however long it is" {
  comment = "#" + each("é", " é").repeat(each(1, 5000))
  Fs.files["vm.snap"] = concat([sample.replace("\n", "\r{comment}\r")])
  expect main() == 1 and Log.lines == [stray_cr_at(1)]
}

test "a binary file isn't a snapshot, even if it has a CR" {
  Fs.files["vm.snap"] = concat([[0x1f, 0x8b, '\r'], List.filled(each(1, 100_000), u8(0))])
  expect main() == 1 and Log.lines[0].contains("line 1: this isn't a snapshot")
}

test "the CR LF after a long first line isn't taken for a stray CR" {
  Fs.files["vm.snap"] = concat(["x".repeat(each(4090..4100)), "\r\nmore\r\n"])
  expect main() == 1 and Log.lines[0].contains("line 1: this isn't a snapshot")
}

test "a CR at the end of a line is harmless" {
  run_as_written()
  text = each(example.replace("\n", "\r\r\n"), "{example.trim_end()}\r")
  Fs.files["vm.snap"] = concat([text])
  (found, plain) = (load("vm.snap"), snapshot.parse(example))
  expect found.regions.size == 11 and found.regions == plain.regions
  expect found.guest.entries == plain.guest.entries and found.host.entries == plain.host.entries
}

test "a raw dump or an empty file isn't a snapshot" {
  Fs.files["vm.snap"] = List.filled(each(0, 100_000), u8(0))
  expect main() == 1 and Log.lines[0].contains("line 1: this isn't a snapshot")
}

test "a wrong command line exits with 2" {
  Env.arguments = each([], ["vm.snap", "other.snap"], ["--verbose", "vm.snap"])
  expect main() == 2 and Stdout.out.is_empty()
}

// The parser is proved right for the lines that it's given. These test that it's given the file's.
type Pages = Int where 0 <= it <= 3000
type NameBytes = Int where 1 <= it <= 200_000

test "every line of a file is read, however long the file or the line" (
  pages: Pages,
  name_bytes: NameBytes,
  has_cr: Bool,
  has_mark: Bool,
  has_last_break: Bool,
) {
  name = "n".repeat(name_bytes)
  var lines: List<Text> = ["guest-snapshot 1"]
  for page in 0..pages {
    lines.push("guest 0x{page.hex(1)}000 0x{(3 * page).hex(1)}000 4K rw-")
    lines.push("host 0x{page.hex(1)}000 0x{(5 * page).hex(1)}000 4K r-x")
  }

  lines.insert(1 + pages, "region 0x0 4K {name}")
  lines.push("end")
  if has_last_break { lines.push("") }
  mark = if has_mark { "\u{feff}" } else { "" }
  Fs.files["vm.snap"] = concat([mark, lines.join(if has_cr { "\r\n" } else { "\n" })])

  run_as_written()  // A failing disk has a test of its own.
  found = load("vm.snap")
  expect found.regions.map(region => region.name) == [name]
  expect found.guest.entries.map(entry => Int(entry.frame)) == List.filled_by(pages, at => 3 * at)
  expect found.host.entries.map(entry => Int(entry.frame)) == List.filled_by(pages, at => 5 * at)
}

test "a file that's cut short at any byte, or goes on after its end, is refused" {
  Fs.files["vm.snap"] =
    each(copy sample.bytes[..each(0..sample.size)], concat([sample, "\n", sample]))
  expect load("vm.snap") fails Invalid { .. }
}

test "a failing disk never gives part of a snapshot" {
  Fs.files["vm.snap"] = sample.replace("region", "#".repeat(200_000) + "\nregion").into_bytes()
  simulate(() => {
    found = load("vm.snap") catch io.Error(_) { return }
    expect (found.regions.size, found.guest.entries.size, found.host.entries.size) == (1, 1, 1)
  })
}

// Runs the program on the example, and sends it each burst of keys at once, with a pause between
// them. Returns the screen that they leave, or none if they quit.
fn screen_after(bursts: [Text], pause: Duration = 2s) -> Frame? {
  Fs.files["vm.snap"] = concat([example])
  (Stdin.input, Stdin.scheduled, Stdout.out) = ([], [], [])
  for at, burst in bursts + ["\x03"] { Stdin.after(pause * at, burst) }
  if main() == 0 { none } else { drawn_by(Stdout.out) }
}

fn search_after(bursts: [Text], pause: Duration = 2s) -> Text? {
  lines(try screen_after(bursts, pause))[1]
}

test "an Esc that arrives with the next keys clears the search, during the loading or after it" {
  run_as_written()
  (typed, search) =
    each(("ker{escape}nginx", "> nginx 5/11"), ("hpa:7123{escape}gva:10", "> gva:10 1 hit"))
  expect search_after(each([typed], ["", typed])) == search
}

test "an Esc that arrives with the next keys goes back from a region, and q doesn't then quit" {
  run_as_written()
  expect search_after(["\r{escape}irq"]) == "> irq 0/11"
}

test "an arrow that arrives with other keys is still an arrow" {
  run_as_written()
  frame = screen_after(["e1drv\r{down}"]) else panic("it quit")
  expect selection(frame).starts_with("ffffffffc0103000 ")
}

const commands: [Str] = [escape, "\r", "\x7f", "\x15", "\t"]
const moves: [Str] = [up, down, left, right, end, page_down]

// After an Esc, the last five could begin a terminal's reply.
const letters: [Str] = ["e", "n", "q", "w", " ", "é", "gva:", "P", "]", "_", "1", "G"]

fn chosen_keys(choices: [u8]) -> List<Text> {
  keys = letters + commands + moves
  choices.map(choice => "{keys[Int(choice) % keys.size]}")
}

// Keys that are typed while the picker is busy all arrive together.
test "keys that arrive together do what they would have done one at a time" (
  before: [u8; 3],
  after: [u8; 3],
) {
  run_as_written()
  typed = ["ker"] + chosen_keys(before) + [escape] + chosen_keys(after)
  together = screen_after(["", typed.join("")]).map(frame => (lines(frame), selection(frame)))
  expect together == screen_after(typed).map(frame => (lines(frame), selection(frame)))
}

test "Esc is a key of its own before any character but [ and O, however soon that follows" {
  run_as_written()
  first = Char(u8(each(0x21..0x7f)))
  if first is '[' | 'O' { return }
  typed = "{first}{each("1", "G")}"
  expect search_after(["ker{escape}{typed}"])?.starts_with("> {typed} ") == true
}

test "keys that could begin a terminal's reply are keys, wherever a read ends among them" {
  run_as_written()
  typed = "ker{escape}{each("P2P", "_GLOBAL")}"
  at = each(3..=6)
  expect search_after([typed[..at], typed[at..]], pause: 10ms) == "> {typed[4..]} 0/11"
}

test "a terminal's reply isn't taken for keys" {
  run_as_written()
  reply = each("\x1b]11;rgb:0000/0000/0000\x07", "\x1bP>|XTerm(390)\x1b\\", "\x1b[?62;22c")
  expect search_after(["e1{reply}drv"]) == "> e1drv 1/11"
}
