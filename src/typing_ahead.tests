// These tests send several keys at once, as the terminal does with those that were typed ahead.
import extra/tui { Frame }
import screen/driving {
  down, drawn_by, drive_example, end, escape, example, left, lines, page_down, right, selection, up,
}
import ./main

with main

// Until the snapshot has loaded the terminal is in line mode, where Enter is sent as LF.
test "an Enter that was typed while the snapshot loaded opens the region" {
  run_as_written()
  Stdin.after(0s, "hp\n")
  Stdin.after(1s, "\x03")
  _ = main.main()
  expect Stdout.out.contains("1 run, 0 holes")
}

type Choices = List<u8> where it.size <= 40

// Keys that are typed during the loading arrive together, and line mode has turned each CR into LF.
test "keys that were typed ahead do what they would have done afterwards" (choices: Choices) {
  keys = ["\r", "e", "n", "r", "w", "p", " ", down, end, left, right]
  typed = choices.map(choice => keys[Int(choice) % keys.size])
  var ahead = drive_example(), afterwards = drive_example()
  var expected = afterwards.press("")
  for key in typed { expected = afterwards.press(key) }
  frame = ahead.press(typed.join("").replace("\r", "\n"))
  expect lines(frame) == lines(expected) and selection(frame) == selection(expected)
}

// Runs the program on the example, and sends it each burst of keys at once, with a pause between
// them. Returns the screen that they leave, or none if they quit.
fn screen_after(bursts: [Text], pause: Duration = 2s) -> Frame? {
  Fs.files["vm.snap"] = concat([example])
  (Stdin.input, Stdin.scheduled, Stdout.out) = ([], [], [])
  for at, burst in bursts + ["\x03"] { Stdin.after(pause * at, burst) }
  if main.main() == 0 { none } else { drawn_by(Stdout.out) }
}

fn search_after(bursts: [Text], pause: Duration = 2s) -> Text? {
  lines(try screen_after(bursts, pause))[1]
}

test "an Esc that arrives with the next keys clears the search, during the loading or after it" {
  run_as_written()
  (typed, search) =
    each(("ker{escape}nginx", "> nginx 5/11"), ("hpa:7123{escape}gva:10", "> gva:10 1 hit"))
  expect search_after(each([typed], ["", typed])) == search
}

test "an Esc that arrives with the next keys goes back from a region, and q doesn't then quit" {
  run_as_written()
  expect search_after(["\r{escape}irq"]) == "> irq 0/11"
}

test "an arrow that arrives with other keys is still an arrow" {
  run_as_written()
  frame = screen_after(["e1drv\r{down}"]) else panic("it quit")
  expect selection(frame).starts_with("ffffffffc0103000 ")
}

const commands: [Str] = [escape, "\r", "\x7f", "\x15", "\t"]
const moves: [Str] = [up, down, left, right, end, page_down]

// After an Esc, the last five could begin a terminal's reply.
const letters: [Str] = ["e", "n", "q", "w", " ", "é", "gva:", "P", "]", "_", "1", "G"]

fn chosen_keys(choices: [u8]) -> List<Text> {
  keys = letters + commands + moves
  choices.map(choice => "{keys[Int(choice) % keys.size]}")
}

// Keys that are typed while the picker is busy all arrive together.
test "keys that arrive together do what they would have done one at a time" (
  before: [u8; 3],
  after: [u8; 3],
) {
  run_as_written()
  typed = ["ker"] + chosen_keys(before) + [escape] + chosen_keys(after)
  together = screen_after(["", typed.join("")]).map(frame => (lines(frame), selection(frame)))
  expect together == screen_after(typed).map(frame => (lines(frame), selection(frame)))
}

test "Esc is a key of its own before any character but [ and O, however soon that follows" {
  run_as_written()
  first = Char(u8(each(0x21..0x7f)))
  if first is '[' | 'O' { return }
  typed = "{first}{each("1", "G")}"
  expect search_after(["ker{escape}{typed}"])?.starts_with("> {typed} ") == true
}

test "keys that could begin a terminal's reply are keys, wherever a read ends among them" {
  run_as_written()
  typed = "ker{escape}{each("P2P", "_GLOBAL")}"
  at = each(3..=6)
  expect search_after([typed[..at], typed[at..]], pause: 10ms) == "> {typed[4..]} 0/11"
}

test "a terminal's reply isn't taken for keys" {
  run_as_written()
  reply = each("\x1b]11;rgb:0000/0000/0000\x07", "\x1bP>|XTerm(390)\x1b\\", "\x1b[?62;22c")
  expect search_after(["e1{reply}drv"]) == "> e1drv 1/11"
}

test "the tests' driver keeps an Esc as the program does" {
  var driver = drive_example()
  typed = each("nginx", "P2P", "_GLOBAL", "]1")
  expect lines(driver.press("ker{escape}{typed}"))[1].starts_with("> {typed} ")
}
