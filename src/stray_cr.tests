// These tests load files with a CR in each place, and read the program's complaint.
import screen/driving { example }
import snapshot/samples { file_of }
import snapshot/whole_text
import ./loading { load }
import ./main { sample }

with main

fn heap_with_host_after(line_break: Str) -> List<u8> {
  heap = "region 0x1000 8K heap\nguest 0x1000 0x5000 8K rw-"
  file_of("{heap}\n# host tables{line_break}host 0x5000 0x9000 8K rwx").into_bytes()
}

fn stray_cr_at(line_number: Int) -> Text {
  "regionpick: vm.snap: line {line_number}: there's a stray CR, and only LF or CR LF ends a line"
}

test "a record after a lone CR gets the snapshot refused" {
  Stdin.after(1s, "\x03")
  Fs.files["vm.snap"] = heap_with_host_after("\r")
  expect main.main() == 1 and Log.lines == [stray_cr_at(4)]
}

test "a record after CR LF is read" {
  run_as_written()
  Fs.files["vm.snap"] = heap_with_host_after("\r\n")
  Stdin.after(1s, "\r")
  Stdin.after(2s, "q")
  expect main.main() == 0 and Stdout.out.contains("1 run, 0 holes")
  expect Stdout.out.contains("8K  00005000-00006fff  00009000-0000afff  rw-")
}

test "a CR inside a region or an entry is stray too" {
  Stdin.after(1s, "\x03")
  line = each("region 0x1000 8K heap\rguest 0x1000 0x5000 8K rw-", "guest 0x1000\r0x5000 8K rw-")
  Fs.files["vm.snap"] = file_of(line).into_bytes()
  expect main.main() == 1 and Log.lines == [stray_cr_at(2)]
}

test "a snapshot whose lines all end in a lone CR is told so, however long it is" {
  comment = "#" + each("é", " é").repeat(each(1, 5000))
  Fs.files["vm.snap"] = concat([sample.replace("\n", "\r{comment}\r")])
  expect main.main() == 1 and Log.lines == [stray_cr_at(1)]
}

test "a binary file isn't a snapshot, even if it has a CR" {
  Fs.files["vm.snap"] = concat([[0x1f, 0x8b, '\r'], List.filled(each(1, 100_000), u8(0))])
  expect main.main() == 1 and Log.lines[0].contains("line 1: this isn't a snapshot")
}

test "the CR LF after a long first line isn't taken for a stray CR" {
  Fs.files["vm.snap"] = concat(["x".repeat(each(4090..4100)), "\r\nmore\r\n"])
  expect main.main() == 1 and Log.lines[0].contains("line 1: this isn't a snapshot")
}

test "a CR at the end of a line is harmless" {
  run_as_written()
  text = each(example.replace("\n", "\r\r\n"), "{example.trim_end()}\r")
  Fs.files["vm.snap"] = concat([text])
  (found, plain) = (load("vm.snap"), whole_text.parse(example))
  expect found.regions.size == 11 and found.regions == plain.regions
  expect found.guest.entries == plain.guest.entries and found.host.entries == plain.host.entries
}
