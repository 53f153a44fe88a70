// Reads a snapshot from its file. This is the program's only way to get one.
import io
import snapshot { Parser, Snapshot }
import snapshot/problem { Invalid }

const max_header_bytes = 4096

pub data FileChanged {}

pub fn load(path: Path) -> Snapshot {
  file = io.open(path)
  before = file.stat()

  // A change can make a read fail or a line look wrong, and is then the reason to give. That's why
  // this doesn't use `File.fail_if_changed`.
  loaded = read_snapshot(file) catch e {
    check_unchanged(file, before)
    fail e
  }

  check_unchanged(file, before)
  loaded
}

// This goes by the open file, and not by its name. A pipe changes whenever it's written to.
fn check_unchanged(file: io.File, before: io.Stat) {
  if before.kind is not :file { return }
  now = file.stat()
  if now.size != before.size or now.modified != before.modified { fail FileChanged {} }
}

fn read_snapshot(file: io.File) -> Snapshot {
  var parser = Parser.new(), reader = file.reader()
  if first_line(edit reader) is some(header) { parser.add_line(header) }
  reader.each_line(line => parser.add_line(line))
  parser.finish()
}

// Only this line has a limit, since a raw memory dump that's given by mistake may go on for
// gigabytes without a line break.
fn first_line(edit reader: io.Reader) -> List<u8>? {
  reader.read_line(max_header_bytes) catch io.Error { reason: :too_large, .. } {
    start = reader.buffered()[..max_header_bytes]
    fail Invalid { line_number: 1, problem: snapshot.header_problem(start) }
  }
}
