// regionpick SNAPSHOT
//
// Loads a snapshot, and shows the picker until the user quits.
import cli
import io
import screen_io { ScreenIo }
import snapshot { Parser, Snapshot }
import terminal
import extra/term_ui as ui
import screen/keyboard { Keyboard }
import screen/picker { Picker }
import snapshot/problem { Invalid }

// Finds a guest's memory regions by name, and shows where they live on the host.
data Options { file: cli.File }

Options is cli.Cli { file as "SNAPSHOT" }

// How long the program has to finish after a signal such as SIGTERM.
const time_to_stop = 5s

// Keys that are typed while the picker is busy arrive together, so an Esc among them would be taken
// for Alt.
const ui_options = ui.Options { uses_alt: false }

const max_header_bytes = 4096

data FileChanged {}

fn load(path: Path) -> Snapshot {
  file = io.open(path)
  before = file.stat()

  // A change can make a read fail or a line look wrong, and is then the reason to give. That's why
  // this doesn't use `File.fail_if_changed`.
  loaded = read_snapshot(file) catch e {
    check_unchanged(file, before)
    fail e
  }

  check_unchanged(file, before)
  loaded
}

// This goes by the open file, and not by its name. A pipe changes whenever it's written to.
fn check_unchanged(file: io.File, before: io.Stat) {
  if before.kind is not :file { return }
  now = file.stat()
  if now.size != before.size or now.modified != before.modified { fail FileChanged {} }
}

fn read_snapshot(file: io.File) -> Snapshot {
  var parser = Parser.new(), reader = file.reader()

  // A raw memory dump that's given by mistake may go on for gigabytes without a line break.
  first_line = reader.read_line(max_header_bytes) catch io.Error { reason: :too_large, .. } {
    start = reader.buffered()[..max_header_bytes]
    fail Invalid { line_number: 1, problem: snapshot.header_problem(start) }
  }

  if first_line is some(header) { parser.add_line(header) }
  reader.each_line(line => parser.add_line(line))
  parser.finish()
}

// The picker has no work to lose, so it doesn't pay for a copy of its state at each key.
fn run_on_screen(edit picker: Picker) -> ui.Ending {
  (ending, received) = terminal.full_screen(time_to_stop, screen => with ScreenIo = screen.io() {
    with ScreenIo = Keyboard {} {
      ui.run_without_undo(ui_options, (edit provider) => with ui.View = edit provider {
        picker.show()
      })
    }
  })

  // If a signal stopped the program, it exits by that signal once main has returned.
  if received is some(signal) { Signals.exit_with_signal(signal) }
  ending
}

fn main() -> u8 {
  options = cli.read<Options>("regionpick") catch e { return cli.report(e) }
  path = options.file.path()
  loaded = load(path) catch e {
    return match e {
      io.Error(reason) => io.report(1, "regionpick: {reason}")
      Invalid(invalid) => io.report(1, "regionpick: {path.display()}: {invalid}")
      FileChanged(_) =>
        io.report(1, "regionpick: {path.display()}: the file changed while it was being read")
    }
  }

  var picker = Picker(loaded)
  ending = run_on_screen(edit picker) catch e {
    return io.report(1, "regionpick: can't use the terminal: {e}")
  }

  match ending {
    :quit => 0
    :interrupted => 130  // as a shell reports Ctrl-C
  }
}
