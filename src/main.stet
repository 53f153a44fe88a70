// regionpick SNAPSHOT
//
// Loads a snapshot, and shows the picker until the user quits.
import cli
import io
import screen_io { ScreenIo }
import terminal
import extra/term_ui as ui
import screen/keyboard { Keyboard }
import screen/picker { Picker }
import snapshot/problem { Invalid }
import ./loading { FileChanged }

// Finds a guest's memory regions by name, and shows where they live on the host.
data Options { file: cli.File }

Options is cli.Cli { file as "SNAPSHOT" }

// How long the program has to finish after a signal such as SIGTERM.
const time_to_stop = 5s

// Keys that are typed while the picker is busy arrive together, so an Esc among them would be taken
// for Alt.
const ui_options = ui.Options { uses_alt: false }

// The picker has no work to lose, so it doesn't pay for a copy of its state at each key.
fn run_on_screen(edit picker: Picker) -> ui.Ending {
  (ending, received) = terminal.full_screen(time_to_stop, screen => with ScreenIo = screen.io() {
    with ScreenIo = Keyboard {} {
      ui.run_without_undo(ui_options, (edit provider) => with ui.View = edit provider {
        picker.show()
      })
    }
  })

  // If a signal stopped the program, it exits by that signal once main has returned.
  if received is some(signal) { Signals.exit_with_signal(signal) }
  ending
}

fn main() -> u8 {
  options = cli.read<Options>("regionpick") catch e { return cli.report(e) }
  path = options.file.path()
  loaded = loading.load(path) catch e {
    return match e {
      io.Error(reason) => io.report(1, "regionpick: {reason}")
      Invalid(invalid) => io.report(1, "regionpick: {path.display()}: {invalid}")
      FileChanged(_) =>
        io.report(1, "regionpick: {path.display()}: the file changed while it was being read")
    }
  }

  var picker = Picker(loaded)
  ending = run_on_screen(edit picker) catch e {
    return io.report(1, "regionpick: can't use the terminal: {e}")
  }

  match ending {
    :quit => 0
    :interrupted => 130  // as a shell reports Ctrl-C
  }
}
