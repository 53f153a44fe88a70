// regionpick SNAPSHOT
//
// Loads a snapshot, and shows the picker until the user quits.
import cli
import io
import screen_io { ScreenIo }
import terminal
import extra/term_ui as ui
import screen/picker { Picker }
import screen/typing_ahead
import snapshot/problem { Invalid }
import ./loading { FileChanged }

// Finds a guest's memory regions by name, and shows where they live on the host.
data Options { file: cli.File }

Options is cli.Cli { file as "SNAPSHOT" }

// How long the program has to finish after a signal such as SIGTERM.
const time_to_stop = 5s

fn run_on_screen(edit picker: Picker) -> ui.Ending {
  (ending, received) = terminal.full_screen(time_to_stop, screen => with ScreenIo = screen.io() {
    typing_ahead.run((edit provider) => with ui.View = edit provider { picker.show() })
  })

  // If a signal stopped the program, it exits by that signal once main has returned.
  if received is some(signal) { Signals.exit_with_signal(signal) }
  ending
}

fn main() -> u8 {
  options = cli.read<Options>("regionpick") catch e { return cli.report(e) }
  path = options.file.path()
  loaded = loading.load(path) catch e {
    return match e {
      io.Error(reason) => io.report(1, "regionpick: {reason}")
      Invalid(invalid) => io.report(1, "regionpick: {path.display()}: {invalid}")
      FileChanged(_) =>
        io.report(1, "regionpick: {path.display()}: the file changed while it was being read")
    }
  }

  var picker = Picker(loaded)
  ending = run_on_screen(edit picker) catch e {
    return io.report(1, "regionpick: can't use the terminal: {e}")
  }

  match ending {
    :quit => 0
    :interrupted => 130  // as a shell reports Ctrl-C
  }
}
