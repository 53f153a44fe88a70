// These tests start and stop the program, and check its exit code and its complaint.
import snapshot/samples { file_of }

with main

test "it lists the regions, Esc quits, and the terminal is put back" {
  run_as_written()  // If the key were lost, the program would rightly keep running.
  Stdin.after(1s, "\x1b")
  expect main() == 0 and Terminal.mode is :normal
  expect Stdout.out.contains("heap")
}

test "Ctrl-C isn't a success" {
  run_as_written()
  Stdin.after(1s, "\x03")
  expect main() == 130
}

test "the terminal is put back after SIGTERM" {
  run_as_written()  // If the signal were lost, the program would rightly keep running.
  Signals.after(1s, :term)
  _ = main()
  expect Terminal.mode is :normal and Signals.exit_signal == :term
}

test "it says so if there's no terminal" {
  Terminal.attached = false
  expect main() == 1 and Log.lines.any(line => line.contains("can't use the terminal"))
}

test "it says so if the file is missing" {
  Fs.files.clear()
  expect main() == 1 and Log.lines == [`regionpick: "vm.snap": no such file or folder`]
}

test "it says so if it's given a folder, and draws nothing" {
  Fs.files.clear()
  Fs.files["vm.snap/inside"] = []
  expect main() == 1 and Stdout.out.is_empty()
  expect Log.lines == [`regionpick: "vm.snap": it's a folder`]
}

test "it says which line of a snapshot is wrong, and draws nothing" {
  Fs.files["vm.snap"] = file_of("region 0x0 4K").into_bytes()
  expect main() == 1 and Stdout.out.is_empty()
  expect Log.lines == ["regionpick: vm.snap: line 2: expected `region ADDRESS SIZE NAME`"]
}

test "a ! in a snapshot's permissions is refused" {
  line = "{each("guest", "host")} 0x1000 0x5000 4K {each("r!-", "!wx", "rw!")}"
  Fs.files["vm.snap"] = file_of(line).into_bytes()
  expect main() == 1
    and Log.lines
      == ["regionpick: vm.snap: line 2: permissions are r or -, then w or -, and then x or -"]
}

test "a wrong command line exits with 2" {
  Env.arguments = each([], ["vm.snap", "other.snap"], ["--verbose", "vm.snap"])
  expect main() == 2 and Stdout.out.is_empty()
}
