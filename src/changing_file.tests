// These tests change the snapshot just before each of the program's file operations in turn.
import sim
import tasks
import screen/driving { drawn_by, lines }
import server/scenarios { main_host, start_command, write_file }
import snapshot/samples { file_of }
import ./main

// This is one run, and takes several reads. Any two of them have the same length.
fn one_run(host_digit: Int) -> Text {
  host =
    List.filled_by(500, page => "host 0x{page.hex(3)}000 0x{host_digit}{page.hex(4)}000 4K rwx")
  file_of("region 0x0 2000K all\nguest 0x0 0x0 2000K rw-\n{host.join("\n")}")
}

// What another program may do to the file.
type Change = overwrite | shift | truncate | empty | append | touch | rename_over | remove

fn Change.apply(self) {
  _ = tasks.sleep(1s)  // So the time of modification differs.
  match self {
    :overwrite => write_file("vm.snap", one_run(2))
    :shift => write_file("vm.snap", one_run(2).replace(" all", " shifted"))
    :truncate => write_file("vm.snap", one_run(1)[..10_000])
    :empty => write_file("vm.snap", "")
    :append => write_file("vm.snap", one_run(1) + "# more\n")
    :touch => write_file("vm.snap", one_run(1))
    // The scene's `remove_file` would also empty the file for a program that has it open.
    :rename_over => main_host().edit_disk(disk => with Fs = edit disk {
      expect Fs.rename(:path("other.snap"), :path("vm.snap")) is :done
    })
    :remove => main_host().edit_disk(disk => with Fs, Disk = edit disk {
      :ok(file) = Disk.open(:path("vm.snap"), :write, :default) else panic("the file is there")
      expect Disk.unlink(file) is :done
    })
  }
}

// Returns the program's complaint, or else the rows of the first region.
fn complaint_or_rows() -> List<Text> {
  program = start_command("vm.snap", has_terminal: true)
  program.type_text("\r")
  exit_code = program.wait_for_exit(1m)
  if exit_code is some(code) { return ["{code} {program.terminal_output().trim()}"] }
  lines(drawn_by(program.terminal_output())).filter(line => line.ends_with(" rw-"))
}

test "whenever and however a file changes, it's shown as it was, or said to have changed"
    with scenarios {
  scenarios.run(main.main, autostart: false, () => {
    write_file("vm.snap", one_run(1))
    write_file("other.snap", one_run(2))

    // The first operation opens the file, and the second looks at it.
    (change, operation) = (each(Change.all), each(3..=12))
    (outcome, changed) =
      sim.pause_at_file_operation(operation, 10s, complaint_or_rows, _ => change.apply())
    if operation == 12 { expect changed is none }  // So no operation was left out.
    if changed is none or change is :rename_over | :remove {
      expect outcome == ["0000000000000000 2000K 00000000-001f3fff 10000000-101f3fff rw-"]
    } else {
      expect outcome == ["1 regionpick: vm.snap: the file changed while it was being read"]
    }
  })
}
