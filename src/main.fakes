// A fake disk and terminal for the real main, which a file of tests gets by `with main`. Time is
// simulated, so waiting takes no time.
import sockets { FakeSignals }
import system { FakeDisk, FakeEnv, FakeLog, FakeStdin, FakeStdout }
import unix { FakeTerminal }

pub const sample = """
  guest-snapshot 1
  region 0x1000 8K heap
  guest 0x1000 0x5000 8K rw-
  host 0x0 0x40000000 2M r-x
  end
  """

fn disk_with_sample() -> FakeDisk {
  var disk = FakeDisk.new()
  disk.files["vm.snap"] = copy sample.bytes
  disk
}

with Env = FakeEnv { arguments: ["vm.snap"] },
  Fs, Disk, FileInfo, FileControl = disk_with_sample(),
  Log = FakeLog.new(),
  Signals = FakeSignals.new(),
  Stdin = FakeStdin { input: [], stays_open: true },
  Stdout, Console = FakeStdout.new(),
  Terminal = FakeTerminal.new()
