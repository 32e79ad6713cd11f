// These tests run the real main on a fake terminal. Time is simulated, so waiting takes no time.
import sockets { FakeSignals }
import system { FakeDisk, FakeEnv, FakeLog, FakeStdin, FakeStdout }
import unix { FakeTerminal }

const header = "time,speed,throttle,brake,line\n"
const two_laps = "{header}0,50,0,0,finish\n1,50,0,0,finish\n2,50,0,0,finish\n"

fn disk_with_session() -> FakeDisk {
  var disk = FakeDisk.new()
  disk.files["session.csv"] = copy two_laps.bytes
  disk
}

with Env = FakeEnv { vars: Map(), arguments: ["session.csv"] },
  Fs, Disk = disk_with_session(),
  Log = FakeLog.new(),
  Signals = FakeSignals.new(),
  Stdin = FakeStdin { input: [], stays_open: true },
  Stdout, Console = FakeStdout.new(),
  Terminal = FakeTerminal.new()

test "q quits, and the terminal is put back" {
  // If the q were lost, the program would rightly keep running.
  run_as_written()
  Stdin.after(2s, "q")
  expect main() == 0 and Terminal.mode is :normal
  expect Stdout.out.contains("against")
}

test "Ctrl-C isn't a success" {
  run_as_written()
  Stdin.after(1s, "\x03")
  expect main() == 130
}

test "the terminal is put back after SIGTERM" {
  run_as_written()  // If the signal were lost, the program would rightly keep running.
  Signals.after(1s, :term)
  _ = main()
  expect Terminal.mode is :normal and Signals.exit_signal == :term
}

test "it says so if there's no terminal" {
  Terminal.attached = false
  expect main() == 1 and Log.lines.any(line => line.contains("can't use the terminal"))
}

test "a damaged file is refused before the screen opens" {
  run_as_written()
  Fs.files["session.csv"] = copy "{header}0,fast,0,0,\n".bytes
  expect main() == 1 and Stdout.out.is_empty()
  expect Log.lines == ["lapwent: line 2: the speed has to be from 0 to 1000 km/h"]
}

test "a byte that isn't UTF-8 is refused with its line" {
  run_as_written()
  Fs.files["session.csv"] = concat([two_laps, "3,5", [0xff], ",0,0,\n"])
  expect main() == 1 and Stdout.out.is_empty()
  expect Log.lines == ["lapwent: line 5: it isn't UTF-8 text"]
}

test "a row that isn't CSV is refused with its line" {
  run_as_written()
  Fs.files["session.csv"] = copy "{two_laps}3,5".bytes
  expect main() == 1 and Stdout.out.is_empty()
  expect Log.lines is [line] and line.contains("on line 5")
}

test "it says so if the file is missing" {
  run_as_written()
  Fs.files.clear()
  expect main() == 1 and Log.lines.any(line => line.contains("no such file"))
}

test "--demo needs no file, but without it a file is required" {
  run_as_written()
  Env.arguments = ["--demo"]
  Stdin.after(1s, "q")
  expect main() == 0

  Env.arguments = []
  expect main() == 2 and Log.lines.any(line => line.contains("either a FILE or --demo"))
}

test "a session with nothing to compare is refused" {
  run_as_written()
  Fs.files["session.csv"] = copy header.bytes
  expect main() == 1
  expect Log.lines == ["lapwent: it takes two whole laps to compare, and this session has 0"]
}
