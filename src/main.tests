// These tests run the real main on a fake terminal. Time is simulated, so waiting takes no time.
import sockets { FakeSignals }
import system { FakeDisk, FakeEnv, FakeLog, FakeStdin, FakeStdout }
import unix { FakeTerminal }
import ./helpers { Logger, file_of, holed_lap, pit_lap, plain_lap, slow_lap }

const header = "time,speed,throttle,brake,line\n"
const two_laps = "{header}0,50,0,0,finish\n1,50,0,0,finish\n2,50,0,0,finish\n"

fn disk_with_session() -> FakeDisk {
  var disk = FakeDisk.new()
  disk.files["session.csv"] = copy two_laps.bytes
  disk
}

with Env = FakeEnv { vars: Map(), arguments: ["session.csv"] },
  Fs, Disk = disk_with_session(),
  Log = FakeLog.new(),
  Signals = FakeSignals.new(),
  Stdin = FakeStdin { input: [], stays_open: true },
  Stdout, Console = FakeStdout.new(),
  Terminal = FakeTerminal.new()

test "q quits, and the terminal is put back" {
  // If the q were lost, the program would rightly keep running.
  run_as_written()
  Stdin.after(2s, "q")
  expect main() == 0 and Terminal.mode is :normal
  expect Stdout.out.contains("against")
}

test "Ctrl-C isn't a success" {
  run_as_written()
  Stdin.after(1s, "\x03")
  expect main() == 130
}

test "the terminal is put back after SIGTERM" {
  run_as_written()  // If the signal were lost, the program would rightly keep running.
  Signals.after(1s, :term)
  _ = main()
  expect Terminal.mode is :normal and Signals.exit_signal == :term
}

test "it says so if there's no terminal" {
  Terminal.attached = false
  expect main() == 1 and Log.lines.any(line => line.contains("can't use the terminal"))
}

test "a damaged file is refused before the screen opens" {
  run_as_written()
  Fs.files["session.csv"] = copy "{header}0,fast,0,0,\n".bytes
  expect main() == 1 and Stdout.out.is_empty()
  expect Log.lines == ["lapwent: line 2: the speed has to be from 0 to 1000 km/h"]
}

test "a byte that isn't UTF-8 is refused with its line" {
  run_as_written()
  Fs.files["session.csv"] = concat([two_laps, "3,5", [0xff], ",0,0,\n"])
  expect main() == 1 and Stdout.out.is_empty()
  expect Log.lines == ["lapwent: line 5: it isn't UTF-8 text"]
}

test "a row that isn't CSV is refused with its line" {
  run_as_written()
  Fs.files["session.csv"] = copy "{two_laps}3,5".bytes
  expect main() == 1 and Stdout.out.is_empty()
  expect Log.lines is [line] and line.contains("on line 5")
}

test "it says so if the file is missing" {
  run_as_written()
  Fs.files.clear()
  expect main() == 1 and Log.lines.any(line => line.contains("no such file"))
}

test "--demo needs no file, but without it a file is required" {
  run_as_written()
  Env.arguments = ["--demo"]
  Stdin.after(1s, "q")
  expect main() == 0

  Env.arguments = []
  expect main() == 2 and Log.lines.any(line => line.contains("either a FILE or --demo"))
}

test "a session with nothing to compare is refused" {
  run_as_written()
  Fs.files["session.csv"] = copy header.bytes
  expect main() == 1
  expect Log.lines == ["lapwent: it takes two whole laps to compare, and this session has 0"]
}

// Sets up `a.csv --against b.csv`. A file that's none is missing.
fn give_pair(a: Text?, b: Text?) {
  run_as_written()
  Env.arguments = ["a.csv", "--against", "b.csv"]
  if a is some(text) { Fs.files["a.csv"] = copy text.bytes }
  if b is some(text) { Fs.files["b.csv"] = copy text.bytes }
}

fn refusal_of(a: Text?, b: Text?) -> Text {
  give_pair(a, b)
  expect main() == 1 and Stdout.out.is_empty() and Log.lines.size == 1
  Log.lines[0].strip_prefix("lapwent: ") else panic("it names the program")
}

test "--against opens two files, and one lap in each is enough" {
  give_pair(file_of([slow_lap]), file_of([plain_lap()]))
  Stdin.after(1s, "q")
  expect main() == 0 and Stdout.out.contains("Lap A1") and Stdout.out.contains("lap B1")
}

test "--against is a usage error with --demo, or with no first file" {
  give_pair(two_laps, two_laps)
  for word in each("", "--demo", "a.csv --demo").words() { Env.arguments.push(word) }
  Env.arguments.remove_range(0, 1)
  expect main() == 2 and Stdout.out.is_empty()
}

test "the first file that's missing, damaged or without a lap is the one that's named" {
  plain = file_of([plain_lap()])
  faults: List<(Text?, Text)> = [
    (none, "\"NAME\": no such file or folder"),
    (
      plain.replace("\n0.200,180.000000", "\n0.200,-1"),
      "NAME: line 4: the speed has to be from 0 to 1000 km/h",
    ),
    (plain.cut_text("40.000,").0, "NAME: it has no whole lap"),
    ("{header}0,,,,finish\n9,,,,finish\n", "NAME: it has no whole lap"),
  ]

  (file, message) = each(faults)
  if each(true, false) {
    expect refusal_of(plain, file) == message.replace("NAME", "b.csv")
  } else {
    other = each([some(plain), some(file_of([holed_lap()]))] + faults.map(fault => fault.0))
    expect refusal_of(file, other) == message.replace("NAME", "a.csv")
  }
}

test "a row that isn't CSV is refused with its file and its line" {
  message = refusal_of(two_laps, "{two_laps}3,5")
  expect message.starts_with("b.csv: ") and message.contains("on line 5")
}

test "a refusal has the name as it was given, however odd" {
  give_pair(two_laps, none)
  Env.arguments[2] = "Zoë's run 2.csv"
  Fs.files["Zoë's run 2.csv"] = copy header.bytes
  expect main() == 1 and Log.lines == ["lapwent: Zoë's run 2.csv: it has no whole lap"]
}

test "B has to have a sound lap, and only its own laps are counted" {
  // This comes before the track's length.
  holed = file_of([holed_lap()], Logger { gain: each(1.0, 1.06) })
  expect refusal_of(file_of(each([plain_lap()], [pit_lap()])), holed)
    == "b.csv: no lap can be the reference: 0 through the pits, 1 with missing samples, 0 not one circuit"
}

test "a track that's over 5% longer or shorter than A's is refused" {
  (gain, length) = each((1.06, 2056), (1.051, 2039), (0.949, 1841))
  expect refusal_of(file_of([plain_lap()]), file_of([plain_lap()], Logger { gain }))
    == "these aren't the same track: a.csv is 1940 m round, and b.csv is {length} m"
}
