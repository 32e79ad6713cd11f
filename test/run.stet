// Types into the built program, PROGRAM, on a terminal of its own, and checks what it draws for an
// hour's session at 1,000 samples a second, with times in milliseconds and in microseconds. Then
// it compares the two, of which the second has a sensor that reads 4% high.
import exec
import io
import math { tau }
import net
import settings
import tasks
import extra/tui

const lap_count = 40
const corner_count = 12

// Every lap has the same speeds at the same places, scaled to its time, and lap 1 is the fastest.
// The last lap also comes off the throttle on every straight.
fn lap_ms(lap: Int) -> Int { 90_000 + lap * 123 }

fn write_session(path: Path, decimals: Size, gain: F64) {
  io.save_with(path, add => {
    add("time,speed,throttle,brake,line\n")
    var start = 0
    for lap in 0..=lap_count {
      for ms in 0..lap_ms(lap) {
        phase = tau * F64(corner_count * ms) / F64(lap_ms(lap))
        speed = gain * (150.0 + 70.0 * phase.cos()) * 90_000.0 / F64(lap_ms(lap))
        is_extra_lift = lap == lap_count - 1 and phase.sin() < -0.95
        pedals = if phase.sin() > 0.0 { "0,80" } else if is_extra_lift { "0,0" } else { "100,0" }
        line = if ms == 0 { "finish" } else { "" }
        time = (F64(start + ms) / 1000.0).to_fixed(decimals)
        add("{time},{speed.to_fixed(2)},{pedals},{line}\n")
      }

      start += lap_ms(lap)
    }
  })
}

// Plays the program's output on `screen`, which is a terminal emulator, until that shows `text`.
fn wait_for(terminal: net.Conn, edit screen: tui.Pane, text: Str) {
  while not screen.frame(0).text().contains(text) {
    output = tasks.limit_waits(60s, () => terminal.next()) catch _ { none }
    _ = screen.push(output else panic("it didn't show {text}, but {screen.frame(0).text()}"))
  }
}

// Each step has some keys to type, and what the screen then has to show.
type Step = (Str, Str)

fn steps_for_one_file(lowest_speed: Str) -> List<Step> {
  [
    ("", "Lap 2  1:30.123   against   reference lap 1  1:30.000"),
    ("", "Turn 12"),
    ("", "Total     +0.123"),
    ("[", "Total     +4.797"),
    ("", "lifted at"),
    ("t", "t plots"),
    ("", "Total     +4.797"),
    ("\r", lowest_speed),
  ]
}

fn main() {
  program = settings.program("PROGRAM") else panic("PROGRAM isn't set")
  write_session("a.csv", decimals: 3, gain: 1.0)
  write_session("b.csv", decimals: 6, gain: 1.04)
  view("{program} a.csv", steps_for_one_file("80.0 km/h at"))
  view("{program} b.csv", steps_for_one_file("83.2 km/h at"))

  // An option can't follow `program`, so this command is written as one string.
  path = Env.get("PROGRAM") else panic("PROGRAM isn't set")
  view("env {exec.any_argument(path)} a.csv --against b.csv", [
    ("", "Lap A1  1:30.000   against   reference lap B1  1:30.000"),
    ("", "A: a.csv   B: b.csv, speeds scaled by 0.962"),
    ("", "much the same"),
    ("[", "Lap A40"),
    ("", "Total     +4.797"),
    ("", "lifted at"),
    ("t", "t plots"),
    ("", "Total     +4.797"),
    ("\r", "80.0 km/h at"),
  ])
}

fn view(command: exec.Command, steps: [Step]) {
  options = exec.Start {
    input: :terminal,
    output: :terminal,
    rows: 44,
    columns: 80,
    input_permit: exec.any_input(),
  }

  :started(child) = exec.start(command, options) else panic("it didn't start")
  terminal = Exec.stream(child, :input) else panic("it has no terminal")
  var screen = tui.Pane.new(80, 44, 0)
  for (keys, shown) in steps {
    terminal.add(keys.bytes)
    wait_for(terminal, edit screen, shown)
  }

  terminal.add("q".bytes)

  // Read to the end, since it can't end while the terminal's buffer is full.
  while tasks.limit_waits(10s, () => terminal.next()) is not none {}
  if not exec.wait_for_end(child) is :exited(0) { panic("it didn't end cleanly") }
}
