// lapwent FILE [--against FILE], or lapwent --demo
//
// Loads a session's samples, and shows where one lap lost time to another.
import cli
import io
import screen_io { ScreenIo }
import terminal
import extra/term_ui as ui
import ./app { App }
import ./demo
import ./file_pair { BadFile, Names }
import ./laps
import ./recording { Recording }
import ./session_file
import ./view { Viewer }

// Shows where one racing lap lost time to another.
data Options {
  file: cli.File?,     // a CSV file with the columns time, speed, throttle, brake and line
  against: cli.File?,  // take the reference from this second file, such as a teammate's
  demo: Bool,          // show a simulated session
}
  where against is none or file is not none,
    "--against needs a first FILE, and can't go with --demo",
    demo == (file is none), "give either a FILE or --demo"

Options is cli.Cli { file as "FILE", against as "--against FILE" }

// How long the program has to finish after a signal such as SIGTERM.
const time_to_stop = 5s

// Reads one of two files, so a refusal has to say which. An `io.Error` does that itself.
fn read_named(file: cli.File) -> Recording {
  contents = io.read(file.path())
  session = session_file.parse(contents) catch e {
    fail BadFile { name: file.text(), reason: "{e}" }
  }

  if not laps.has_any(session) {
    fail BadFile { name: file.text(), reason: "it has no whole lap" }
  }

  session
}

fn load(file: cli.File?, against: cli.File?) -> App {
  if (file, against) is (some(a), some(b)) {
    own = laps.split(read_named(a), :file_a)
    return App.against(own, read_named(b), Names { a: a.text(), b: b.text() })
  }

  contents = if file is some(named) { io.read(named.path()) } else { demo.session().into_bytes() }
  App.new(laps.split(session_file.parse(contents)))
}

// Takes over the terminal, runs the view until it ends, and then puts the terminal back.
fn run_on_screen(take app: App) -> ui.Ending {
  var viewer = Viewer.new(app)
  (ending, received) = terminal.full_screen(time_to_stop, screen => with ScreenIo = screen.io() {
    ui.run(edit viewer, (edit draft, edit provider) => with ui.View = edit provider {
      view.show(edit draft)
    })
  })

  // If a signal stopped the program, it exits by that signal once main has returned.
  if received is some(signal) { Signals.exit_with_signal(signal) }
  ending
}

fn main() -> u8 {
  options = cli.read<Options>("lapwent") catch e { return cli.report(e) }
  app = load(options.file, options.against) catch e { return io.report(1, "lapwent: {e}") }
  ending = run_on_screen(app) catch e {
    return io.report(1, "lapwent: can't use the terminal: {e}")
  }

  match ending {
    :quit => 0
    :interrupted => 130  // as a shell reports Ctrl-C
  }
}
