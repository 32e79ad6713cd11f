// Draws the viewer's screens with no terminal, and reads them back.
import extra/term_ui as ui
import extra/tui { Frame }
import ./app { App }
import ./chart { Span }
import ./helpers { demo_laps }
import ./view { Viewer }

pub const escape = "\x1b"
pub const up = "\x1b[A"
pub const down = "\x1b[B"
pub const right = "\x1b[C"
pub const left = "\x1b[D"
pub const home_key = "\x1b[H"
pub const end_key = "\x1b[F"

// The sizes of screen on which a warning has to stay in sight.
pub type Columns = Int where 30 <= it <= 200
pub type Rows = Int where 5 <= it <= 60

pub fn render(edit session: ui.Session, edit viewer: Viewer) -> Frame {
  session.render((edit provider) => with ui.View = edit provider { view.show(edit viewer) })
}

// Returns the screen after these keys are typed.
pub fn screen_of(app: App, keys: Str = "", size: (Int, Int) = (80, 24)) -> Frame {
  var viewer = Viewer.new(app), session = ui.Session.new(size)
  session.send_keys(keys, uses_alt: false)
  render(edit session, edit viewer)
}

// As `screen_of`, for the demo.
pub fn screen_after(keys: Str, size: (Int, Int) = (80, 24)) -> Frame {
  screen_of(App.new(demo_laps()), keys, size)
}

pub fn selected_after(keys: Str) -> Text { ui.highlighted_text(screen_after(keys)) }

// Returns the screen's rows, with one space between words.
pub fn rows_of(frame: Frame) -> List<Text> {
  frame.text().lines().map(row => row.words().map(word => "{word}").join(" "))
}

pub fn rows_after(app: App, keys: Str = "") -> List<Text> { rows_of(screen_of(app, keys)) }

// Returns the names of the compared lap and the reference, as the title has them.
pub fn titled(app: App, keys: Str = "") -> Text {
  words = rows_after(app, keys)[0].words().list()
  "{words[1]} against {words[6]}"
}

// Returns the table's rows for the sections.
pub fn table_of(app: App, keys: Str = "") -> List<Text> {
  rows_after(app, keys).filter(row => row.cut(' ').0 is "Start" | "Turn" | "Finish")
}

// Zooms in on Turn 1, whichever section lost the most. It has to follow Start.
pub fn zoom_of(app: App) -> Frame {
  screen_of(
    app,
    "{right.repeat((1 - app.section).floor_mod(app.comparison.timings.size))}\r",
    (200, 40),
  )
}

// Returns the zoom's row of marks for each lap, without the lap's name.
pub fn marks_of(frame: Frame) -> List<Text> {
  rows_of(frame).filter(row => row.contains("km/h at")).map(row => "{row["Lap 1 ".size..]}")
}

// Those of `plain_lap`.
pub const plain_marks = "500 m 108.0 km/h at 580 m 580 m"

pub fn braking_points(frame: Frame) -> List<Text> {
  marks_of(frame).map(row => "{row.cut('m').0}m")
}

// Returns the columns of the marks B, L and T under the speed chart, for one lap.
pub fn mark_columns(frame: Frame, lap: Str) -> List<Int> {
  text = frame.text()
  row = text.lines().filter(line => line.starts_with("   {lap}"))[0]
  "BLT".bytes.filter_map(letter => row[8..].find(letter))
}

// The place of the reference's braking point on the screen shows which stretch of track is drawn.
pub fn zoom_covers(frame: Frame, start: Size, end: Size) -> Bool {
  Span { start, end }.column(frame, 500_000) == mark_columns(frame, "Lap 1")[0] + 8
}

// Returns the row that names two files, if that has this index.
pub fn files_row(app: App, keys: Str = "", index: Size = 1, size: (Int, Int) = (80, 24)) -> Text {
  screen_of(app, keys, size).text().lines()[index].trim()
}

pub fn warning_of(length: Str, stretch: Str) -> Text {
  "The laps differ by {length} from {stretch}, so the sections may be wrong."
}

// Returns the rows of the list of laps.
pub fn listed(app: App) -> List<Text> {
  rows_after(app, "l").filter_map(row => "{(try row.cut_text("│ Lap ").1).cut_text(" │").0}")
}
