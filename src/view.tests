// A Session runs the view with no terminal.
import extra/tui { Frame }
import ./helpers { demo_laps, record }
import ./laps
import ./recording { Line, Reading }

const escape = "\x1b"
const up = "\x1b[A"
const down = "\x1b[B"
const right = "\x1b[C"
const left = "\x1b[D"

fn render(edit session: ui.Session, edit viewer: Viewer) -> Frame {
  session.render((edit provider) => with ui.View = edit provider { show(edit viewer) })
}

// Returns the demo's screen after these keys are typed.
fn screen_after(keys: Str, size: (Int, Int) = (80, 24)) -> Frame {
  var viewer = Viewer.new(App.new(demo_laps())), session = ui.Session.new(size)
  session.send_keys(keys, uses_alt: false)
  render(edit session, edit viewer)
}

fn selected_after(keys: Str) -> Text { ui.highlighted_text(screen_after(keys)) }

// Returns the milliseconds in the word at this place in each row of the table, and of its total.
fn table_column(frame: Frame, place: Size) -> List<Int> {
  rows = frame.text().replace("Turn ", "Turn").lines().map(row => row.words().map(word => "{word}"))
  rows.filter_map(words => {
    name = try words.first()
    if not (name is "Start" | "Finish" | "Total" or name.starts_with("Turn")) { return none }
    (minutes, seconds) = words[place].replace(".", "").cut(':')
    if seconds is some(rest) {
      (try minutes.to_int()) * 60_000 + (try rest.to_int())
    } else {
      minutes.to_int()
    }
  })
}

test "the table on the screen adds up, for every lap" {
  frame = screen_after("]".repeat(each(0..7)), (120, 40))
  for place in 1..=3 {
    column = table_column(frame, place)
    expect column.size == 8 and column[..7].sum() == column[7]
  }

  total = table_column(frame, 2)[7] - table_column(frame, 1)[7]
  expect table_column(frame, 3)[7] == total
  expect frame.text().lines()[0].contains("{wording.loss(total)} s")
}

test "it opens on the worst corner, and says how the time was lost" {
  selected = selected_after("")
  for words in ["Turn 4", "m earlier", "km/h slower", "m later"] { expect selected.contains(words) }
}

test "the arrows choose a section, and w goes back to the worst" {
  expect selected_after(down).contains("Turn 5") and selected_after(right).contains("Turn 5")
  expect selected_after(up).contains("Turn 3") and selected_after(left).contains("Turn 3")
  expect selected_after(right.repeat(3)).contains("Start")
  expect selected_after("{up}{up}w").contains("Turn 4")
}

test "a flawed lap comes with a warning" {
  expect screen_after("]").text().contains("Lap 5: missing samples")
  expect screen_after("]]").text().contains("Lap 6: through the pits")
  expect not screen_after("[").text().contains("may not be")
}

// Returns the columns of the marks B, L and T under the speed chart, for one lap.
fn mark_columns(frame: Frame, lap: Str) -> List<Int> {
  text = frame.text()
  row = text.lines().filter(line => line.starts_with("   {lap}"))[0]
  "BLT".bytes.filter_map(letter => row[8..].find(letter))
}

test "zooming in marks both braking points, lowest speeds and returns to full throttle" {
  frame = screen_after("\r")
  (reference, lap) = (mark_columns(frame, "Lap 3"), mark_columns(frame, "Lap 4"))
  expect reference.size == 3 and reference.is_sorted() and lap.size == 3 and lap.is_sorted()
  expect lap[0] < reference[0] and lap[2] > reference[2]
  expect frame.text().contains("Turn 4") and frame.text().count("km/h at") == 2
}

test "the arrows move between sections while zoomed in, and Esc zooms out" {
  expect screen_after("\r{right}").text().contains("Turn 5")
  expect screen_after("\r{up.repeat(4)}").text().contains("Start")
  expect selected_after("\r{down}{escape}").contains("Turn 5")
}

test "a corner with missing samples has no marks for that lap" {
  frame = screen_after("]{left}\r")
  expect mark_columns(frame, "Lap 3").size == 3 and mark_columns(frame, "Lap 5").is_empty()
  expect frame.text().contains("samples are missing here")
}

fn title_after(keys: Str) -> Text { screen_after(keys).text().lines()[0] }

test "the list of laps chooses the lap to compare, or the reference" {
  expect title_after("l{up}{up}\r").contains("Lap 2")
  expect title_after("l{up}{up}r").contains("reference lap 2")
  expect not screen_after("l{up}{up}r").text().contains("Esc close")
  expect screen_after("l{down}{escape}").text() == screen_after("").text()
}

test "the list says why it refuses a choice" {
  expect screen_after("l{down}r").text().contains("can't be the reference: missing samples")
  expect screen_after("l{down}{down}r").text().contains("can't be the reference: through the pits")
  expect screen_after("l{up}\r").text().contains("That's the reference")
  expect title_after("l{down}r{escape}") == title_after("")
}

test "q quits from every screen" {
  var viewer = Viewer.new(App.new(demo_laps())), session = ui.Session.new((80, 24))
  session.send_keys(each("q", "\rq", "lq"))
  _ = render(edit session, edit viewer)
  expect session.has_quit()
}

type LostSamples = Int where 0 <= it <= 40

// Speeds are random, and one lap has a pit stop and a stretch without samples.
fn odd_session(speeds: [u8], lost: LostSamples) -> List<Lap> {
  lines: List<(Int, Line)> = [
    (0, :finish),
    (4000, :sector(1)),
    (8000, :finish),
    (9000, :pit_in),
    (10_000, :pit_out),
    (11_000, :sector(1)),
    (15_000, :finish),
    (23_000, :finish),
  ]

  laps.split(record(23_000, lines, time => {
    if 10_000 <= time < 10_000 + lost * 100 { return none }
    value = if speeds.is_empty() { 0 } else { Int(speeds[time / 600 % speeds.size]) }
    Reading { speed: F64(value), throttle: F64(value % 2 * 100), brake: F64(value % 3 * 50) }
  }))
}

test "no session, screen size or keys make the view panic" (
  speeds: List<u8>,
  lost: LostSamples,
  columns: u8,
  rows: u8,
  choices: List<u8>,
) {
  var viewer = Viewer.new(App.new(odd_session(speeds, lost)))
  var session = ui.Session.new((Int(columns), Int(rows) % 64))
  _ = render(edit session, edit viewer)
  for choice in choices.first_items(30) {
    events = session.active_events()
    session.send_event(events[choice % events.size])
    _ = render(edit session, edit viewer)
    expect viewer.app.comparison.reference.number != 2
  }
}

test "a screen with no room for the charts still has the title" {
  expect screen_after(each("", "\r"), (80, each(1..10))).text().starts_with(" Lap 4")
}

test "on a short screen, the list of laps still says why it refuses a choice" {
  text = screen_after("l{down}r", (80, 8)).text()
  expect text.contains("Lap 5") and text.contains("can't be the reference")
}
