// A Session runs the view with no terminal.
import extra/tui { Frame }
import ./helpers { demo_laps }

const escape = "\x1b"
const up = "\x1b[A"
const down = "\x1b[B"
const right = "\x1b[C"
const left = "\x1b[D"

fn render(edit session: ui.Session, edit viewer: Viewer) -> Frame {
  session.render((edit provider) => with ui.View = edit provider { show(edit viewer) })
}

// Returns the demo's screen after these keys are typed.
fn screen_after(keys: Str, size: (Int, Int) = (80, 24)) -> Frame {
  var viewer = Viewer.new(App.new(demo_laps())), session = ui.Session.new(size)
  session.send_keys(keys, uses_alt: false)
  render(edit session, edit viewer)
}

fn selected_after(keys: Str) -> Text { ui.highlighted_text(screen_after(keys)) }

// Returns the milliseconds in the word at this place in each row of the table, and of its total.
fn table_column(frame: Frame, place: Size) -> List<Int> {
  rows = frame.text().replace("Turn ", "Turn").lines().map(row => row.words().map(word => "{word}"))
  rows.filter_map(words => {
    name = try words.first()
    if not (name is "Start" | "Finish" | "Total" or name.starts_with("Turn")) { return none }
    (minutes, seconds) = words[place].replace(".", "").cut(':')
    if seconds is some(rest) {
      (try minutes.to_int()) * 60_000 + (try rest.to_int())
    } else {
      minutes.to_int()
    }
  })
}

test "the table on the screen adds up, for every lap" {
  frame = screen_after("]".repeat(each(0..7)), (120, 40))
  for place in 1..=3 {
    column = table_column(frame, place)
    expect column.size == 8 and column[..7].sum() == column[7]
  }

  total = table_column(frame, 2)[7] - table_column(frame, 1)[7]
  expect table_column(frame, 3)[7] == total
  expect frame.text().lines()[0].contains("{wording.loss(total)} s")
}

test "it opens on the worst corner, and says how the time was lost" {
  selected = selected_after("")
  for words in ["Turn 4", "m earlier", "km/h slower", "m later"] { expect selected.contains(words) }
}

test "the arrows choose a section, and w goes back to the worst" {
  expect selected_after(down).contains("Turn 5") and selected_after(right).contains("Turn 5")
  expect selected_after(up).contains("Turn 3") and selected_after(left).contains("Turn 3")
  expect selected_after(right.repeat(3)).contains("Start")
  expect selected_after("{up}{up}w").contains("Turn 4")
}

test "a flawed lap comes with a warning" {
  expect screen_after("]").text().contains("Lap 5: missing samples")
  expect screen_after("]]").text().contains("Lap 6: through the pits")
  expect not screen_after("[").text().contains("may not be")
}

// Returns the columns of the marks B, L and T under the speed chart, for one lap.
fn mark_columns(frame: Frame, lap: Str) -> List<Int> {
  text = frame.text()
  row = text.lines().filter(line => line.starts_with("   {lap}"))[0]
  "BLT".bytes.filter_map(letter => row[8..].find(letter))
}

test "zooming in marks both braking points, lowest speeds and returns to full throttle" {
  frame = screen_after("\r")
  (reference, lap) = (mark_columns(frame, "Lap 3"), mark_columns(frame, "Lap 4"))
  expect reference.size == 3 and reference.is_sorted() and lap.size == 3 and lap.is_sorted()
  expect lap[0] < reference[0] and lap[2] > reference[2]
  expect frame.text().contains("Turn 4") and frame.text().count("km/h at") == 2
}

test "the arrows move between sections while zoomed in, and Esc zooms out" {
  expect screen_after("\r{right}").text().contains("Turn 5")
  expect screen_after("\r{up.repeat(4)}").text().contains("Start")
  expect selected_after("\r{down}{escape}").contains("Turn 5")
}

test "a corner with missing samples has no marks for that lap" {
  frame = screen_after("]{left}\r")
  expect mark_columns(frame, "Lap 3").size == 3 and mark_columns(frame, "Lap 5").is_empty()
  expect frame.text().contains("samples are missing here")
}
