// A Session runs the view with no terminal.
import extra/tui { Frame }
import ./helpers { demo_laps }

const up = "\x1b[A"
const down = "\x1b[B"
const right = "\x1b[C"
const left = "\x1b[D"

fn render(edit session: ui.Session, edit app: App) -> Frame {
  session.render((edit provider) => with ui.View = edit provider { show(edit app) })
}

// Returns the demo's screen after these keys are typed.
fn screen_after(keys: Str, size: (Int, Int) = (80, 24)) -> Frame {
  var app = App.new(demo_laps()), session = ui.Session.new(size)
  session.send_keys(keys, uses_alt: false)
  render(edit session, edit app)
}

fn selected_after(keys: Str) -> Text { ui.highlighted_text(screen_after(keys)) }

// Returns the milliseconds in the word at this place in each row of the table, and of its total.
fn table_column(frame: Frame, place: Size) -> List<Int> {
  rows = frame.text().replace("Turn ", "Turn").lines().map(row => row.words().map(word => "{word}"))
  rows.filter_map(words => {
    name = try words.first()
    if not (name is "Start" | "Finish" | "Total" or name.starts_with("Turn")) { return none }
    (minutes, seconds) = words[place].replace(".", "").cut(':')
    if seconds is some(rest) {
      (try minutes.to_int()) * 60_000 + (try rest.to_int())
    } else {
      minutes.to_int()
    }
  })
}

test "the table on the screen adds up, for every lap" {
  frame = screen_after("]".repeat(each(0..7)), (120, 40))
  for place in 1..=3 {
    column = table_column(frame, place)
    expect column.size == 8 and column[..7].sum() == column[7]
  }

  total = table_column(frame, 2)[7] - table_column(frame, 1)[7]
  expect table_column(frame, 3)[7] == total
  expect frame.text().lines()[0].contains("{wording.loss(total)} s")
}

test "it opens on the worst corner, and says how the time was lost" {
  selected = selected_after("")
  for words in ["Turn 4", "m earlier", "km/h slower", "m later"] { expect selected.contains(words) }
}

test "the arrows choose a section, and w goes back to the worst" {
  expect selected_after(down).contains("Turn 5") and selected_after(right).contains("Turn 5")
  expect selected_after(up).contains("Turn 3") and selected_after(left).contains("Turn 3")
  expect selected_after(right.repeat(3)).contains("Start")
  expect selected_after("{up}{up}w").contains("Turn 4")
}

test "a flawed lap comes with a warning" {
  expect screen_after("]").text().contains("Lap 5: missing samples")
  expect screen_after("]]").text().contains("Lap 6: through the pits")
  expect not screen_after("[").text().contains("may not be")
}
