import extra/tui { Run }
import ./helpers { Drive, app_of, demo_laps, file_of, open_pair, opened, plain_lap, with_teammate }
import ./recording { Line }
import ./screens {
  Columns, down, escape, files_row, right, rows_after, rows_of, screen_after, screen_of,
  selected_after, table_of, titled,
}

// Returns the milliseconds in the word at this place in each row of the table, and of its total.
fn table_column(frame: Frame, place: Size) -> List<Int> {
  rows = frame.text().replace("Turn ", "Turn").lines().map(row => row.words().map(word => "{word}"))
  rows.filter_map(words => {
    name = try words.first()
    if not (name is "Start" | "Finish" | "Total" or name.starts_with("Turn")) { return none }
    (minutes, seconds) = words[place].replace(".", "").cut(':')
    if seconds is some(rest) {
      (try minutes.to_int()) * 60_000 + (try rest.to_int())
    } else {
      minutes.to_int()
    }
  })
}

test "the table on the screen adds up, for every lap" {
  frame = screen_after("]".repeat(each(0..7)), (120, 40))
  for place in 1..=3 {
    column = table_column(frame, place)
    expect column.size == 8 and column[..7].sum() == column[7]
  }

  total = table_column(frame, 2)[7] - table_column(frame, 1)[7]
  expect table_column(frame, 3)[7] == total
  expect frame.text().lines()[0].contains("{wording.loss(total)} s")
}

test "it opens on the worst corner, and says how the time was lost" {
  selected = selected_after("")
  for words in ["Turn 4", "m earlier", "km/h slower", "m later"] { expect selected.contains(words) }
}

test "the plots have just the sector lines that both laps crossed, and a strip of corners" {
  lines: List<(Int, Line)> = [(5000, :sector(1)), (30_000, :sector(2))]
  app = opened(file_of([
    Drive { ..plain_lap(), lines },
    Drive { ..plain_lap(end: 40_100), lines },
    Drive { ..plain_lap(end: 40_200), lines: lines[..1] },
  ]))

  expect titled(app) == "2 against 1"
  expect rows_after(app)[1] == "▾s1 ▾s2" and rows_after(app).has("▏ ▏T1")
  expect table_of(app) == ["Start 0.000", "Turn 1 +0.100 much the same"]
  expect rows_after(app, "]")[1] == "▾s1"
  expect table_of(app, "]") == ["Start +0.021", "Turn 1 +0.179 much the same"]
}

// 8420 m with 18 corners. In the last, it slows for this long, down to this speed.
fn long_lap(slowing: Int = 2000, lowest: F64 = 108.0, end: Int = 190_000) -> Drive {
  var lap = Drive { speeds: [] }
  for start in 5000..=175_000 by 10_000 {
    (apex, speed) = if start == 175_000 { (start + slowing, lowest) } else { (start + 2000, 108.0) }
    lap.speeds += [(start, 180.0), (apex, speed), (start + 6000, 180.0)]
    lap.braking.push((start, apex))
  }

  lap.speeds.push((end, 180.0))
  lap
}

fn long_file() -> Text {
  file_of([long_lap(), long_lap(slowing: 2400, lowest: 72.0, end: 190_600)])
}

// Returns the table's rows for the sections of the long laps.
fn long_sections() -> List<Text> {
  alike = List.filled_by(17, i => "Turn {i + 1} 0.000 much the same")
  ["Start 0.000"] + alike + ["Turn 18 +0.600 36 km/h slower"]
}

const heading = "Section Lost How"
const table_keys = "↑↓ section  Enter zoom  w worst  [ ] next lap  l laps  t plots  q quit"
const scroll_bar = "┃"

test "t shows the table alone, with the keys on the last row" {
  frame = screen_after("t")
  (lines, rows) = (frame.text().lines().map(line => "{line.trim()}"), rows_of(frame))
  expect lines[0] == "Lap 4  1:12.379   against   reference lap 3  1:10.734   +1.645 s"
  expect rows[1..10] == [
    heading,
    "Start -0.006",
    "Turn 1 +0.229 braked 33 m earlier",
    "Turn 2 +0.114 6 km/h slower",
    "Turn 3 -0.104 3 km/h faster",
    "Turn 4 +1.130 braked 16 m earlier, 4 km/h slower, throttle 17 m later",
    "Turn 5 +0.017 much the same",
    "Turn 6 +0.265 throttle 12 m later",
    "Total +1.645",
  ]
  expect rows[10..23].all(row => row.is_empty()) and lines[23] == table_keys
  expect ui.highlighted_text(frame).contains("Turn 4")
}

test "another t brings back the screen that it opened on" {
  app = each(App.new(demo_laps()), opened(long_file()))
  expect screen_of(app, "tt").runs() == screen_of(app).runs()
  expect screen_of(app).text().lines()[23].ends_with("l laps  t table  q quit")
}

test "at 100 columns, the table alone has each lap's times" {
  expect rows_of(screen_after("t", (100, 24)))[6].starts_with("Turn 4 12.700 13.830 +1.130")
}

test "the table alone shows all of a lap with 18 corners" {
  frame = screen_of(opened(long_file()), "t")
  expect rows_of(frame)[2..22] == long_sections() + ["Total +0.600"]
  expect ui.highlighted_text(frame).contains("Turn 18")
}

test "the table alone scrolls on a screen that's too short for it" {
  (keys, first, chosen) = each(("t", 11, "Turn 18"), ("t{right}", 0, "Start"))
  frame = screen_of(opened(long_file()), keys, (80, 12))
  rows = rows_of(frame).map(row => "{row.trim_suffix(scroll_bar).trim()}")
  expect rows[2..10] == long_sections()[first..first + 8] and rows[10] == "Total +0.600"
  expect frame.text().lines()[11].trim() == table_keys
  expect ui.highlighted_text(frame).contains(chosen)
}

test "t does nothing in the zoom, and leaving that returns to the table alone" {
  zoomed = "t{down}\r{each("", "t")}"
  expect screen_after(zoomed).runs() == screen_after("{down}\r").runs()
  back = "{zoomed}{each(escape, "\r")}"
  expect screen_after(back).text() == screen_after("t").text()
  expect selected_after(back).contains("Turn 5") and selected_after("{back}w").contains("Turn 4")
}

test "the table alone lasts through another lap, and names its flaw" {
  rows = rows_of(screen_after("t]"))
  expect rows[1] == "Lap 5: missing samples. Its total is exact, but its sections may not be."
  expect rows[2] == heading and rows[6] == "Turn 3 -0.106 samples are missing here"
  expect rows[10] == "Total -0.103"
}

test "t does nothing in the list of laps, and the table alone lasts through another reference" {
  keys = each("l", "tl")
  expect screen_after("{keys}t").runs() == screen_after(keys).runs()
  rows = rows_of(screen_after("tltr"))
  expect rows[0] == "Lap 3 1:10.734 against reference lap 4 1:12.379 -1.645 s"
  expect rows[1] == heading and rows[6].starts_with("Turn 4 -1.131") and rows[9] == "Total -1.645"
}

test "the table alone leaves out the row that names two files, but its zoom doesn't" {
  app = open_pair(long_file(), long_file())
  expect titled(app, "t]") == "A2 against B1"
  expect rows_after(app, "t]")[1..22] == [heading] + long_sections() + ["Total +0.600"]
  for keys in ["t]\r", "t]t"] {
    expect files_row(app, keys) == "A: a.csv   B: b.csv, speeds scaled by 1.000"
  }
}

// Both of its sections have too many lifts for one row of 80 columns.
fn with_many_lifts() -> App {
  starts = [1000, 2000, 3000, 4000, 20_000, 22_000, 24_000, 26_000]
  app_of(Drive { ..plain_lap(), off: starts.map(start => (start, start + 600)) })
}

// Returns the rows from the heading to Total, with their colors.
fn styled_table(frame: Frame) -> List<List<Run>> {
  rows = rows_of(frame)
  first = rows.find_where(row => row.starts_with("Section")) else panic("there's no heading")
  last = rows.find_where(row => row.starts_with("Total")) else panic("there's no Total")
  copy frame.runs()[first..=last]
}

test "the table has the same numbers, words and colors with the plots or without them" (
  columns: Columns,
  steps: u8,
) {
  app = each(App.new(demo_laps()), with_many_lifts(), with_teammate())
  keys = "]".repeat(steps % 7)
  size = (columns, 100)
  expect styled_table(screen_of(app, "{keys}t", size)) == styled_table(screen_of(app, keys, size))
}

test "the table alone scrolls only if it doesn't fit, however its words wrap" {
  app = each(opened(long_file()), with_many_lifts())
  for columns in 30..=120 {
    whole = styled_table(screen_of(app, "t", (columns, 60)))

    // The title and the keys take a row each.
    rows = whole.size + 2
    fitting = screen_of(app, "t", (columns, rows))
    expect styled_table(fitting) == whole and not fitting.text().contains(scroll_bar)
    short = screen_of(app, "t", (columns, rows - 1))
    expect styled_table(short).size == whole.size - 1 and short.text().contains(scroll_bar)
  }
}
