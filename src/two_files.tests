// What the screen shows with `--against`. file_pair.tests has the scale between the two files, and
// main.tests has their refusals.
import ./app { App }
import ./file_pair { Names }
import ./helpers {
  Drive, Logger, against_high_sensor, crossing_s1, file_of, holed_lap, open_pair, opened, pit_lap,
  plain_lap, slow_lap, with_teammate,
}
import ./screens {
  Columns, Rows, down, files_row, listed, plain_marks, rows_after, rows_of, screen_of, table_of,
  titled, up, warning_of,
}

test "a mistake on every lap shows against a teammate's fastest" {
  expect screen_of(with_teammate()).text().lines()[0].trim()
    == "Lap A1  0:40.600   against   reference lap B2  0:40.000   +0.600 s"
  expect table_of(with_teammate()) == ["Start 0.000", "Turn 1 +0.600 36 km/h slower"]
}

test "A's fastest lap is compared even if it's the faster one" {
  app = open_pair(file_of([slow_lap, plain_lap()]), file_of([slow_lap, slow_lap]))
  expect rows_after(app)[0] == "Lap A2 0:40.000 against reference lap B1 0:40.600 -0.600 s"
}

test "the table's heading and the zoom name each lap by its file" {
  expect rows_of(screen_of(with_teammate(), "", (100, 24))).has("Section Lap B2 Lap A1 Lost How")
  zoomed = rows_after(with_teammate(), "\r")
  for start in ["Lap B2 B", "Lap A1 B", "Lap B2 500 m", "Lap A1 500 m"] {
    expect zoomed.any(row => row.starts_with(start))
  }
}

test "the list has both files' laps, and ] stays in the compared lap's" {
  app = with_teammate()
  expect listed(app).map(row => "{row.cut(' ').0}") == ["A1", "A2", "B1", "B2"]
  expect titled(app, "]") == "A2 against B2" and titled(app, "]]") == "A1 against B2"
  expect titled(app, "l{down}{down}\r") == "B1 against B2"
  expect titled(app, "lr") == "B2 against A1" and titled(app, "lr]") == "B1 against A1"
  expect table_of(app, "lr")[1] == "Turn 1 -0.600 36 km/h faster"
}

test "each file is judged by its own clock, rate, decimals and pit lines" {
  logger = Logger { interval: 20, start: 5_000_000, decimals: each(2, 6) }
  app = open_pair(file_of([plain_lap(), pit_lap()]), file_of([plain_lap()], logger))
  expect rows_after(app)[0] == "Lap A1 0:40.000 against reference lap B1 0:40.000 0.000 s"
  expect listed(app) == [
    "A1 0:40.000 0.000 compared",
    "A2 0:40.000 0.000 through the pits",
    "B1 0:40.000 0.000 reference",
  ]
}

test "B's lap with missing samples isn't the reference, though it's the fastest" {
  app = open_pair(file_of([plain_lap()]), file_of([holed_lap(), slow_lap]))
  expect rows_after(app)[0] == "Lap A1 0:40.000 against reference lap B2 0:40.600 -0.600 s"
  expect screen_of(app, "l{down}r").text().contains("It can't be the reference: missing samples.")
}

test "if A has no sound lap, its first is compared under its warning" {
  slower = Drive { ..slow_lap, missing: holed_lap().missing }
  app = open_pair(file_of(each([holed_lap()], [slower, holed_lap()])), file_of([plain_lap()]))
  expect titled(app) == "A1 against B1"
  expect rows_after(app)[1]
    == "Lap A1: missing samples. Its total is exact, but its sections may not be."
}

test "a sensor that reads high doesn't make a corner faster" {
  app = against_high_sensor([plain_lap()])
  expect titled(app) == "A1 against B1" and not screen_of(app).text().contains("may")
  expect table_of(app) == ["Start 0.000", "Turn 1 0.000 much the same"]
  for name in ["A1", "B1"] {
    expect rows_after(app, "{down}\r").has("Lap {name} {plain_marks}")
  }

  expect rows_after(app, "]") == rows_after(app)
}

test "if A has no track length, B stays as logged, however long it is" {
  app = open_pair(file_of([pit_lap()]), file_of([plain_lap()], Logger { gain: 1.06 }))
  expect rows_after(app)[1]
    == "Lap A1: through the pits. Its total is exact, but its sections may not be."
  expect rows_after(app, "{down}\r").has("Lap B1 530 m 114.5 km/h at 615 m 615 m")
}

// Returns the rows that have the table or the marks, without the files' letters.
fn numbers_and_words(app: App, keys: Str) -> List<Text> {
  rows = rows_of(screen_of(app, keys, (100, 40))).map(row => row.replace("ap A", "ap "))
  rows.filter(
    row => row.contains("km/h ") and not row.contains("│")
      or row.cut(' ').0 is "Section" | "Start" | "Turn" | "Total"
  )
}

test "two of A's laps compare as they do without B" {
  (both, zoom) = (against_high_sensor([plain_lap(), slow_lap]), each("", "\r"))
  alone = opened(file_of([plain_lap(), slow_lap]))
  keys = "lrl{up}\r"
  expect titled(both, keys) == "A2 against A1"
  expect numbers_and_words(both, "{keys}w{zoom}") == numbers_and_words(alone, zoom)
  expect numbers_and_words(both, keys).has("Turn 1 31.500 32.100 +0.600 36 km/h slower")
}

test "a row under the title names the files and the scale, whichever laps are compared" {
  keys = each("", "\r", "lr", "lr]\r")
  expect files_row(with_teammate(), keys) == "A: a.csv   B: b.csv, speeds scaled by 1.000"
  expect files_row(against_high_sensor([plain_lap()]), keys)
    == "A: a.csv   B: b.csv, speeds scaled by 0.962"
}

test "the row comes after a warning, and ends at B's name if there's no scale" {
  keys = each("", "\r")
  unscaled = open_pair(file_of([pit_lap()]), file_of([plain_lap()], Logger { gain: 1.06 }))
  expect files_row(unscaled, keys, 2) == "A: a.csv   B: b.csv"
  expect files_row(against_high_sensor([crossing_s1(9000)], crossing_s1(5000)), keys, 2)
    == "A: a.csv   B: b.csv, speeds scaled by 0.962"
}

test "the scale has a half rounded up" {
  (a, b) = (Drive { speeds: [(19_250, 36.0)] }, Drive { speeds: [(20_000, 36.0)] })
  expect files_row(open_pair(file_of([a], Logger { interval: 50 }), file_of([b])))
    .ends_with("0.963")
}

fn named(a: Str, b: Str) -> App {
  file = file_of([Drive { speeds: [(1000, 36.0)] }])
  open_pair(file, file, Names { a, b })
}

test "names that don't fit lose their beginnings, the longer one first" {
  (long, short) = ("practice/friday/anna.csv", "bo.csv")
  (a, b, columns, names) = each(
    (long, short, 65, "A: practice/friday/anna.csv   B: bo.csv"),
    (long, short, 64, "A: …actice/friday/anna.csv   B: bo.csv"),
    (long, short, 51, "A: …/anna.csv   B: bo.csv"),
    (short, long, 51, "A: bo.csv   B: …/anna.csv"),
    (long, long, 53, "A: …anna.csv   B: …anna.csv"),
    (long, long, 37, "A: …   B: …"),
    (long, long, 31, "…B: …"),
  )

  expect files_row(named(a, b), size: (columns, 24)) == "{names}, speeds scaled by 1.000"
}

test "the scale stays in sight, whatever the names and the screen" (
  a: Text,
  b: Text,
  columns: Columns,
  rows: Rows,
) {
  app = named(each("{a}", "鈴鹿\t{a}\x1b[2J/e\u{301}.csv".repeat(5)), b)
  expect files_row(app, each("", "\r"), size: (columns, rows)).ends_with("speeds scaled by 1.000")
}

test "on any screen, the row doesn't push out the warning" (columns: Columns, rows: Rows) {
  app = against_high_sensor([crossing_s1(9000)], crossing_s1(5000))
  text = rows_of(screen_of(app, each("", "\r"), (each(30, columns), each(5, rows))))[1..].join(" ")
  expect text.starts_with("{warning_of("200 m", "finish to s1")} ") and text.contains("by 0.962")
}
