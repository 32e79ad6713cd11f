// The warnings under the title: of a flawed lap, and of two laps that differ in length.
import ./app { App }
import ./helpers { Drive, against_high_sensor, app_of, crossing_s1, plain_lap, two_laps }
import ./recording { Line }
import ./screens {
  Columns, Rows, rows_after, rows_of, screen_after, screen_of, table_of, warning_of,
}

test "a flawed lap comes with a warning" {
  expect screen_after("]").text().contains("Lap 5: missing samples")
  expect screen_after("]]").text().contains("Lap 6: through the pits")
  expect not screen_after("[").text().contains("may not be")
}

test "a flawed lap shows only its own warning" {
  lap = Drive { ..crossing_s1(9000), missing: [(30_000, 30_100)] }
  text = screen_of(app_of(lap, crossing_s1(5000)), each("", "\r")).text()
  expect text.contains("Lap 2: missing samples") and not text.contains("differ")
}

// Two plain laps, of which the first crosses s1 at 5 s.
fn with_beacon_at(time: Int) -> App { app_of(crossing_s1(time), crossing_s1(5000)) }

test "a sector beacon that's out of place is warned of under the title, and the numbers stay" {
  rows = rows_of(screen_of(with_beacon_at(9000)))
  expect rows[1] == warning_of("200 m", "finish to s1")
  for start in ["Start +4.261", "Turn 1 -4.261"] { expect rows.any(row => row.starts_with(start)) }
  expect rows_of(screen_of(with_beacon_at(9000), "\r"))[1] == rows[1]
}

test "a beacon that's 4% out is warned of, and one that's 2% out isn't" {
  expect rows_of(screen_of(with_beacon_at(5200)))[1] == warning_of("10 m", "finish to s1")
  expect not screen_of(with_beacon_at(5100)).text().contains("differ")
}

// How many milliseconds later than the reference the lap crosses a line.
type Late = Int where -400 <= it <= 400

// Both laps cover 10 mm each millisecond. The reference crosses a line every 5 s, and the lap may
// miss any sector line.
fn expect_warned_as_driven(sectors: [Late?], finish: Late, keys: Str, size: (Int, Int)) {
  end = 5000 * (sectors.size + 1)
  var usual = List<(Int, Line)>(), actual = List<(Int, Line)>()
  var shared: List<(Text, Int, Int)> = [("finish", 0, 0)]
  for i, crossed in sectors {
    (time, line) = (5000 * (i + 1), Line.sector(i + 1))
    usual.push((time, line))
    late = crossed else continue
    actual.push((time + late, line))
    shared.push(("s{i + 1}", time, time + late))
  }

  shared.push(("finish", end, end + finish))
  warnings = List.filled_by(shared.size - 1, i => (shared[i], shared[i + 1])).filter_map(pair => {
    (from, to) = pair
    error = ((to.2 - from.2) - (to.1 - from.1)).abs()
    if error * 100 <= 3 * (to.1 - from.1) { return none }
    warning_of("{(error + 50) / 100} m", "{from.0} to {to.0}")
  })

  all = two_laps(
    Drive { speeds: [(end, 36.0)], lines: usual },
    Drive { speeds: [(end + finish, 36.0)], lines: actual },
  )

  var app = App.new(all)
  app.set_reference(0)
  expect all[1].can_be_reference()
  text = rows_of(screen_of(app, keys, size))[1..].join(" ")
  expect text.count("differ") == min(warnings.size, 1)
  if warnings.first() is some(first) { expect text.starts_with(first) }
}

test "on any screen, the first stretch that's over 3% off is named, and no other" (
  sectors: [Late?; 3],
  finish: Late,
  columns: Columns,
  rows: Rows,
) {
  expect_warned_as_driven(sectors, finish, each("", "\r", "t"), (columns, rows))
}

test "a stretch has to be over 3% of the reference's to be named, whether it's longer or shorter" {
  late: Late = each(-151, -150, 150, 151)
  expect_warned_as_driven([], late, "", (80, 24))
  expect_warned_as_driven([late, late], late, "", (80, 24))
  expect_warned_as_driven([0, late], 0, "", (80, 24))
  expect_warned_as_driven([0, 0], late, "", (80, 24))
}

test "the warning goes by scaled speeds, and by the sector lines that both laps crossed" {
  agreed = each(
    against_high_sensor([crossing_s1(5000)], crossing_s1(5000)),
    against_high_sensor([crossing_s1(9000)]),
    against_high_sensor([crossing_s1(9000)], Drive { ..plain_lap(), lines: [(5000, :sector(2))] }),
  )

  expect not screen_of(agreed).text().contains("differ")
  expect table_of(agreed) == ["Start 0.000", "Turn 1 0.000 much the same"]
}

test "a beacon that's out of place in one file is warned of" {
  rows = rows_after(against_high_sensor([crossing_s1(9000)], crossing_s1(5000)))
  expect rows[1] == warning_of("200 m", "finish to s1")
  for start in ["Start +4.261", "Turn 1 -4.261"] { expect rows.any(row => row.starts_with(start)) }
}

test "the table alone still warns of a beacon that's out of place" {
  app = each(with_beacon_at(9000), against_high_sensor([crossing_s1(9000)], crossing_s1(5000)))

  expect rows_after(app, "t")[1..3] == [warning_of("200 m", "finish to s1"), "Section Lost How"]
}
