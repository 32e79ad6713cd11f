import ./recording { PitCrossing, SectorCrossing }

fn parse_rows(rows: Str) -> Recording { parse("time,speed,throttle,brake,line\n{rows}") }

fn refusal(rows: Str) -> BadRow? {
  _ = parse_rows(rows) catch BadRow(bad) { return bad }
  none
}

test "columns are found by name, and others are ignored" {
  session = parse("\u{feff}Gear, Brake ,LINE,throttle,speed,time\r\n3,12.5,,0, 181.5 ,1.0006\r\n")
  reading = Reading { speed: 181.5, throttle: 0.0, brake: 12.5 }
  expect session.samples == [Sample { time: 1001, reading }]
}

test "a line is crossed at a sample, or between two" {
  session = parse_rows("0,50,0,0,pit_out\n1.017,,,,Finish\n2,50,0,0,s2\n3,,,,pit_in\n")
  expect session.samples.size == 2 and session.blanks.is_empty()
  expect session.finishes == [1017]
  expect session.sector_crossings == [SectorCrossing { time: 2000, line: 2 }]
  expect session.pit_crossings
    == [PitCrossing { time: 0, is_entry: false }, PitCrossing { time: 3000, is_entry: true }]
}

test "a beacon that fires twice in a second is crossed once" {
  session = parse_rows("0,,,,finish\n0.999,,,,finish\n1,,,,finish\n2,,,,s1\n2.1,,,,s1\n2.2,,,,s2\n")
  expect session.finishes == [0, 1000]
  expect session.sector_crossings.map(crossing => crossing.time) == [2000, 2200]
}

test "a sample that lacks a value is missing" {
  session = parse_rows("0,,0,0,\n1,50,NaN,0,\n2,50,0,,finish\n3,,,,\n")
  expect session.samples.is_empty() and session.blanks == [0, 1000, 2000, 3000]
}

test "a clock may count from 1970, or start below zero" {
  expect parse_rows("-0.5,,,,finish\n1799334559.123,,,,finish\n").finishes == [-500, 1799334559123]
}

test "a damaged row is refused, with its line number" {
  cases: List<(Str, Problem)> = [
    ("soon,50,0,0,", :bad_time),
    (",50,0,0,", :bad_time),
    ("1e300,50,0,0,", :bad_time),
    ("0.999,50,0,0,", :time_reversed),
    ("0.999,,,,finish", :time_reversed),
    ("1.0004,50,0,0,", :time_repeated),
    ("2,-1,0,0,", :bad_speed),
    ("2,inf,0,0,", :bad_speed),
    ("2,50,111,0,", :bad_throttle),
    ("2,50,0,hard,", :bad_brake),
    ("2,50,0,0,pit in", :bad_line),
    ("2,50,0,0,s", :bad_line),
  ]

  for (row, expected) in cases {
    expect refusal("1,50,0,0,\n{row}\n") == BadRow { line_number: 3, problem: expected }
  }
}

test "a file that's cut off, or isn't a session, is refused" {
  expect parse_rows("1,50,0,0,\n2,5") fails csv.ParseError { line: 3, .. }
  expect parse("time,speed,throttle,brake\n") fails BadRow { problem: :missing_column, .. }
  expect parse("") fails BadRow { problem: :missing_column, .. }
}
