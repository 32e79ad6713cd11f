import ./helpers { Drive, file_of, opened, plain_lap }
import ./laps
import ./recording { PitCrossing, SectorCrossing }
import ./screens { rows_after, table_of, titled }

fn parse_rows(rows: Str) -> Recording { parse("time,speed,throttle,brake,line\n{rows}") }

fn refusal(rows: Str) -> BadRow? {
  _ = parse_rows(rows) catch BadRow(bad) { return bad }
  none
}

test "columns are found by name, and others are ignored" {
  session = parse("\u{feff}Gear, Brake ,LINE,throttle,speed,time\r\n3,12.5,,0, 181.5 ,1.0006\r\n")
  reading = Reading { speed: 181.5, throttle: 0.0, brake: 12.5 }
  expect session.samples == [Sample { time: 1001, reading }]
}

test "two other columns may have the same name" {
  expect parse("time,speed,throttle,brake,line,Temp,Temp\n1,50,0,0,,80,90\n").samples.size == 1
}

table Other | heading: Str      | cell: Str {
  gear      | "gear"            | "3"
  loud_gear | " GEAR "          | "N"
  unnamed   | ""                | ""
  note      | "\"time, local\"" | "\"wet,\ncold\""
}

test "whatever other columns there are, and wherever, they change nothing" (
  others: List<(Other, u8)>,
) {
  var names: List<Text> = ["time", "speed", "throttle", "brake", "line"]
  var cells: List<Text> = ["1", "50", "20", "10", "finish"]
  for (other, place) in others {
    at = place % (names.size + 1)
    names.insert(at, other.heading)
    cells.insert(at, other.cell)
  }

  expect parse("{names.join(",")}\n{cells.join(",")}\n") == parse_rows("1,50,20,10,finish\n")
}

test "a line is crossed at a sample, or between two" {
  session = parse_rows("0,50,0,0,pit_out\n1.017,,,,Finish\n2,50,0,0,s2\n3,,,,pit_in\n")
  expect session.samples.size == 2 and session.blanks.is_empty()
  expect session.finishes == [1017]
  expect session.sector_crossings == [SectorCrossing { time: 2000, line: 2 }]
  expect session.pit_crossings
    == [PitCrossing { time: 0, is_entry: false }, PitCrossing { time: 3000, is_entry: true }]
}

test "a beacon that fires twice in a second is crossed once" {
  session = parse_rows("0,,,,finish\n0.999,,,,finish\n1,,,,finish\n2,,,,s1\n2.1,,,,s1\n2.2,,,,s2\n")
  expect session.finishes == [0, 1000]
  expect session.sector_crossings.map(crossing => crossing.time) == [2000, 2200]
}

test "a sample that lacks a value is missing" {
  session = parse_rows("0,,0,0,\n1,50,NaN,0,\n2,50,0,,finish\n3,,,,\n")
  expect session.samples.is_empty() and session.blanks == [0, 1000, 2000, 3000]
}

test "a NaN may have a sign, as C prints it" {
  expect parse_rows("0,-nan,0,0,\n1,50,+NaN,0,\n").blanks == [0, 1000]
}

test "a clock may count from 1970, or start below zero" {
  expect parse_rows("-0.5,,,,finish\n1799334559.123,,,,finish\n").finishes == [-500, 1799334559123]
}

test "samples that are 1 ms apart aren't one, when their times end in half a millisecond" {
  expect parse_rows("0.4995,50,0,0,\n0.5005,50,0,0,\n").samples.map(each => each.time) == [500, 501]
}

test "two samples in one millisecond are damage just if they're at most half of one apart" {
  for first in 500..1500 by 37 {
    for second in 500..1500 {
      rows = [first, second].map(micros => "1.{micros.zero_pad(6)},50,0,0,\n")
      expect refusal(rows.join(""))?.line_number == if second - first > 500 { none } else { 3 }
    }
  }
}

test "the first sample in a millisecond stands for the second, whose line still counts" {
  rows = "0.999,40,0,0,\n0.9995,50,0,0,\n1.0001,60,0,0,finish\n"
  session = parse_rows(rows)
  expect session.samples.map(each => (each.time, each.reading.speed)) == [(999, 40.0), (1000, 50.0)]
  expect session.fine_times == [999_000, 999_500, 1_000_100] and session.finishes == [1000]
  expect refusal("{rows}1.0004,70,0,0,\n") == BadRow { line_number: 5, problem: :time_repeated }
}

test "times are fine if any sample's is written with more than three decimals" {
  for time in ["2.0000", "2.000000001", "20005e-4", "2.00E-2", "2.000000e+00", "2.00005e1"] {
    expect parse_rows("0,50,0,0,\n{time},{each("50", "")},0,0,\n").fine_times is not none
  }

  for time in ["2", "2.", " 2.001 ", "2001e-3", "2.0005e1", "2.000500E+03"] {
    expect parse_rows("0,50,0,0,\n0.0005,,,,finish\n{time},50,0,0,\n").fine_times is none
  }
}

test "a time is read to the nearest millisecond, with a half rounded up" (second: u16) {
  start = each(-70_000, 0, 1_800_000_000) + Int(second)
  for tenths in start * 10_000..(start + 1) * 10_000 by 5 {
    cell = "{if tenths < 0 { "-" } else { "" }}{tenths.abs() / 10_000}.{(tenths.abs() % 10_000).zero_pad(4)}"
    expect parse_time(cell).map(to_millis) == (tenths + 5).floor_div(10)
  }
}

test "a damaged row is refused, with its line number" {
  cases: List<(Str, Problem)> = [
    ("soon,50,0,0,", :bad_time),
    (",50,0,0,", :bad_time),
    ("1e300,50,0,0,", :bad_time),
    ("0.999,50,0,0,", :time_reversed),
    ("0.999,,,,finish", :time_reversed),
    ("1.0004,50,0,0,", :time_repeated),
    ("2,-1,0,0,", :bad_speed),
    ("2,inf,0,0,", :bad_speed),
    ("2,50,111,0,", :bad_throttle),
    ("2,50,0,hard,", :bad_brake),
    ("2,50,0,0,pit in", :bad_line),
    ("2,50,0,0,s", :bad_line),
  ]

  for (row, expected) in cases {
    expect refusal("1,50,0,0,\n{row}\n") == BadRow { line_number: 3, problem: expected }
  }
}

test "a file that's cut off, or isn't a session, is refused" {
  expect parse_rows("1,50,0,0,\n2,5") fails csv.ParseError { line: 3, .. }
  expect parse("time,speed,throttle,brake\n") fails BadRow { problem: :missing_column, .. }
  expect parse("") fails BadRow { problem: :missing_column, .. }
}

fn line_at_fault(contents: [u8]) -> Int? {
  _ = parse(contents) catch e {
    return match e {
      BadRow(bad) => bad.line_number
      csv.ParseError(bad) => bad.line
    }
  }

  none
}

test "a header that follows blank lines is refused with its own line" {
  header = each("time,speed", "time,speed,throttle,brake,line,Time")
  expect line_at_fault("\n\r\n{header}\n") == 3
}

test "a character that the file's end cuts off is refused with its line" {
  text = "time,speed,throttle,brake,line,note\n1,50,0,0,,é"
  expect line_at_fault(text.bytes[..text.size - 1]) == 2
}

// What may come between one sound row and the next.
table Spacing | text: Str          | line_count: Int {
  lf          | "\n"               | 1
  cr_lf       | "\r\n"             | 1
  blank_line  | "\n\n"             | 2
  accent      | "Nürburgring\n"    | 1
  long_note   | "\"wet,\ncold\"\n" | 2
}

// One row with each kind of fault, to follow a sample at `second`.
fn damaged_rows(second: Int) -> List<List<u8>> {
  next = second + 1
  rows = [
    "soon,50,0,0,,",
    "{second - 1},50,0,0,,",
    "{second},50,0,0,,",
    "{next},1000.1,0,0,,",
    "{next},-0.1,0,0,,",
    "{next},50,110.1,0,,",
    "{next},50,-10.1,0,,",
    "{next},50,0,110.1,,",
    "{next},50,0,-10.1,,",
    "{next},,0,hard,,",
    "{next},50,0,0,pit,",
    "{next},50,0,0,",
    "{next},50,0,0,,,",
    "{next},5\"0,0,0,,",
    "{next},50\r,0,0,,",
  ].map(row => copy row.bytes)
  not_utf8: List<List<u8>> = [[0xff], [0x80], [0xc3], [0xc0, 0x80], [0xed, 0xa0, 0x80]]
  rows + not_utf8.map(bytes => concat(["{next},50,0,0,,", bytes]))
}

test "whatever is wrong with a row, and wherever that is, the file is refused with its line" (
  before: List<Spacing>,
  rows_after: u8,
) {
  var start = "time,speed,throttle,brake,line,note\n0,0,110,-10,,\n", end = "\n"
  for i, spacing in before { start.add("{i + 1},1000,-10,110,,{spacing.text}") }
  for i in 0..rows_after % 4 { end.add("{before.size + 2 + i},50,0,0,,\n") }
  expect parse(start + end).samples.size == 1 + before.size + rows_after % 4
  for row in damaged_rows(before.size) {
    expect line_at_fault(concat([start, row, end])) == 3 + before.sum(each => each.line_count)
  }
}

// A sample's speed and pedals. Its `kind` is f for over 40 km/h, 0 for exactly that, or else -.
table Logged         | cells: Str    | kind: Str {
  zero               | "0,100,0"     | "0"
  signed_zero        | "-0.0,0,80"   | "0"
  zero_without_pedal | "0,,0"        | "0"
  fast               | "180,100,0"   | "f"
  just_over          | "40.001,0,80" | "f"
  fast_without_pedal | "180,100,"    | "f"
  just_at            | "40,0,80"     | "-"
  creeping           | "0.001,0,0"   | "-"
  no_speed           | ",100,0"      | "-"
}

fn is_lost_at(samples: [Logged], index: Size) -> Bool {
  kinds = samples[..=index].map(sample => sample.kind).join("")
  kinds.ends_with("0") and kinds.replace("0", "").ends_with("f")
}

// There are two samples a second, and a lap has three. The finish line is between two of them.
fn expect_lost_as_blank(samples: [Logged], decimals: Size) {
  var logged = "", blanked = ""
  for i, sample in samples {
    line = if i % 3 == 0 { "{F64(i) / 2.0 - 0.25},,,,finish\n" } else { "" }
    time = (F64(i) / 2.0).to_fixed(decimals)
    logged.add("{line}{time},{sample.cells},\n")
    blanked.add("{line}{time},{if is_lost_at(samples, i) { ",0,0" } else { sample.cells }},\n")
  }

  session = parse_rows(logged)
  for number, lap in laps.split(session) {
    is_lost = [0, 1, 2].any(i => is_lost_at(samples, 3 * number + i))
    expect not (is_lost and lap.can_be_reference())
  }

  expect session == parse_rows(blanked)
}

test "just the zeros of a lost signal are blank, and their lap is never the reference" (
  samples: List<Logged>,
) {
  expect_lost_as_blank(samples, each(3, 6))
}

test "a lost signal is told from a stop, whatever three samples come before it" {
  expect_lost_as_blank([each(Logged.all), each(Logged.all), each(Logged.all), :zero], 3)
}

test "a lost speed with no pedals is a blank sample, even if it has a line" {
  expect parse_rows("0,50,0,0,\n1,0,,,finish\n").blanks == [1000]
}

test "a lap whose speed signal was lost isn't the reference, and makes no corner" {
  lost = Drive { ..plain_lap(), misread: List.filled_by(5, i => (25_000 + i * 100, 0.0)) }
  app = opened(file_of([lost, plain_lap(end: 40_100), plain_lap(end: 40_200)]))
  expect app.laps[0].flaw() == :missing_samples and titled(app) == "3 against 2"
  expect table_of(app) == ["Start +0.022", "Turn 1 +0.078 much the same"]
  expect app.comparison.timings.size == 2
}

test "a real stop isn't a lost signal" {
  stop: List<(Int, F64)> = [(13_000, 126.0), (15_000, 0.0), (18_000, 0.0), (26_000, 180.0)]
  lap = Drive {
    speeds: [(10_000, 180.0), (12_000, 108.0)] + stop + [(47_900, 180.0)],
    braking: [(10_000, 12_000), (13_000, 18_000)],
  }

  app = opened(file_of([plain_lap(), lap]))
  expect app.laps[1].flaw() is none and table_of(app)[1] == "Turn 1 +7.889 braked at 612 m"
}
