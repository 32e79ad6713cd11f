// Reads a session's CSV file. README.md describes the format.
import csv
import ./recording { Line, Micros, Millis, Reading, Recording, Sample, to_millis }

pub table Problem | message: LogLine {
  not_utf8        | "it isn't UTF-8 text"
  missing_column  | "the first row has to name the columns time, speed, throttle, brake and line"
  repeated_column | "the first row has to name each of time, speed, throttle, brake and line just once"
  bad_time        | "the time has to be a number of seconds"
  time_reversed   | "the time is earlier than the row before"
  time_repeated   | "there's already a sample for this millisecond"
  bad_speed       | "the speed has to be from 0 to 1000 km/h"
  bad_throttle    | "the throttle has to be a percentage"
  bad_brake       | "the brake has to be a percentage"
  bad_line        | "the line has to be finish, pit_in, pit_out, or a sector line such as s1"
}

pub data BadRow { line_number: Int, problem: Problem }

pub BadRow is Shown {
  fn text(self) -> LogLine { "line {@line_number}: {@problem.message}" }
}

const max_speed = 1000.0

// A car that was any faster hasn't stopped by the next sample.
const max_stopping_speed = 40.0

// A pedal's sensor reads a little past each end of its travel.
const min_pedal = -10.0
const max_pedal = 110.0

// A drifting clock can put two samples in one millisecond, but further apart than this.
const max_repeat_micros = 500

// Where each value is in a row.
type Columns { time: Size, speed: Size, throttle: Size, brake: Size, line: Size }

spec fn are_in_range(samples: [Sample]) -> Bool {
  every sample in samples {
    0.0 <= sample.reading.speed <= 1000.0
      and -10.0 <= sample.reading.throttle <= 110.0
      and -10.0 <= sample.reading.brake <= 110.0
  }
}

pub fn parse(contents: [u8]) -> Recording {
  claim if succeeds { is_utf8(contents) and are_in_range(result.samples) }

  // A `named_reader` would refuse two columns with one name, even if neither is used.
  var rows = csv.reader(decode(contents), ',')
  names: List<Text> = if rows.next() { rows.row.map(name => name.trim().lower_ascii()) } else { [] }
  columns = find_columns(names) catch problem { fail BadRow { line_number: rows.line, problem } }

  var session = Recording.new(), latest: Millis? = none, was_fast = false
  while rows.next() {
    if rows.row.size != names.size {
      fail csv.ParseError { line: rows.line, kind: :wrong_cell_count }
    }

    latest = add_row(edit session, rows.row, columns, latest, edit was_fast) catch problem {
      fail BadRow { line_number: rows.line, problem }
    }
  }

  session
}

fn decode(contents: [u8]) -> Str {
  contents.utf8() else {
    at = contents.find_invalid_utf8() else panic("it isn't UTF-8")
    fail BadRow { line_number: contents[..at].count(byte => byte == '\n') + 1, problem: :not_utf8 }
  }
}

fn find_columns(names: [Text]) -> Columns {
  Columns {
    time: find_column(names, "time"),
    speed: find_column(names, "speed"),
    throttle: find_column(names, "throttle"),
    brake: find_column(names, "brake"),
    line: find_column(names, "line"),
  }
}

fn find_column(names: [Text], wanted: Str) -> Size {
  if names.count(name => name == wanted) > 1 { fail Problem.repeated_column }
  names.find(wanted) else fail Problem.missing_column
}

// Returns the row's time. `latest` is the time of the row before. `was_fast` is whether the car was
// too fast to stop at the last sample, not counting those whose speed signal was lost.
fn add_row(
  edit session: Recording,
  row: [Text],
  columns: Columns,
  latest: Millis?,
  edit was_fast: Bool,
) -> Millis {
  claim if are_in_range(old session.samples) { are_in_range(session.samples) }

  written = row[columns.time].trim()
  fine_time = parse_time(written) else fail Problem.bad_time
  time = to_millis(fine_time)
  if latest is some(before) and time < before { fail Problem.time_reversed }

  line = row[columns.line].trim()
  if not line.is_empty() {
    session.add_fine_crossing(fine_time, parse_line(line) else fail Problem.bad_line)
  }

  values = (
    parse_value(row[columns.speed], 0.0, max_speed, :bad_speed),
    parse_value(row[columns.throttle], min_pedal, max_pedal, :bad_throttle),
    parse_value(row[columns.brake], min_pedal, max_pedal, :bad_brake),
  )

  // A row with just a line gives the exact time of a crossing between two samples.
  if values is (none, none, none) and not line.is_empty() { return time }

  is_signal_lost = was_fast and values.0 == 0.0
  if not is_signal_lost {
    was_fast = values.0 is some(speed) and speed > max_stopping_speed
  }

  if is_finer_than_millis(written) { session.keep_fine_times() }
  if values is (some(speed), some(throttle), some(brake)) and not is_signal_lost {
    if session.last_sample_time() is some(last) and to_millis(last) == time {
      if (fine_time - last).abs() <= max_repeat_micros { fail Problem.time_repeated }
      if fine_time < last { fail Problem.time_reversed }
    }

    session.add_fine_sample(fine_time, Reading { speed, throttle, brake })
  } else {
    session.add_blank(time)
  }

  time
}

fn parse_time(cell: Str) -> Micros? {
  seconds = try cell.to_float()
  Micros.of(try (seconds * 1_000_000.0).round().to_int())
}

// Whether a number is written with more than three decimals, as 0.0010 and 15e-4 both are.
fn is_finer_than_millis(number: Str) -> Bool {
  (digits, exponent) = number.cut(if number.has('E') { 'E' } else { 'e' })
  (digits.cut('.').1?.size else 0) - 3 > (exponent?.to_int() else 0)
}

// Other names are refused, or a misspelled pit line would pass as a sector line.
fn parse_line(cell: Str) -> Line? {
  name = cell.lower_ascii()
  match name {
    "finish" => :finish
    "pit_in" => :pit_in
    "pit_out" => :pit_out
    else => :sector(try (try name.strip_prefix("s")).parse_digits(10))
  }
}

// Returns none if the logger had no value.
fn parse_value(cell: Str, low: F64, high: F64, problem: Problem) -> F64? {
  text = cell.trim()
  if text.is_empty() or ["nan", "-nan", "+nan"].any(nan => text.equals_no_case_ascii(nan)) {
    return none
  }

  value = text.to_float() else fail problem
  if not (low <= value <= high) { fail problem }
  value
}
