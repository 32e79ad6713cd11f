import ./helpers { ramp, record }
import ./laps
import ./recording { Line, Reading, Sample }
import ./trace { Trace }

expect [0, 7, -7, 1234, -60_000].map(loss) == ["0.000", "+0.007", "-0.007", "+1.234", "-60.000"]

expect [999, 59_999, 60_000, 3_723_004].map(lap_time)
  == ["0:00.999", "0:59.999", "1:00.000", "62:03.004"]

expect metres(499) == "0 m" and metres(1_234_500) == "1235 m"

test "a printed loss keeps every millisecond" (ms: i32) {
  expect loss(ms).replace(".", "").to_int() == Int(ms)
}

const usual = Marks {
  braking: :at(100_000),
  lowest_at: 200_000,
  lowest_speed: 80.0,
  full_throttle: :at(250_000),
}

test "differences are told from the lap's side" {
  timid = Marks { ..usual, braking: :at(86_000), lowest_speed: 76.2, full_throttle: :at(272_000) }
  expect differences(usual, timid)
    == ["braked 14 m earlier", "4 km/h slower", "throttle 22 m later"]
  expect differences(timid, usual)
    == ["braked 14 m later", "4 km/h faster", "throttle 22 m earlier"]
}

test "a difference that may be noise isn't told" {
  close = Marks { ..usual, braking: :at(95_001), lowest_speed: 81.9, full_throttle: :at(254_999) }
  expect differences(usual, close).is_empty()
}

test "a corner that only one lap took flat out" {
  flat = Marks { ..usual, braking: :absent, full_throttle: :already }
  expect differences(usual, flat) == ["no braking", "no lift"]
  expect differences(flat, usual) == ["extra braking", "lifted"]
  expect differences(flat, flat).is_empty()
}

table Pedals  | throttle: F64 | brake: F64 {
  off         | 0.0           | 0.0
  braking     | 0.0           | 80.0
  nearly_full | 94.9          | 4.9
  light_brake | 50.0          | 5.0
  barely_full | 95.0          | 0.0
  both_pedals | 100.0         | 80.0
}

// Both count samples, which are 100 ms apart.
type Place = Int where 0 <= it < 180
type Length = Int where 1 <= it <= 20

data Move { from: Place, length: Length, pedals: Pedals }
type Moves = List<Move> where it.size <= 12

// The reference's speeds, which make Start, two corners and Finish.
const circuit: List<(Int, F64)> = [
  (3000, 180.0),
  (4000, 120.0),
  (6000, 180.0),
  (9000, 180.0),
  (10_000, 100.0),
  (12_000, 180.0),
  (15_000, 180.0),
  (16_000, 150.0),
]

// A lap is flat out apart from its moves, and a later move overrides an earlier one.
fn reading_of(moves: [Move], time: Int, speed: F64) -> Reading {
  move = moves.last_where(each => each.from <= time / 100 < each.from + each.length)
  Reading { speed, throttle: move?.pedals.throttle else 100.0, brake: move?.pedals.brake else 0.0 }
}

// `from` and `to` are times in the lap, and `start` and `end` are track positions.
data ModelLift { from: Int, to: Int, start: Int, end: Int, verb: Str }

fn ModelLift.is_long(self) -> Bool { @to - @from >= 500 }

// Reads each time off the throttle in the lap that starts at `line`, from the logger's samples.
fn model_lifts(samples: [Sample], line: Int, trace: Trace) -> List<ModelLift> {
  own = samples
    .map(sample => Sample { ..sample, time: sample.time - line })
    .filter(sample => 0 <= sample.time < trace.duration())
  var found = List<ModelLift>()
  for index, sample in own {
    if sample.reading.throttle >= 95.0 { continue }
    if index > 0 and own[index - 1].reading.throttle < 95.0 { continue }
    from = sample.time
    to = own[index..].first_where(next => next.reading.throttle >= 95.0)?.time else trace.duration()
    brakes = own.any(each => from <= each.time < to and each.reading.brake >= 5.0)
    (start, end) = (trace.point_at_time(from).position, trace.point_at_time(to).position)
    found.push(ModelLift { from, to, start, end, verb: if brakes { "braked" } else { "lifted" } })
  }

  found
}

// The compared lap is slower all the way round, so that time and track position disagree.
test "a section tells just the extra lifts that the samples show, where they begin" (
  reference_moves: Moves,
  lap_moves: Moves,
  lost: Place?,
  sector: Place,
  are_lines_between_samples: Bool,
) {
  late = if are_lines_between_samples { 10 } else { 0 }
  (middle, end) = (16_000 + late, 34_000 + late)
  lines: List<(Int, Line)> = [
    (0, :finish),
    (100 + sector * 800 / 9, :sector(1)),
    (middle, :finish),
    (min(middle + 100 + sector * 100, end - 100), :sector(1)),
    (end, :finish),
  ]

  session = record(35_000, lines, time => {
    if time <= 16_000 {
      return reading_of(reference_moves, time, ramp(circuit, time))
    }

    if lost is some(place) and time == 16_200 + place * 100 { return none }
    reading_of(lap_moves, time - 16_000, ramp(circuit, (time - 16_000) * 8 / 9) * 8.0 / 9.0)
  })

  found = laps.split(session)
  if not found[0].can_be_reference() { panic("the test's reference is flawed") }
  both = Comparison.new(found[0], found[1])
  sections = both.layout.sections
  expect sections.map(section => section.name()) == ["Start", "Turn 1", "Turn 2", "Finish"]

  returns = both.marks.filter_map(corner => (try corner).reference.full_throttle.position())
  of_reference = model_lifts(session.samples, 0, both.reference.trace).filter(lift => {
    lift.is_long() or returns.any(position => lift.start < position <= lift.end)
  })

  told = model_lifts(session.samples, middle, both.aligned).filter(lift => {
    lift.is_long()
      and not of_reference.any(other => other.start < lift.end and lift.start < other.end)
      and not sections.any(
        each => each.part is :corner(turn) and lift.start <= turn.apex <= lift.end
      )
      and not both.lap.gaps.any(gap => gap.from <= lift.to and lift.from <= gap.to)
  })

  for index, section in sections {
    here = told.filter(lift => section.start <= lift.start < section.end)
    var expected = here.map(lift => "{lift.verb} at {metres(lift.start)}")
    if both.marks[index] is some(corner) {
      if corner.lap is some(lap) {
        expected = differences(corner.reference, lap) + expected
        if expected.is_empty() { expected = ["much the same"] }
      } else {
        expected = ["samples are missing here"]
      }
    }

    expect how(both, index) == expected.join(", ")
  }
}
