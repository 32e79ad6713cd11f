// A slow model of which lifts are told, written from the rules and checked against the program's
// words on drawn laps.
import ./comparison { Comparison }
import ./helpers { compare, ramp, record }
import ./laps
import ./lift_kinds { ClassifiedLift }
import ./lifts { Lift }
import ./marks
import ./recording { Line, Reading, Sample }
import ./sections { Section }
import ./trace { Trace }
import ./wheel_locks
import ./wording { corner_differences, how, metres }

table Pedals  | throttle: F64 | brake: F64 {
  off         | 0.0           | 0.0
  braking     | 0.0           | 80.0
  nearly_full | 94.9          | 4.9
  light_brake | 50.0          | 5.0
  barely_full | 95.0          | 0.0
  both_pedals | 100.0         | 80.0
}

// Both count samples, which are 100 ms apart.
type Place = Int where 0 <= it < 180
type Length = Int where 1 <= it <= 20

// In tenths of a km/h. It's too little to make a corner.
type Dip = Int where 0 <= it < 80

data Move { from: Place, length: Length, pedals: Pedals, dip: Dip }
type Moves = List<Move> where it.size <= 12

// The reference's speeds, which make Start, two corners and Finish.
const circuit: List<(Int, F64)> = [
  (3000, 180.0),
  (4000, 120.0),
  (6000, 180.0),
  (9000, 180.0),
  (10_000, 100.0),
  (12_000, 180.0),
  (15_000, 180.0),
  (16_000, 150.0),
]

// A lap is flat out apart from its moves, and a later move overrides an earlier one. The speed is
// logged in tenths, and falls by `depth` times the move's dip.
fn reading_of(moves: [Move], time: Int, speed: F64, depth: Int) -> Reading {
  tenths = (speed * 10.0).round()
  move = moves.last_where(each => each.from <= time / 100 < each.from + each.length)
    else return Reading { speed: tenths / 10.0, throttle: 100.0, brake: 0.0 }
  fallen = depth * move.dip * (time / 100 - move.from + 1) / move.length
  Reading {
    speed: (tenths - F64(fallen)) / 10.0,
    throttle: move.pedals.throttle,
    brake: move.pedals.brake,
  }
}

// `from` and `to` are times in the lap, and `start` and `end` are track positions. `shed` is in
// tenths of a km/h.
data ModelLift { from: Int, to: Int, start: Int, end: Int, verb: Str, shed: Int }

fn tenths_of(sample: Sample) -> Int {
  (sample.reading.speed * 10.0).round().to_int() else panic("it's a speed")
}

fn ModelLift.overlaps(self, other: ModelLift) -> Bool { other.start < @end and @start < other.end }

fn ModelLift.is_long(self) -> Bool { @to - @from >= 500 }

// lifts.tests checks which samples are in a lock. One at either end of the lift gives way to
// the nearest beyond it.
fn model_shed(samples: [Sample], line: Int, from: Size, to: Size, trace: Trace) -> Int {
  left_out = wheel_locks.around(trace, from, to)
  kept = samples.filter(each => not left_out.has(each.time - line))
  last = samples.last_where(each => each.time <= line + to) else panic("it has a sample")
  before = kept.last_where(each => each.time <= line + from) else panic("no lock is that early")
  after = kept.first_where(each => each.time >= last.time) else panic("no lock is that late")
  during = kept.filter(each => before.time <= each.time <= after.time).map(tenths_of)
  during[0] - (during.min() else panic("it has a sample"))
}

// Reads each time off the throttle in the lap that starts at `line`, from the logger's samples.
fn model_lifts(samples: [Sample], line: Int, trace: Trace) -> List<ModelLift> {
  own = samples
    .map(sample => Sample { ..sample, time: sample.time - line })
    .filter(sample => 0 <= sample.time < trace.duration())
  var found = List<ModelLift>()
  for index, sample in own {
    if sample.reading.throttle >= 95.0 { continue }
    if index > 0 and own[index - 1].reading.throttle < 95.0 { continue }
    from = sample.time
    to = own[index..].first_where(next => next.reading.throttle >= 95.0)?.time else trace.duration()
    brakes = own.any(each => from <= each.time < to and each.reading.brake >= 5.0)
    (start, end) = (trace.point_at_time(from).position, trace.point_at_time(to).position)
    shed = model_shed(samples, line, from, to, trace)
    found.push(ModelLift {
      from,
      to,
      start,
      end,
      verb: if brakes { "braked" } else { "lifted" },
      shed,
    })
  }

  found
}

// The reference's lifts, given where it gets back to full throttle.
fn model_counted(all: [ModelLift], returns: [Size]) -> List<ModelLift> {
  all.filter(lift => lift.is_long() or returns.any(position => lift.start < position <= lift.end))
}

fn model_light(counted: [ModelLift], apexes: [Size]) -> List<ModelLift> {
  counted.filter(lift => {
    lift.is_long()
      and lift.shed < 200
      and counted.all(
        other => other == lift or other.to + 500 <= lift.from or lift.to + 500 <= other.from
      )
      and not apexes.any(apex => counted.filter(other => other.start <= apex).last() == lift)
  })
}

// Where the reference gets back to full throttle, if these lifts take no marks.
fn returns_without(both: Comparison, light: [ModelLift]) -> List<Size> {
  trace = both.reference.trace
  classified = light.map(each => ClassifiedLift {
    lift: Lift { from: each.from, to: each.to, is_braked: false, shed: 0 },
    start: each.start,
    end: each.end,
    kind: :light,
  })

  both.layout.sections.filter_map(section => {
    site = try marks.Site.of(trace, section, [])
    (try marks.find(trace, site, classified)).full_throttle.position()
  })
}

// Whether it ends inside this corner's section, and the lap then stays at full throttle to the
// apex.
fn model_is_own(lift: ModelLift, section: Section, all: [ModelLift]) -> Bool {
  :corner(corner) = section.part else return false
  section.start < lift.end < section.end
    and all.filter(other => other.start <= corner.apex).last() == lift
}

// Returns where each lift that's told begins, and its words. The compared lap starts at `line`.
fn model_told(both: Comparison, samples: [Sample], line: Int) -> List<(Int, Text)> {
  (all, apexes) = (model_lifts(samples, 0, both.reference.trace), both.layout.apexes())
  guess = model_light(model_counted(all, []), apexes)
  light = model_light(model_counted(all, returns_without(both, guess)), apexes)
  returns = both.marks.filter_map(corner => (try corner).reference.full_throttle.position())
  counted = model_counted(all, returns)
  actual = model_lifts(samples, line, both.aligned)
  actual.filter_map(lift => {
    met = counted.filter(other => lift.overlaps(other))
    if not lift.is_long() or apexes.any(apex => lift.start <= apex <= lift.end) { return none }
    if both.lap.gaps.any(gap => gap.from <= lift.to and lift.from <= gap.to) { return none }
    if met.is_empty() and both.layout.sections.any(section => model_is_own(lift, section, actual)) {
      return none
    }

    if met.is_empty() { return (lift.start, "{lift.verb} at {metres(lift.start)}") }
    more = lift.shed - met.sum(other => other.shed)
    if more < 20 or not met.all(other => light.has(other)) { return none }
    (lift.start, "slowed {(more + 5) / 10} km/h more at {metres(lift.start)}")
  })
}

// The compared lap is slower all the way round, so that time and track position disagree.
fn expect_told_as_modeled(
  reference_moves: [Move],
  lap_moves: [Move],
  lost: Place?,
  sector: Place,
  are_lines_between_samples: Bool,
) {
  late = if are_lines_between_samples { 10 } else { 0 }
  (middle, end) = (16_000 + late, 34_000 + late)
  lines: List<(Int, Line)> = [
    (0, :finish),
    (100 + sector * 800 / 9, :sector(1)),
    (middle, :finish),
    (min(middle + 100 + sector * 100, end - 100), :sector(1)),
    (end, :finish),
  ]

  session = record(35_000, lines, time => {
    if time <= 16_000 {
      // It's at top speed on the line and before Turn 1, so that Start and Finish are always there.
      depth = if time == 0 or 2500 <= time <= 3000 { 0 } else { 1 }
      return reading_of(reference_moves, time, ramp(circuit, time), depth)
    }

    if lost is some(place) and time == 16_200 + place * 100 { return none }
    reading_of(
      lap_moves,
      time - 16_000,
      ramp(circuit, (time - 16_000) * 8 / 9) * 8.0 / 9.0,
      depth: 3,
    )
  })

  found = laps.split(session)
  both = compare(found[0], found[1])
  sections = both.layout.sections
  expect sections.map(section => section.name()) == ["Start", "Turn 1", "Turn 2", "Finish"]

  told = model_told(both, session.samples, middle)
  for index, section in sections {
    var expected = told.filter(each => section.start <= each.0 < section.end).map(each => each.1)
    if both.marks[index] is some(corner) {
      if corner.lap is some(lap) {
        expected = corner_differences(corner.reference, lap) + expected
        if expected.is_empty() { expected = ["much the same"] }
      } else {
        expected = ["samples are missing here"]
      }
    }

    expect how(both, index) == expected.join(", ")
  }
}

test "a section tells just the extra and shared lifts that the samples show, where they begin" (
  reference_moves: Moves,
  lap_moves: Moves,
  lost: Place?,
  sector: Place,
  are_lines_between_samples: Bool,
) {
  expect_told_as_modeled(reference_moves, lap_moves, lost, sector, are_lines_between_samples)
}

// Drawn moves seldom make several light lifts in a row.
test "a lift is told as the samples show, wherever it falls among the reference's" {
  bends =
    [5, 15, 55, 65, 75, 115, 130, 140].map(from => Move { from, length: 5, pedals: :off, dip: 31 })
  corners =
    [(30, 10), (90, 3)].map(((from, length)) => Move { from, length, pedals: :braking, dip: 0 })
  (length, dip) = each((5, 21), (20, 20), (20, 79))
  for from in 0..180 {
    lift = Move { from, length, pedals: :off, dip }
    expect_told_as_modeled(
      bends + corners,
      [lift],
      lost: none,
      sector: 100,
      are_lines_between_samples: from % 2 == 0,
    )
  }
}
