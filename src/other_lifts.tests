// A light, shared or extra lift takes none of a corner's marks.
import ./comparison { Comparison }
import ./helpers {
  Drive, app_of, bend_lap, braked_bend, compare, early_bend_lap, early_dab_lap, lap_of, light_bend,
}
import ./laps { Lap }
import ./recording { Reading }
import ./screens { braking_points, down, marks_of, plain_marks, screen_of, table_of, zoom_of }
import ./sections { Section }

test "braking after a corner doesn't take its marks" {
  expect table_of(app_of(braked_bend))[1] == "Turn 1 +1.500 braked at 1240 m"
  expect marks_of(screen_of(app_of(braked_bend), "\r")) == [plain_marks, plain_marks]
}

test "braking before a corner doesn't take its braking point" {
  approach: List<(Int, F64)> = [(0, 180.0), (1000, 180.0), (3000, 144.0), (12_000, 144.0)]
  lap = Drive {
    speeds: approach + [(14_000, 108.0), (18_000, 180.0), (42_200, 180.0)],
    braking: [(1000, 3000), (12_000, 14_000)],
  }

  expect table_of(app_of(lap))
    == ["Start +1.625 braked at 50 m", "Turn 1 +0.575 throttle 10 m earlier"]
  expect marks_of(screen_of(app_of(lap), "{down}\r"))
    == [plain_marks, "500 m 108.0 km/h at 570 m 570 m"]
}

test "a bend that both laps lift for doesn't take the marks of the corner before it" {
  frame = zoom_of(app_of(braked_bend, light_bend))
  expect marks_of(frame) == [plain_marks, plain_marks]
}

test "a bend that both laps lift for doesn't take the braking point of the corner after it" {
  expect table_of(app_of(early_dab_lap, early_bend_lap))[1] == "Turn 1 +0.043 much the same"
  expect braking_points(zoom_of(app_of(early_dab_lap, early_bend_lap))) == ["500 m", "500 m"]
}

test "a light lift doesn't take the reference's own braking point" {
  approach: List<(Int, F64)> = [(2300, 180.0), (3300, 172.8), (10_300, 172.8)]
  reference = Drive {
    speeds: approach + [(12_300, 108.0), (16_100, 180.0), (40_300, 180.0)],
    braking: [(2300, 3300), (10_300, 12_300)],
  }

  lap = bend_lap(144.0, until: 28_000, regained: 32_000, end: 40_600, is_braked: true)
  expect table_of(app_of(lap, reference))[1] == "Turn 1 +0.300 braked at 1240 m"
  expect braking_points(zoom_of(app_of(lap, reference))) == ["500 m", "500 m"]
}

test "a dab that's too short to be a lift takes no marks where the reference's is light" {
  approach: List<(Int, F64)> = [(2300, 180.0), (2700, 172.8), (10_300, 172.8)]
  reference = Drive {
    speeds: approach + [(12_300, 108.0), (16_100, 180.0), (40_300, 180.0)],
    braking: [(2300, 2800), (10_300, 12_300)],
  }

  lap = Drive { ..reference, braking: [(2300, 2700), (10_300, 12_300)] }
  expect table_of(app_of(lap, reference)) == ["Start 0.000", "Turn 1 0.000 much the same"]
}

test "a light lift that goes on slowing the car doesn't make a tap the braking point" {
  approach: List<(Int, F64)> = [(2000, 180.0), (4000, 172.8), (10_300, 172.8)]
  lap = Drive {
    speeds: approach + [(12_300, 108.0), (16_100, 180.0), (40_300, 180.0)],
    off: [(2000, 3000)],
    braking: [(9000, 9200), (10_300, 12_300)],
  }

  expect braking_points(zoom_of(app_of(lap, lap))) == ["500 m", "500 m"]
}

// Turn 1 is a plain corner, after a tap of the brake that doesn't slow the car. The braking for
// Turn 2 starts at a kink, long before the rest of it. In Turn 3 the car goes on slowing at full
// throttle, and Turn 4 is flat out.
const circuit = Drive {
  speeds: [
    (4000, 180.0),
    (6000, 108.0),
    (10_000, 180.0),
    (13_000, 180.0),
    (13_300, 174.0),
    (16_000, 174.0),
    (17_500, 110.0),
    (21_000, 180.0),
    (23_000, 180.0),
    (26_500, 120.0),
    (29_000, 180.0),
    (31_000, 180.0),
    (33_000, 160.0),
    (35_000, 180.0),
    (37_000, 180.0),
    (38_000, 150.0),
  ],
  off: [(17_500, 18_500)],
  braking: [
    (2000, 2200),
    (4000, 6000),
    (13_000, 13_300),
    (16_000, 17_500),
    (23_000, 24_000),
    (37_000, 38_000),
  ],
}

// A reading for each 100 ms. In that time the car covers a whole number of times 8 mm, so a stretch
// that's driven at a half or a quarter of the speed is just as long.
fn circuit_readings() -> List<Reading> {
  List.filled_by(circuit.end() / 100 + 1, i => {
    reading = circuit.reading(i * 100) else panic("it has every sample")
    Reading { ..reading, speed: (reading.speed / 0.288).round() * 0.288 }
  })
}

table Slowing | times: Size {
  not_at_all  | 1
  to_half     | 2
  to_quarter  | 4
}

// With `overlapping`, the brake goes down before the throttle comes up, and is released after.
type Brake = unused | used | overlapping

// These count the reference's samples. The car stays slow for `recovery` of them after the lift.
type Place = Int where 2 <= it <= 350
type Length = Int where 0 <= it <= 20
data Mistake { from: Place, length: Length, recovery: Length, slowing: Slowing, brake: Brake }

// Drives the circuit with each mistake that fits where the reference is flat out, and is clear of
// its slowest points. Every other sample is the reference's, at the same track position.
fn drive_with(mistakes: [Mistake], reference: Lap) -> Lap {
  readings = circuit_readings()
  itself = compare(reference, reference)
  lowest = itself.marks.filter_map(corner => corner?.reference.lowest_at)
  slowest = (itself.layout.apexes() + lowest).map(position => reference.trace.index_at(position))
  var is_free = readings.map(reading => reading.throttle == 100.0)
  var driven = readings.map(reading => List.filled(1, reading))
  for mistake in mistakes {
    (from, times) = (mistake.from, mistake.slowing.times)
    to = from + max(mistake.length, 5.ceil_div(times))
    margin = if mistake.brake is :overlapping { 2 } else { 1 }
    if is_free[from - margin..to + margin].has(false) { continue }
    if slowest.any(at => from <= at and at - 5 < to) { continue }
    for i in from..to + mistake.recovery {
      if not is_free[i] or slowest.has(i + 5) { break }
      is_free[i] = false
      driven[i] = List.filled(times, Reading {
        speed: readings[i].speed / F64(times),
        throttle: if i < to { 0.0 } else { 100.0 },
        brake: if i < to and mistake.brake is not :unused { 80.0 } else { 0.0 },
      })
    }

    if mistake.brake is :overlapping {
      (driven[from - 1][0].brake, driven[to][0].brake) = (80.0, 80.0)
      (is_free[from - 1], is_free[to]) = (false, false)
    }
  }

  lap_of(driven.flat_map(samples => samples))
}

// A mistake that's the lap's last lift before the apex, and ends in the section, is how the lap
// took that corner. A mistake never overlaps a lift of the reference.
fn is_taken_by_mistake(both: Comparison, section: Section) -> Bool {
  :corner(corner) = section.part else return false
  lift = both.lap.lifts.last_where(each => both.aligned.position_at(each.from) <= corner.apex)
    else return false
  (start, end) = (both.aligned.position_at(lift.from), both.aligned.position_at(lift.to))
  section.start < end < corner.apex
    and both.reference.trace.reading_at((start + end) / 2).is_full_throttle()
}

fn expect_same_marks(mistakes: [Mistake]) {
  reference = lap_of(circuit_readings())
  lap = drive_with(mistakes, reference)
  both = compare(reference, lap)
  expect lap.trace.length() == reference.trace.length()
  expect both.marks.count(corner => corner is not none) == 4
  for index, section in both.layout.sections {
    if both.marks[index] is some(corner) and not is_taken_by_mistake(both, section) {
      expect corner.lap == corner.reference
    }
  }
}

test "a corner that both laps took alike has the same marks, whatever the extra lifts" (
  mistakes: List<Mistake>,
) {
  expect_same_marks(mistakes)
}

test "a corner keeps its marks wherever one extra lift begins" {
  (slowing, brake) = each((Slowing.to_half, Brake.overlapping), (:to_quarter, :unused))
  for from in 2..=350 {
    expect_same_marks([Mistake { from, length: 0, recovery: 10, slowing, brake }])
  }
}

// In what follows, a speed is in steps of 0.288 km/h, each of which covers 8 mm in a sample.
const top_steps = 625
const straight_samples = 160

// The pedals for each sample of a corner: b is braking, o is off the throttle, and - is flat out.
table Style | pedals: Str {
  braked    | "bbbbbbbbbbbbbbbbbbbb"
  coasted   | "oooooooooooooooooooo"
  dabbed    | "bbb-----------------"
  two_goes  | "bbbbbbbbb-----bbbbbb"
}

// These count samples. A bend's lift comes `wait` after whatever is before it.
type Wait = Int where 5 <= it <= 25
type LiftLength = Int where 5 <= it <= 15

// This is under 20 km/h.
type Shed = Int where 0 <= it <= 69

data Bend { wait: Wait, length: LiftLength, shed: Shed, is_braked: Bool, is_regained: Bool }
type Bends = List<Bend> where it.size <= 3

// A straight with each lap's own lifts, and then a corner that both take alike. With `has_tap`,
// both tap the brake just before it. If the lap has no bends of its own, it takes the reference's
// at the same speeds, but only lifts for the last 0.4 s of each.
data Leg { reference: Bends, lap: Bends?, has_tap: Bool, style: Style }

fn at_steps(steps: Int, pedals: u8 = '-') -> Reading {
  Reading {
    speed: F64(steps) * 0.288,
    throttle: if pedals is 'b' | 'o' { 0.0 } else { 100.0 },
    brake: if pedals is 'b' | 't' { 80.0 } else { 0.0 },
  }
}

// A lift whose speed is regained sheds `depth` percent of its `shed`.
fn drive_straight(
  bends: [Bend],
  depth: Int,
  has_tap: Bool,
  is_brief: Bool = false,
) -> List<Reading> {
  var samples = List<(Int, u8)>(), speed = top_steps
  for bend in bends {
    shed = if bend.is_regained { bend.shed * depth / 100 } else { bend.shed }
    samples.grow_by(bend.wait, (speed, '-'))
    for i in 0..bend.length {
      pedals: u8 = if is_brief and i < bend.length - 4 {
        '-'
      } else if bend.is_braked {
        'b'
      } else {
        'o'
      }

      samples.push((speed - shed * i / bend.length, pedals))
    }

    if bend.is_regained {
      for i in 0..5 { samples.push((speed - shed + shed * i / 5, '-')) }
    } else {
      speed -= shed
    }
  }

  // One sample of a locked wheel makes every straight exactly as long.
  left = straight_samples * top_steps - samples.sum(sample => sample.0)
  samples.grow_by(left / speed, (speed, '-'))
  samples.insert(2, (left % speed, '-'))
  if has_tap { samples[samples.size - 5].1 = 't' }
  samples.map(((steps, pedals)) => at_steps(steps, pedals))
}

fn drive_corner(style: Style) -> List<Reading> {
  way_in = List.filled_by(20, i => at_steps(400 - i * 10, style.pedals[i]))
  way_in + List.filled_by(18, i => at_steps(200 + i * 25))
}

fn expect_same_marks_after_bends(legs: [Leg]) {
  // If the reference regained 8 km/h, the bend would be a corner.
  reference = lap_of(legs.flat_map(leg => {
    drive_straight(leg.reference, depth: 39, leg.has_tap) + drive_corner(leg.style)
  }))

  lap = lap_of(legs.flat_map(leg => {
    straight = match leg.lap {
      some(bends) => drive_straight(bends, depth: 400, leg.has_tap)
      none => drive_straight(leg.reference, depth: 39, leg.has_tap, is_brief: true)
    }

    straight + drive_corner(leg.style)
  }))

  found = compare(reference, lap).marks.filter_map(corner => corner)
  expect lap.trace.length() == reference.trace.length() and found.size == legs.size
  for corner in found { expect corner.lap == corner.reference }

  // Both laps could agree on the wrong place, so they have to agree with a lap that has no bends.
  plain = lap_of(legs.flat_map(leg => drive_straight([], 0, leg.has_tap) + drive_corner(leg.style)))
  expect compare(plain, plain).marks.filter_map(corner => corner) == found
}

test "a corner that both laps took alike has the same marks, whichever lap lifts for a bend" (
  first: Leg,
  second: Leg,
  third: Leg,
) {
  expect_same_marks_after_bends([first, second, third])
}

test "each kind of corner keeps its marks, with each kind of bend in either lap" {
  (style, has_tap) = (each(Style.all), each(false, true))
  var choices: List<Bends> = [[]]
  for (is_braked, is_regained) in [(false, false), (false, true), (true, false), (true, true)] {
    choices.push([Bend { wait: 10, length: 10, shed: 69, is_braked, is_regained }])
  }

  for reference in choices {
    for i in 0..=choices.size {
      leg = Leg { reference, lap: choices.get(i), has_tap, style }
      expect_same_marks_after_bends([leg, leg])
    }
  }
}
