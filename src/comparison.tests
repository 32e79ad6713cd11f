import ./helpers { Drive, coasting, compare, dab_lap, demo_laps, one_lap, record, two_laps }
import ./laps
import ./recording { Line, Reading }

test "the time is lost in the corners where the demo's driver made mistakes" {
  found = demo_laps()
  both = compare(found[2], found[3])
  losses = Map.of_pairs(List.filled_by(both.timings.size, i => {
    (both.layout.sections[i].name(), both.timings[i].loss())
  }))

  expect both.layout.sections[both.worst_section()].name() == "Turn 4"
  for name in ["Turn 1", "Turn 2", "Turn 6"] { expect losses.get(name) is some(ms) and ms > 100 }
  expect losses.get("Turn 3") is some(gain) and gain < -50
  expect losses.get("Turn 5") is some(same) and same.abs() < 50
}

test "a lap loses nothing to itself" {
  lap = demo_laps()[2]
  expect compare(lap, lap).timings.all(timing => timing.loss() == 0)
}

type LapTime = Int where 1000 <= it <= 30_000

test "no section takes negative time, and each lap's sections add up to its time" (
  first: LapTime,
  second: LapTime,
  speeds: List<u8>,
) {
  finishes = [0, first, first + second].map(time => (time, Line.finish))
  session = record(first + second, finishes, time => {
    coasting(if speeds.is_empty() { 0.0 } else { F64(speeds[time / 700 % speeds.size]) })
  })

  found = laps.split(session)
  best = laps.fastest_sound_lap(found) else panic("one lap always has the usual length")
  both = compare(found[best], found[1 - best])
  expect both.timings.all(timing => timing.reference >= 0 and timing.lap >= 0)
  expect both.timings.sum(timing => timing.reference) == [first, second][best]
  expect both.timings.sum(timing => timing.lap) == [first, second][1 - best]
}

test "a corner in which samples are missing has no marks for that lap" {
  found = demo_laps()
  both = compare(found[2], found[4])
  unmarked = List
    .filled_by(both.marks.size, i => i)
    .filter(i => both.marks[i] is some(corner) and corner.lap is none)
  expect unmarked.map(i => both.layout.sections[i].name()) == ["Turn 3"]
}

test "the marks show the mistakes that the demo's driver made in Turn 4" {
  found = demo_laps()
  some(CornerMarks { reference, lap: some(lap) }) = compare(found[2], found[3]).marks[4] else {
    panic("both laps have marks")
  }

  // The driver braked at 15.5 m/s² in place of 17, was 3.6 km/h slower, and waited 18 m longer.
  (:at(reference_braking), :at(braking)) =
    (reference.braking, lap.braking) else panic("both braked")
  expect 8000 <= reference_braking - braking <= 18_000
  expect 2.5 <= reference.lowest_speed - lap.lowest_speed <= 4.7
  expect (reference.full_throttle, lap.full_throttle) is (:at(early), :at(late))
    and 14_000 <= late - early <= 22_000
}

// Turn 1 is a plain corner, after a tap of the brake that doesn't slow the car. The braking for
// Turn 2 starts at a kink, long before the rest of it. In Turn 3 the car goes on slowing at full
// throttle, and Turn 4 is flat out.
const circuit = Drive {
  speeds: [
    (4000, 180.0),
    (6000, 108.0),
    (10_000, 180.0),
    (13_000, 180.0),
    (13_300, 174.0),
    (16_000, 174.0),
    (17_500, 110.0),
    (21_000, 180.0),
    (23_000, 180.0),
    (26_500, 120.0),
    (29_000, 180.0),
    (31_000, 180.0),
    (33_000, 160.0),
    (35_000, 180.0),
    (37_000, 180.0),
    (38_000, 150.0),
  ],
  off: [(17_500, 18_500)],
  braking: [
    (2000, 2200),
    (4000, 6000),
    (13_000, 13_300),
    (16_000, 17_500),
    (23_000, 24_000),
    (37_000, 38_000),
  ],
}

// A reading for each 100 ms. In that time the car covers a whole number of times 8 mm, so a stretch
// that's driven at a half or a quarter of the speed is just as long.
fn circuit_readings() -> List<Reading> {
  List.filled_by(circuit.end() / 100 + 1, i => {
    reading = circuit.reading(i * 100) else panic("it has every sample")
    Reading { ..reading, speed: (reading.speed / 0.288).round() * 0.288 }
  })
}

fn lap_of(readings: [Reading]) -> Lap {
  one_lap((readings.size - 1) * 100, time => readings[time / 100])
}

table Slowing | times: Size {
  not_at_all  | 1
  to_half     | 2
  to_quarter  | 4
}

// With `overlapping`, the brake goes down before the throttle comes up, and is released after.
type Brake = unused | used | overlapping

// These count the reference's samples. The car stays slow for `recovery` of them after the lift.
type Place = Int where 2 <= it <= 350
type Length = Int where 0 <= it <= 20
data Mistake { from: Place, length: Length, recovery: Length, slowing: Slowing, brake: Brake }

// Drives the circuit with each mistake that fits where the reference is flat out, and is clear of
// its slowest points. Every other sample is the reference's, at the same track position.
fn drive_with(mistakes: [Mistake], reference: Lap) -> Lap {
  readings = circuit_readings()
  itself = compare(reference, reference)
  lowest = itself.marks.filter_map(corner => corner?.reference.lowest_at)
  slowest = (itself.layout.apexes() + lowest).map(position => reference.trace.index_at(position))
  var is_free = readings.map(reading => reading.throttle == 100.0)
  var driven = readings.map(reading => List.filled(1, reading))
  for mistake in mistakes {
    (from, times) = (mistake.from, mistake.slowing.times)
    to = from + max(mistake.length, 5.ceil_div(times))
    margin = if mistake.brake is :overlapping { 2 } else { 1 }
    if is_free[from - margin..to + margin].has(false) { continue }
    if slowest.any(at => from <= at and at - 5 < to) { continue }
    for i in from..to + mistake.recovery {
      if not is_free[i] or slowest.has(i + 5) { break }
      is_free[i] = false
      driven[i] = List.filled(times, Reading {
        speed: readings[i].speed / F64(times),
        throttle: if i < to { 0.0 } else { 100.0 },
        brake: if i < to and mistake.brake is not :unused { 80.0 } else { 0.0 },
      })
    }

    if mistake.brake is :overlapping {
      (driven[from - 1][0].brake, driven[to][0].brake) = (80.0, 80.0)
      (is_free[from - 1], is_free[to]) = (false, false)
    }
  }

  lap_of(driven.flat_map(samples => samples))
}

// A mistake that's the lap's last lift before the apex, and ends in the section, is how the lap
// took that corner. A mistake never overlaps a lift of the reference.
fn is_taken_by_mistake(both: Comparison, section: Section) -> Bool {
  :corner(corner) = section.part else return false
  lift = both.lap.lifts.last_where(each => both.aligned.position_at(each.from) <= corner.apex)
    else return false
  (start, end) = (both.aligned.position_at(lift.from), both.aligned.position_at(lift.to))
  section.start < end < corner.apex
    and both.reference.trace.reading_at((start + end) / 2).is_full_throttle()
}

fn expect_same_marks(mistakes: [Mistake]) {
  reference = lap_of(circuit_readings())
  lap = drive_with(mistakes, reference)
  both = compare(reference, lap)
  expect lap.trace.length() == reference.trace.length()
  expect both.marks.count(corner => corner is not none) == 4
  for index, section in both.layout.sections {
    if both.marks[index] is some(corner) and not is_taken_by_mistake(both, section) {
      expect corner.lap == corner.reference
    }
  }
}

test "a corner that both laps took alike has the same marks, whatever the extra lifts" (
  mistakes: List<Mistake>,
) {
  expect_same_marks(mistakes)
}

test "a corner keeps its marks wherever one extra lift begins" {
  (slowing, brake) = each((Slowing.to_half, Brake.overlapping), (:to_quarter, :unused))
  for from in 2..=350 {
    expect_same_marks([Mistake { from, length: 0, recovery: 10, slowing, brake }])
  }
}

fn braking_during(from: Int, to: Int) -> Drive {
  Drive { ..dab_lap(end: 20_000), braking: [(from, to)] }
}

test "braking that overlaps the reference's for a corner is marked, however short that is" {
  dab_end = 10_000 + each(1..=6) * 100
  for from in 9000..dab_end by 100 {
    for to in max(from, 10_000) + 100..=11_500 by 100 {
      all = two_laps(braking_during(10_000, dab_end), braking_during(from, to))
      both = compare(all[0], all[1])
      found = both.marks[1]?.lap else panic("the lap has marks")
      expect found.braking == :at(both.aligned.position_at(from))
      expect found.full_throttle == :at(both.aligned.position_at(to))
    }
  }
}

// What the lap does between its lift and the apex.
type Afterward = slows | speeds_up | regains_and_slows | changes_gear

// These count samples. The lift ends `lead` before the reference's begins.
type Lead = Int where 2 <= it <= 25
type EarlyLength = Int where 5 <= it <= 20
type Drop = Int where 8 <= it <= 30
data Early { lead: Lead, length: EarlyLength, drop: Drop, is_braked: Bool, follows_extra: Bool }

fn expect_early_lift(early: Early, afterward: Afterward) {
  to = 10_000 - early.lead * 100
  (from, slowed) = (to - early.length * 100, F64(180 - early.drop))
  way_in: List<(Int, F64)> = match afterward {
    :slows | :changes_gear => [(12_400, 140.0)]
    :speeds_up => [(12_400, 180.0)]
    :regains_and_slows => [(10_900, 180.0), (12_400, 140.0)]
  }

  var lap = Drive {
    speeds: [(from, 180.0), (to, slowed)] + way_in + [(16_200, 180.0), (20_000, 180.0)],
  }

  if early.follows_extra { lap.off.push((1000, 2000)) }
  if early.is_braked { lap.braking.push((from, to)) } else { lap.off.push((from, to)) }
  if afterward is :changes_gear { lap.off.push((11_000, 11_100)) }

  all = two_laps(dab_lap(end: 20_000), lap)
  both = compare(all[0], all[1])
  (start, end) = (both.aligned.position_at(from), both.aligned.position_at(to))
  is_own = end > both.layout.sections[1].start and afterward is not :changes_gear
  expect both.notable_lifts.any(bend => bend.start == start) == not is_own
  found = both.marks[1]?.lap else panic("the lap has marks")
  expect found.braking == if is_own and early.is_braked { :at(start) } else { :absent }
  if not is_own { return }
  expect found.full_throttle == :at(end)
  expect found.lowest_speed == if afterward is :speeds_up { slowed } else { 140.0 }
}

test "a lift that ends in a corner's section, and is the last before its apex, takes its marks" (
  early: Early,
) {
  expect_early_lift(early, each(Afterward.all))
}

test "a lift that ends just at the start of a corner's section stays extra" {
  to = each(8500, 8600)
  reference = dab_lap(end: 20_000)
  all = two_laps(reference, Drive { ..reference, braking: [(7500, to)] })
  both = compare(all[0], all[1])
  expect both.aligned.position_at(8500) == both.layout.sections[1].start
  expect both.has_notable_lift(0) == (to == 8500)
}

test "a corner has no marks if samples are missing in its own lift, even before its section" {
  reference = dab_lap(end: 20_000)
  all = two_laps(reference, Drive {
    ..reference,
    braking: [],
    off: [(7500, 9000)],
    missing: [(7800, 8000)],
  })

  expect compare(all[0], all[1]).marks[1] is some(CornerMarks { lap: none, .. })
}

test "a lift stays extra if the next one begins at the apex, but not if that begins after it" {
  from = each(12_300, 12_400)
  reference = dab_lap(end: 20_000)
  all = two_laps(reference, Drive { ..reference, braking: [(9000, 9800)], off: [(from, 12_700)] })
  both = compare(all[0], all[1])
  expect [both.aligned.position_at(12_300)] == both.layout.apexes()
  expect both.has_notable_lift(1) == (from == 12_300)
}

// In what follows, a speed is in steps of 0.288 km/h, each of which covers 8 mm in a sample.
const top_steps = 625
const straight_samples = 160

// The pedals for each sample of a corner: b is braking, o is off the throttle, and - is flat out.
table Style | pedals: Str {
  braked    | "bbbbbbbbbbbbbbbbbbbb"
  coasted   | "oooooooooooooooooooo"
  dabbed    | "bbb-----------------"
  two_goes  | "bbbbbbbbb-----bbbbbb"
}

// These count samples. A bend's lift comes `wait` after whatever is before it.
type Wait = Int where 5 <= it <= 25
type LiftLength = Int where 5 <= it <= 15

// This is under 20 km/h.
type Shed = Int where 0 <= it <= 69

data Bend { wait: Wait, length: LiftLength, shed: Shed, is_braked: Bool, is_regained: Bool }
type Bends = List<Bend> where it.size <= 3

// A straight with each lap's own lifts, and then a corner that both take alike. With `has_tap`,
// both tap the brake just before it. If the lap has no bends of its own, it takes the reference's
// at the same speeds, but only lifts for the last 0.4 s of each.
data Leg { reference: Bends, lap: Bends?, has_tap: Bool, style: Style }

fn at_steps(steps: Int, pedals: u8 = '-') -> Reading {
  Reading {
    speed: F64(steps) * 0.288,
    throttle: if pedals is 'b' | 'o' { 0.0 } else { 100.0 },
    brake: if pedals is 'b' | 't' { 80.0 } else { 0.0 },
  }
}

// A lift whose speed is regained sheds `depth` percent of its `shed`.
fn drive_straight(
  bends: [Bend],
  depth: Int,
  has_tap: Bool,
  is_brief: Bool = false,
) -> List<Reading> {
  var samples = List<(Int, u8)>(), speed = top_steps
  for bend in bends {
    shed = if bend.is_regained { bend.shed * depth / 100 } else { bend.shed }
    samples.grow_by(bend.wait, (speed, '-'))
    for i in 0..bend.length {
      pedals: u8 = if is_brief and i < bend.length - 4 {
        '-'
      } else if bend.is_braked {
        'b'
      } else {
        'o'
      }

      samples.push((speed - shed * i / bend.length, pedals))
    }

    if bend.is_regained {
      for i in 0..5 { samples.push((speed - shed + shed * i / 5, '-')) }
    } else {
      speed -= shed
    }
  }

  // One sample of a locked wheel makes every straight exactly as long.
  left = straight_samples * top_steps - samples.sum(sample => sample.0)
  samples.grow_by(left / speed, (speed, '-'))
  samples.insert(2, (left % speed, '-'))
  if has_tap { samples[samples.size - 5].1 = 't' }
  samples.map(((steps, pedals)) => at_steps(steps, pedals))
}

fn drive_corner(style: Style) -> List<Reading> {
  way_in = List.filled_by(20, i => at_steps(400 - i * 10, style.pedals[i]))
  way_in + List.filled_by(18, i => at_steps(200 + i * 25))
}

fn expect_same_marks_after_bends(legs: [Leg]) {
  // If the reference regained 8 km/h, the bend would be a corner.
  reference = lap_of(legs.flat_map(leg => {
    drive_straight(leg.reference, depth: 39, leg.has_tap) + drive_corner(leg.style)
  }))

  lap = lap_of(legs.flat_map(leg => {
    straight = match leg.lap {
      some(bends) => drive_straight(bends, depth: 400, leg.has_tap)
      none => drive_straight(leg.reference, depth: 39, leg.has_tap, is_brief: true)
    }

    straight + drive_corner(leg.style)
  }))

  found = compare(reference, lap).marks.filter_map(corner => corner)
  expect lap.trace.length() == reference.trace.length() and found.size == legs.size
  for corner in found { expect corner.lap == corner.reference }

  // Both laps could agree on the wrong place, so they have to agree with a lap that has no bends.
  plain = lap_of(legs.flat_map(leg => drive_straight([], 0, leg.has_tap) + drive_corner(leg.style)))
  expect compare(plain, plain).marks.filter_map(corner => corner) == found
}

test "a corner that both laps took alike has the same marks, whichever lap lifts for a bend" (
  first: Leg,
  second: Leg,
  third: Leg,
) {
  expect_same_marks_after_bends([first, second, third])
}

test "each kind of corner keeps its marks, with each kind of bend in either lap" {
  (style, has_tap) = (each(Style.all), each(false, true))
  var choices: List<Bends> = [[]]
  for (is_braked, is_regained) in [(false, false), (false, true), (true, false), (true, true)] {
    choices.push([Bend { wait: 10, length: 10, shed: 69, is_braked, is_regained }])
  }

  for reference in choices {
    for i in 0..=choices.size {
      leg = Leg { reference, lap: choices.get(i), has_tap, style }
      expect_same_marks_after_bends([leg, leg])
    }
  }
}

// A mark's place has to be that of one of the lap's own samples, which is returned.
fn sample_at(position: Size, trace: Trace, samples: [Sample], start: Int) -> Size? {
  samples.find_where(sample => {
    0 <= sample.time - start <= trace.duration()
      and trace.position_at(sample.time - start) == position
  })
}

fn expect_in_samples(found: Marks, trace: Trace, samples: [Sample], start: Int) {
  if found.braking is :at(position) {
    expect sample_at(position, trace, samples, start) is some(i)
      and samples[i - 1].reading.brake < 5.0 <= samples[i].reading.brake
  }

  if found.full_throttle is :at(position) {
    expect sample_at(position, trace, samples, start) is some(i)
      and samples[i - 1].reading.throttle < 95.0 <= samples[i].reading.throttle
  }

  expect sample_at(found.lowest_at, trace, samples, start) is some(i)
    and samples[i].reading.speed == found.lowest_speed
}

// Drives the same 12 s three times, and times two laps from `line`. Each has a sector line at each
// of these times in the 12 s. Returns the marks, once they've been checked against the samples.
fn marks_with_lines(line: Int, sectors: [Int], reading: fn(Int) -> Reading) -> List<CornerMarks> {
  var lines: List<(Int, Line)> = []
  for start in [0, 12_000, 24_000] {
    lines.push((start + line, :finish))
    for i, time in sectors.sorted() { lines.push((start + time, :sector(i))) }
  }

  session = record(36_000, lines, time => reading(time % 12_000))
  all = laps.split(session)
  both = compare(all[0], all[1])
  found = both.marks.filter_map(corner => corner)
  for corner in found {
    expect_in_samples(corner.reference, both.reference.trace, session.samples, line)
    lap = corner.lap else panic("no sample is missing")
    expect_in_samples(lap, both.aligned, session.samples, line + 12_000)
  }

  found
}

const hairpin = Drive {
  speeds: [(4000, 180.0), (6000, 108.0), (10_000, 180.0)],
  off: [(6000, 7000)],
  braking: [(4000, 6000)],
}

fn hairpin_at(time: Int) -> Reading { hairpin.reading(time) else panic("it has every sample") }

test "a sector line between two samples doesn't take a mark" {
  plain = marks_with_lines(0, [], hairpin_at)[0].reference
  mark = each(4000, 6000, 7000)
  for time in mark - 99..mark + 100 by 7 {
    found = marks_with_lines(0, [time], hairpin_at)[0].reference

    // A line's own point can change the distance by a millimetre's rounding.
    expect ((found.braking.position() else 0) - (plain.braking.position() else 0)).abs() <= 1
    expect found.lowest_speed == plain.lowest_speed
  }
}

test "a finish line between two samples doesn't take a mark" {
  for line in 3000..8000 by 33 { expect marks_with_lines(line, [], hairpin_at).size == 1 }
}

type Instant = Int where 0 <= it < 12_000
type Pedal = Int where 0 <= it <= 100

test "wherever the timing lines are, and whatever the pedals do, each mark is at a sample" (
  line: Instant,
  sector_spacing: u8,
  speeds: List<u8>,
  pedals: List<(Pedal, Pedal)>,
) {
  knots = List.filled_by(13, i => (i * 1000, 20.0 + F64(speeds.get(i % 12) else 100)))
  sectors = List.filled_by(40, i => i * (Int(sector_spacing) + 45))
  _ = marks_with_lines(line, sectors, time => {
    (throttle, brake) = pedals.get(time / 400 % max(pedals.size, 1)) else (0, 0)
    Reading { speed: helpers.ramp(knots, time), throttle: F64(100 - throttle), brake: F64(brake) }
  })
}

test "a lap with no samples at all has no marks" {
  all = two_laps(hairpin, Drive { ..hairpin, missing: [(0, 10_001)] })
  expect compare(lap_of(List.filled_by(101, i => hairpin_at(i * 100))), all[1]).marks[1]
    is some(CornerMarks { lap: none, .. })
}

type SectorTime = Int where 400 <= it <= 3000

// The speeds have nothing to do with the timing here, and are often zero. Either lap may miss a
// line.
test "at every timing line that both laps crossed, the gap is the timed one" (
  sectors: [SectorTime; 8],
  is_missed: [Bool; 8],
  speeds: List<u8>,
) {
  var lines: List<(Int, Line)> = [(0, :finish)]
  for i in 0..8 {
    time = sectors[..i + 1].sum()
    if i % 4 == 3 { lines.push((time, :finish)) }
    if i % 4 != 3 and not is_missed[i] { lines.push((time, :sector(i % 4))) }
  }

  all = laps.split(record(sectors.sum(), lines, time => {
    coasting(if speeds.is_empty() { 0.0 } else { F64(speeds[time / 500 % speeds.size]) })
  }))

  best = laps.fastest_sound_lap(all) else panic("one lap always has the usual length")
  both = compare(all[best], all[1 - best])
  (usual, actual) = (sectors[4 * best..], sectors[4 - 4 * best..])
  for i in 0..4 {
    if i < 3 and (is_missed[i] or is_missed[4 + i]) { continue }
    position = both.reference.trace.position_at(usual[..i + 1].sum())
    expect both.loss_at(position) == actual[..i + 1].sum() - usual[..i + 1].sum()
  }
}
