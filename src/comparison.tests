import ./helpers { Drive, coasting, compare, demo_laps, lap_of, record, two_laps }
import ./laps
import ./recording { Line, Reading }

test "the time is lost in the corners where the demo's driver made mistakes" {
  found = demo_laps()
  both = compare(found[2], found[3])
  losses = Map.of_pairs(List.filled_by(both.timings.size, i => {
    (both.layout.sections[i].name(), both.timings[i].loss())
  }))

  expect both.layout.sections[both.worst_section()].name() == "Turn 4"
  for name in ["Turn 1", "Turn 2", "Turn 6"] { expect losses.get(name) is some(ms) and ms > 100 }
  expect losses.get("Turn 3") is some(gain) and gain < -50
  expect losses.get("Turn 5") is some(same) and same.abs() < 50
}

test "a lap loses nothing to itself" {
  lap = demo_laps()[2]
  expect compare(lap, lap).timings.all(timing => timing.loss() == 0)
}

type LapTime = Int where 1000 <= it <= 30_000

test "no section takes negative time, and each lap's sections add up to its time" (
  first: LapTime,
  second: LapTime,
  speeds: List<u8>,
) {
  finishes = [0, first, first + second].map(time => (time, Line.finish))
  session = record(first + second, finishes, time => {
    coasting(if speeds.is_empty() { 0.0 } else { F64(speeds[time / 700 % speeds.size]) })
  })

  found = laps.split(session)
  best = laps.fastest_sound_lap(found) else panic("one lap always has the usual length")
  both = compare(found[best], found[1 - best])
  expect both.timings.all(timing => timing.reference >= 0 and timing.lap >= 0)
  expect both.timings.sum(timing => timing.reference) == [first, second][best]
  expect both.timings.sum(timing => timing.lap) == [first, second][1 - best]
}

test "a corner in which samples are missing has no marks for that lap" {
  found = demo_laps()
  both = compare(found[2], found[4])
  unmarked = List
    .filled_by(both.marks.size, i => i)
    .filter(i => both.marks[i] is some(corner) and corner.lap is none)
  expect unmarked.map(i => both.layout.sections[i].name()) == ["Turn 3"]
}

test "the marks show the mistakes that the demo's driver made in Turn 4" {
  found = demo_laps()
  some(CornerMarks { reference, lap: some(lap) }) = compare(found[2], found[3]).marks[4] else {
    panic("both laps have marks")
  }

  // The driver braked at 15.5 m/s² in place of 17, was 3.6 km/h slower, and waited 18 m longer.
  (:at(reference_braking), :at(braking)) =
    (reference.braking, lap.braking) else panic("both braked")
  expect 8000 <= reference_braking - braking <= 18_000
  expect 2.5 <= reference.lowest_speed - lap.lowest_speed <= 4.7
  expect (reference.full_throttle, lap.full_throttle) is (:at(early), :at(late))
    and 14_000 <= late - early <= 22_000
}

// A mark's place has to be that of one of the lap's own samples, which is returned.
fn sample_at(position: Size, trace: Trace, samples: [Sample], start: Int) -> Size? {
  samples.find_where(sample => {
    0 <= sample.time - start <= trace.duration()
      and trace.position_at(sample.time - start) == position
  })
}

fn expect_in_samples(found: Marks, trace: Trace, samples: [Sample], start: Int) {
  if found.braking is :at(position) {
    expect sample_at(position, trace, samples, start) is some(i)
      and samples[i - 1].reading.brake < 5.0 <= samples[i].reading.brake
  }

  if found.full_throttle is :at(position) {
    expect sample_at(position, trace, samples, start) is some(i)
      and samples[i - 1].reading.throttle < 95.0 <= samples[i].reading.throttle
  }

  expect sample_at(found.lowest_at, trace, samples, start) is some(i)
    and samples[i].reading.speed == found.lowest_speed
}

// Drives the same 12 s three times, and times two laps from `line`. Each has a sector line at each
// of these times in the 12 s. Returns the marks, once they've been checked against the samples.
fn marks_with_lines(line: Int, sectors: [Int], reading: fn(Int) -> Reading) -> List<CornerMarks> {
  var lines: List<(Int, Line)> = []
  for start in [0, 12_000, 24_000] {
    lines.push((start + line, :finish))
    for i, time in sectors.sorted() { lines.push((start + time, :sector(i))) }
  }

  session = record(36_000, lines, time => reading(time % 12_000))
  all = laps.split(session)
  both = compare(all[0], all[1])
  found = both.marks.filter_map(corner => corner)
  for corner in found {
    expect_in_samples(corner.reference, both.reference.trace, session.samples, line)
    lap = corner.lap else panic("no sample is missing")
    expect_in_samples(lap, both.aligned, session.samples, line + 12_000)
  }

  found
}

const hairpin = Drive {
  speeds: [(4000, 180.0), (6000, 108.0), (10_000, 180.0)],
  off: [(6000, 7000)],
  braking: [(4000, 6000)],
}

fn hairpin_at(time: Int) -> Reading { hairpin.reading(time) else panic("it has every sample") }

test "a sector line between two samples doesn't take a mark" {
  plain = marks_with_lines(0, [], hairpin_at)[0].reference
  mark = each(4000, 6000, 7000)
  for time in mark - 99..mark + 100 by 7 {
    found = marks_with_lines(0, [time], hairpin_at)[0].reference

    // A line's own point can change the distance by a millimetre's rounding.
    expect ((found.braking.position() else 0) - (plain.braking.position() else 0)).abs() <= 1
    expect found.lowest_speed == plain.lowest_speed
  }
}

test "a finish line between two samples doesn't take a mark" {
  for line in 3000..8000 by 33 { expect marks_with_lines(line, [], hairpin_at).size == 1 }
}

type Instant = Int where 0 <= it < 12_000
type Pedal = Int where 0 <= it <= 100

test "wherever the timing lines are, and whatever the pedals do, each mark is at a sample" (
  line: Instant,
  sector_spacing: u8,
  speeds: List<u8>,
  pedals: List<(Pedal, Pedal)>,
) {
  knots = List.filled_by(13, i => (i * 1000, 20.0 + F64(speeds.get(i % 12) else 100)))
  sectors = List.filled_by(40, i => i * (Int(sector_spacing) + 45))
  _ = marks_with_lines(line, sectors, time => {
    (throttle, brake) = pedals.get(time / 400 % max(pedals.size, 1)) else (0, 0)
    Reading { speed: helpers.ramp(knots, time), throttle: F64(100 - throttle), brake: F64(brake) }
  })
}

test "a lap with no samples at all has no marks" {
  all = two_laps(hairpin, Drive { ..hairpin, missing: [(0, 10_001)] })
  expect compare(lap_of(List.filled_by(101, i => hairpin_at(i * 100))), all[1]).marks[1]
    is some(CornerMarks { lap: none, .. })
}

type SectorTime = Int where 400 <= it <= 3000

// The speeds have nothing to do with the timing here, and are often zero. Either lap may miss a
// line.
test "at every timing line that both laps crossed, the gap is the timed one" (
  sectors: [SectorTime; 8],
  is_missed: [Bool; 8],
  speeds: List<u8>,
) {
  var lines: List<(Int, Line)> = [(0, :finish)]
  for i in 0..8 {
    time = sectors[..i + 1].sum()
    if i % 4 == 3 { lines.push((time, :finish)) }
    if i % 4 != 3 and not is_missed[i] { lines.push((time, :sector(i % 4))) }
  }

  all = laps.split(record(sectors.sum(), lines, time => {
    coasting(if speeds.is_empty() { 0.0 } else { F64(speeds[time / 500 % speeds.size]) })
  }))

  best = laps.fastest_sound_lap(all) else panic("one lap always has the usual length")
  both = compare(all[best], all[1 - best])
  (usual, actual) = (sectors[4 * best..], sectors[4 - 4 * best..])
  for i in 0..4 {
    if i < 3 and (is_missed[i] or is_missed[4 + i]) { continue }
    position = both.reference.trace.position_at(usual[..i + 1].sum())
    expect both.loss_at(position) == actual[..i + 1].sum() - usual[..i + 1].sum()
  }
}
