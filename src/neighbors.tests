// Drives corners that follow each other, and checks that the slowing for one doesn't take the marks
// of the next or the last. Distances are in metres.
import random
import ./comparison { Comparison }
import ./helpers { Drive, add_crossing, add_sample, compare, ramp, two_laps }
import ./laps
import ./marks { Marks }
import ./recording { Reading, Recording, Sample }
import ./wording

fn how(reference: Drive, lap: Drive, section: Size) -> Text {
  all = two_laps(reference, lap)
  wording.how(compare(all[0], all[1]), section)
}

test "braking early for a hairpin doesn't take the marks of the fast corner before it" {
  fast: List<(Int, F64)> = [(5000, 180.0), (6000, 162.0), (9000, 180.0)]
  reference = Drive {
    speeds: fast + [(20_000, 180.0), (23_000, 72.0), (28_000, 180.0), (30_000, 180.0)],
    braking: [(5000, 6000), (20_000, 23_000)],
  }

  lap = Drive {
    speeds: fast + [(17_200, 180.0), (24_200, 72.0), (29_200, 180.0), (31_200, 180.0)],
    braking: [(5000, 6000), (17_200, 24_200)],
  }

  expect how(reference, lap, 1) == "much the same"
  expect how(reference, lap, 2) == "braked 140 m earlier"
}

// The car is slowest in the first corner at `apex`, and brakes for the second at `second`.
fn chicane(apex: Int, second: Int) -> Drive {
  Drive {
    speeds: [
      (apex - 2000, 180.0),
      (apex, 90.0),
      (second - 1000, 102.0),
      (second, 102.0),
      (second + 1000, 60.0),
      (second + 6000, 180.0),
      (second + 8000, 180.0),
    ],
    braking: [(apex - 2000, apex), (second, second + 1000)],
  }
}

test "braking late for the first corner of a chicane doesn't take the second's braking point" {
  (reference, lap) = (chicane(7000, 11_000), chicane(7500, 10_600))
  expect how(reference, lap, 1) == "braked 25 m later, throttle 25 m later"
  expect how(reference, lap, 2) == "much the same"
}

const top_speed = 250
const interval_ms = 20

// The car gains 1 km/h in this many metres.
const metres_to_gain = 4

// It's off both pedals for this long at its lowest speed.
const plateau = 10

type Straight = Int where 80 <= it <= 600
type Drop = Int where 12 <= it <= 120
type Early = Int where -15 <= it <= 200
type Shift = Int where -15 <= it <= 15
type Slower = Int where -5 <= it <= 15

// The reference brakes after `straight`, and loses `drop` km/h. The lap brakes `early`, is slowest
// `apex_later`, and is `slower` there.
data Turn { straight: Straight, drop: Drop, early: Early, apex_later: Shift, slower: Slower }

// How one lap takes a turn.
data Taken { braking: Int, apex: Int, lowest: Int }

fn Taken.exit(self) -> Int { @apex + plateau }

fn Taken.speed_after(self, position: Int) -> Int {
  min(@lowest + (position - @exit()) / metres_to_gain, top_speed)
}

const flying_start = Taken { braking: 0, apex: 0, lowest: top_speed }

fn reference_line(turns: [Turn]) -> List<Taken> {
  var line = List<Taken>()
  for turn in turns {
    last = line.last() else flying_start
    braking = last.exit() + turn.straight
    lowest = max(last.speed_after(braking) - turn.drop, 50)
    line.push(Taken { braking, apex: braking + 25 + turn.drop / 2, lowest })
  }

  line
}

// The lap gets back to full throttle between two turns, and loses at least 5 km/h in each.
fn lap_line(turns: [Turn]) -> List<Taken> {
  var line = List<Taken>()
  for i, usual in reference_line(turns) {
    (turn, last) = (turns[i], line.last() else flying_start)
    braking = max(usual.braking - turn.early, last.exit() + 35)
    line.push(Taken {
      braking,
      apex: max(usual.apex + turn.apex_later, braking + 15),
      lowest: min(usual.lowest - turn.slower, last.speed_after(braking) - 5),
    })
  }

  line
}

// The speed at each position in millimetres where it starts or stops changing.
fn speeds_of(line: [Taken], length: Int) -> List<(Int, F64)> {
  var knots = List<(Int, Int)>(), last = flying_start
  for turn in line + [Taken { braking: length, apex: length, lowest: top_speed }] {
    flat_out = min(last.exit() + (top_speed - last.lowest) * metres_to_gain, turn.braking)
    for at in [last.apex, last.exit()] { knots.push((at, last.lowest)) }
    for at in [flat_out, turn.braking] { knots.push((at, last.speed_after(at))) }
    last = turn
  }

  knots.map(((at, speed)) => (at * 1000, F64(speed)))
}

// The speed is off by up to `noise` km/h.
fn drive(reference: [Taken], lap: [Taken], noise: F64, seed: u64) -> Comparison {
  length = reference[reference.size - 1].exit() + 1000
  var session = Recording.new(), rng = random.new(seed), time = 0, position = 0
  add_crossing(edit session, 0, :finish)
  for line in [reference, lap] {
    speeds = speeds_of(line, length)
    while position < length * 1000 {
      (speed, metres) = (ramp(speeds, position), position / 1000)
      reading = Reading {
        speed: speed + noise * (2.0 * rng.float() - 1.0),
        throttle: if line.any(turn => turn.braking <= metres < turn.exit()) { 0.0 } else { 100.0 },
        brake: if line.any(turn => turn.braking <= metres < turn.apex) { 80.0 } else { 0.0 },
      }

      add_sample(edit session, Sample { time, reading })
      position += (speed / 3.6 * F64(interval_ms)).round().to_int() else panic("it's a car")
      time += interval_ms
    }

    position -= length * 1000
    add_crossing(edit session, time - interval_ms, :finish)
  }

  all = laps.split(session)
  compare(all[0], all[1])
}

// The viewer calls anything under 5 m or 2 km/h the same.
fn expect_as_taken(found: Marks, turn: Taken) {
  expect found.braking is :at(braking) and (braking - turn.braking * 1000).abs() < 5000
  expect found.full_throttle is :at(full) and (full - turn.exit() * 1000).abs() < 5000
  expect (found.lowest_speed - F64(turn.lowest)).abs() < 2.0
}

type Tenths = Int where 0 <= it <= 4

fn expect_marks_as_taken(turns: [Turn], noise: Tenths, seed: u64) {
  (reference, lap) = (reference_line(turns), lap_line(turns))
  found = drive(reference, lap, F64(noise) / 10.0, seed).marks.filter_map(corner => corner)

  // Corners are found from the steady speed, which takes up to 6 km/h off a dip as sharp as these.
  expect turns.count(turn => turn.drop >= 14) <= found.size <= turns.size
  if found.size < turns.size { return }
  for i, corner in found {
    expect_as_taken(corner.reference, reference[i])
    expect_as_taken(corner.lap else panic("no sample is missing"), lap[i])
  }
}

test "each corner's marks are where it was driven, however the corners around it were" (
  turns: [Turn; 3],
  noise: Tenths,
  seed: u64,
) {
  expect_marks_as_taken(turns, noise, seed)
}

test "each corner's marks are its own, with every pair of extremes" {
  var extremes = List<Turn>()
  for (straight, drop) in [(80, 12), (80, 120), (600, 12), (600, 120)] {
    for (early, apex_later) in [(-15, 15), (0, 0), (200, -15), (200, 15)] {
      for slower in [-5, 15] {
        extremes.push(Turn { straight, drop, early, apex_later, slower })
      }
    }
  }

  (first, second) = (each(0..extremes.size), each(0..extremes.size))
  expect_marks_as_taken([extremes[first], extremes[second]], 0, 0)
}

test "a lap that arrives slowly keeps its braking point, however little that slows it" {
  first = Turn { straight: 80, drop: 16, early: 0, apex_later: 0, slower: 12 }
  second = Turn { straight: 80, drop: 12, early: -9, apex_later: -2, slower: -1 }
  expect_marks_as_taken([first, second, Turn { ..first, straight: 249 }], noise: 1, seed: 0)
}
