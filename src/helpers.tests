// Small sessions for tests.
import ./demo
import ./laps { Lap }
import ./recording { Line, Millis, Reading, Recording, Sample }
import ./session_file

// Has a sample every 100 ms from 0 to `end`, apart from those for which `reading` returns none.
pub fn record(end: Millis, crossings: [(Int, Line)], reading: fn(Int) -> Reading?) -> Recording {
  var session = Recording.new()
  for time in 0..=end by 100 {
    if reading(time) is some(found) { session.add_sample(Sample { time, reading: found }) }
  }

  for (time, line) in crossings { session.add_crossing(time, line) }
  session
}

pub fn coasting(speed: F64) -> Reading { Reading { speed, throttle: 0.0, brake: 0.0 } }

// The car covers 10 m each second.
pub fn steady(end: Millis, crossings: [(Int, Line)]) -> Recording {
  record(end, crossings, _ => coasting(36.0))
}

// Returns the value at `time` on straight lines between these (time, value) pairs.
pub fn ramp(knots: [(Int, F64)], time: Int) -> F64 {
  next = knots.find_where(knot => knot.0 > time) else return knots[knots.size - 1].1
  if next == 0 { return knots[0].1 }
  ((from, before), (to, after)) = (knots[next - 1], knots[next])
  before + (after - before) * F64(time - from) / F64(to - from)
}

// A session of one lap.
pub fn one_lap(end: Millis, reading: fn(Int) -> Reading?) -> Lap {
  laps.split(record(end, [(0, :finish), (end, :finish)], reading))[0]
}

pub fn demo_laps() -> List<Lap> { laps.split(session_file.parse(demo.session())) }

// One lap, in milliseconds from its start. It's flat out apart from the periods that are listed.
pub data Drive {
  speeds: List<(Int, F64)>,
  off: List<(Int, Int)> = [],
  braking: List<(Int, Int)> = [],
  // The brake is down here too, whatever the throttle is doing.
  taps: List<(Int, Int)> = [],
  missing: List<(Int, Int)> = [],
  lines: List<(Int, Line)> = [],
  // The samples at these times read these speeds.
  misread: List<(Int, F64)> = [],
}

fn is_within(periods: [(Int, Int)], time: Int) -> Bool {
  periods.any(((from, to)) => from <= time < to)
}

pub fn Drive.end(self) -> Int { @speeds[@speeds.size - 1].0 }

pub fn Drive.reading(self, time: Int) -> Reading? {
  if is_within(@missing, time) { return none }
  is_braking = is_within(@braking, time)
  Reading {
    speed: @misread.first_where(sample => sample.0 == time)?.1 else ramp(@speeds, time),
    throttle: if is_braking or is_within(@off, time) { 0.0 } else { 100.0 },
    brake: if is_braking or is_within(@taps, time) { 80.0 } else { 0.0 },
  }
}

pub fn two_laps(first: Drive, second: Drive) -> List<Lap> {
  (middle, end) = (first.end(), first.end() + second.end())
  finishes = [0, middle, end].map(time => (time, Line.finish))
  others = first.lines + second.lines.map(((time, line)) => (middle + time, line))
  laps.split(record(end, finishes + others, time => {
    if time < middle { first.reading(time) } else { second.reading(time - middle) }
  }))
}

// 1940 m with one corner, whose section starts at 425 m. It brakes from 500 m to 580 m. The speeds
// that are `added` go on the straight after that.
pub fn plain_lap(added: [(Int, F64)] = [], end: Int = 40_000) -> Drive {
  corner: List<(Int, F64)> = [(0, 180.0), (10_000, 180.0), (12_000, 108.0), (16_000, 180.0)]
  Drive { speeds: corner + added + [(end, 180.0)], braking: [(10_000, 12_000)] }
}

// Lifts at 1240 m, and loses 0.3 s.
pub fn lift_after_corner() -> Drive {
  lap = plain_lap([(26_000, 180.0), (28_000, 162.0), (32_000, 180.0)], end: 40_300)
  Drive { ..lap, off: [(26_000, 28_000)] }
}

// The wheel is locked around `middle`, for `reach` ms to each side, and reads up to `depth` km/h
// slow.
pub type Middle = Int where 7000 <= it <= 9000
pub type Reach = Int where 5 <= it <= 95
pub type Depth = Int where 10 <= it <= 80
pub data Lock { middle: Middle, reach: Reach, depth: Depth, is_gradual: Bool }

pub fn Lock.error_at(self, time: Int) -> F64 {
  left = @reach - (time - @middle).abs()
  if left <= 0 { return 0.0 }
  F64(@depth) * if @is_gradual { min(2.0 * F64(left) / F64(@reach), 1.0) } else { 1.0 }
}
