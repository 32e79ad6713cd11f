// Small sessions for tests.
import ./demo
import ./laps { Lap }
import ./recording { Line, Millis, Reading, Recording, Sample }
import ./session_file

// Has a sample every 100 ms from 0 to `end`, apart from those for which `reading` returns none.
pub fn record(end: Millis, crossings: [(Int, Line)], reading: fn(Int) -> Reading?) -> Recording {
  var session = Recording.new()
  for time in 0..=end by 100 {
    if reading(time) is some(found) { session.add_sample(Sample { time, reading: found }) }
  }

  for (time, line) in crossings { session.add_crossing(time, line) }
  session
}

pub fn coasting(speed: F64) -> Reading { Reading { speed, throttle: 0.0, brake: 0.0 } }

// The car covers 10 m each second.
pub fn steady(end: Millis, crossings: [(Int, Line)]) -> Recording {
  record(end, crossings, _ => coasting(36.0))
}

// Returns the value at `time` on straight lines between these (time, value) pairs.
pub fn ramp(knots: [(Int, F64)], time: Int) -> F64 {
  next = knots.find_where(knot => knot.0 > time) else return knots[knots.size - 1].1
  if next == 0 { return knots[0].1 }
  ((from, before), (to, after)) = (knots[next - 1], knots[next])
  before + (after - before) * F64(time - from) / F64(to - from)
}

// A session of one lap.
pub fn one_lap(end: Millis, reading: fn(Int) -> Reading?) -> Lap {
  laps.split(record(end, [(0, :finish), (end, :finish)], reading))[0]
}

pub fn demo_laps() -> List<Lap> { laps.split(session_file.parse(demo.session())) }
