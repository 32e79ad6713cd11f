// Small sessions for tests.
import ./recording { Line, Millis, Reading, Recording, Sample }

// Has a sample every 100 ms from 0 to `end`, apart from those for which `reading` returns none.
pub fn record(end: Millis, crossings: [(Int, Line)], reading: fn(Int) -> Reading?) -> Recording {
  var session = Recording.new()
  for time in 0..=end by 100 {
    if reading(time) is some(found) { session.add_sample(Sample { time, reading: found }) }
  }

  for (time, line) in crossings { session.add_crossing(time, line) }
  session
}

pub fn coasting(speed: F64) -> Reading { Reading { speed, throttle: 0.0, brake: 0.0 } }

// The car covers 10 m each second.
pub fn steady(end: Millis, crossings: [(Int, Line)]) -> Recording {
  record(end, crossings, _ => coasting(36.0))
}
