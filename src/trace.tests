fn at_speed(speed: F64) -> Reading { Reading { speed, throttle: 0.0, brake: 0.0 } }

// The car stands still from 1 s to 3 s.
fn with_a_stop() -> Trace {
  var trace = Trace.new(at_speed(72.0), is_sample: true)
  trace.add(Point { time: 1000, position: 10_000, reading: at_speed(0.0), is_sample: true })
  trace.add(Point { time: 3000, position: 10_000, reading: at_speed(0.0), is_sample: true })
  trace.add(Point { time: 4000, position: 20_000, reading: at_speed(72.0), is_sample: true })
  trace
}

test "times and readings are interpolated between points" {
  expect with_a_stop().time_at(2500) == 250
  expect with_a_stop().reading_at(2500) == at_speed(54.0)
}

test "a stop is counted after the place where the car stopped" {
  expect with_a_stop().time_at(10_000) == 1000
  expect with_a_stop().time_at(10_001) == 3000
}

test "a run of steady speeds has each point's own" (steps: List<(u8, u8)>, skipped: u8) {
  var lap = Trace.new(Reading { speed: 0.0, throttle: 0.0, brake: 0.0 }, is_sample: true)
  for (wait, speed) in steps {
    last = lap.last()
    lap.add(Point {
      ..last,
      time: last.time + wait,
      reading: Reading { ..last.reading, speed: F64(speed) },
    })
  }

  first = skipped % lap.points.size
  expect lap.steady_speeds(first, steps.size)
    == lap.points[first..].map(point => lap.steady_speed(point.time))
}
