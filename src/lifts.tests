import random
import ./helpers { Lock, add_crossing, add_sample, off_during, ramp, record }
import ./laps
import ./recording { Line, Reading }

fn lifts_in(take session: Recording, start: Millis, end: Millis) -> List<Lift> {
  for time in [start, end] { add_crossing(edit session, time, :finish) }
  laps.split(session)[0].lifts
}

fn times(found: [Lift]) -> List<(Int, Int)> {
  found.filter(lift => not lift.is_brief()).map(lift => (Int(lift.from), Int(lift.to)))
}

test "a lift across the finish line is cut there, and each part has to be long enough" {
  session = record(6000, [], time => off_during([(2600, 3700), (5000, 7000)], time))
  expect times(lifts_in(session, 0, 3000)).is_empty()
    and times(lifts_in(session, 0, 3100)) == [(2600, 3100)]
  expect times(lifts_in(session, 2950, 5950)) == [(50, 750), (2050, 3000)]
}

test "a lift sheds its first speed less its lowest, counting a sample that ends it" {
  session = record(3000, [], time => Reading {
    ..off_during([(1000, 2000)], time),
    speed: if time == 1200 { 200.0 } else { 128.2 - F64(time - 1000) / 50.0 },
  })

  expect lifts_in(session, 0, each(3000, 2000)).map(lift => lift.shed) == [20 * km_h]
  expect lifts_in(session, 0, 1990).map(lift => lift.shed) == [18 * km_h]
}

// A lift from 7.5 s to 8.5 s, which is slowest as it ends, and regains `regained` km/h in a second.
type Drop = Int where 0 <= it <= 19
type Regained = Int where 0 <= it <= 10
data Bend { drop: Drop, regained: Regained }

fn Bend.speed_at(self, time: Int) -> F64 {
  lowest = F64(180 - @drop)
  ramp([(7500, 180.0), (8500, lowest), (9500, lowest + F64(@regained))], time)
}

// Returns what the lift sheds in km/h, given the speed that the logger reads at each time.
fn shed_with(interval: Int, speed: fn(Int) -> F64) -> F64 {
  var session = Recording.new()
  for time in 0..=10_000 by interval {
    reading = Reading { ..off_during([(7500, 8500)], time), speed: speed(time) }
    add_sample(edit session, Sample { time, reading })
  }

  [lift] = lifts_in(session, 0, 10_000) else panic("it has one lift")
  F64(lift.shed) / F64(km_h)
}

test "wherever a wheel locks, a lift sheds what the car did" (bend: Bend, lock: Lock) {
  interval = each(2, 5, 20, 100)

  // A drawn place is seldom at either end of the lift, where it's hardest.
  for middle in [lock.middle, 7400 + lock.middle % 200, 8400 + lock.middle % 200] {
    moved = Lock { ..lock, middle }
    errors = List.filled_by(10_000 / interval, i => moved.error_at(i * interval))
    shed = shed_with(interval, time => bend.speed_at(time) - moved.error_at(time))

    // The car's own speed is hidden during the lock. As in a corner, the edge of one may count.
    // That's measured from the steady speed, which a lock lowers by up to 0.2 s of the slowing.
    hidden = F64(bend.regained * (2 * lock.reach + interval)) / 1000.0
    edge = if errors.all(error => error < 7.0) { 7.0 } else { 2.0 + F64(bend.drop) / 5.0 }
    expect (shed - F64(bend.drop)).abs() <= hidden + edge
  }
}

test "a lock of any depth changes nothing, where the samples still show the lift's ends" {
  bend = Bend { drop: 18, regained: 6 }
  for at in 7000..=9000 by 100 {
    for speed in [0.0, 81.0, 150.0] {
      shed = shed_with(100, time => if time == at { speed } else { bend.speed_at(time) })
      expect (at, shed) == (at, if at == 8500 { 17.4 } else { 18.0 })
    }
  }
}

test "a shallow lock only counts at the bottom of a lift, where it may be a sharp apex" {
  bend = Bend { drop: 1, regained: 1 }
  (at, expected) = each((7900, 1.0), (8500, 4.0))
  expect shed_with(100, time => bend.speed_at(time) - if time == at { 3.0 } else { 0.0 })
    == expected
}

type Noise = Int where 0 <= it <= 8
type Depth = Int where 0 <= it <= 80
type Width = Int where 300 <= it <= 800

// The noise is in tenths of a km/h.
test "with no lock, a lift sheds just its first speed less its lowest" (
  bend: Bend,
  noise: Noise,
  seed: u64,
  depth: Depth,
  width: Width,
) {
  interval = each(2, 20, 100, 500)
  var rng = random.new(seed)
  speeds = List.filled_by(10_000 / interval + 1, i => {
    dip = if 7600 <= i * interval < 7600 + width { F64(depth) } else { 0.0 }
    bend.speed_at(i * interval) - dip + F64(noise) / 10.0 * (2.0 * rng.float() - 1.0)
  })

  during = speeds[7500 / interval..=8500 / interval]
  lowest = during.min_by(speed => speed) else panic("it has samples")

  // If a long dip is still falling steeply as it ends, a corner takes its last 0.2 s for a lock.
  // With noise, they can look like a shallow lock too.
  last_fall = F64(2 * bend.drop + 2 * noise) / 10.0
  expect (shed_with(interval, time => speeds[time / interval]) - (during[0] - lowest)).abs()
    <= if depth > 0 and last_fall >= (if noise > 0 { 2.0 } else { 4.0 }) { last_fall } else { 1e-6 }
}
