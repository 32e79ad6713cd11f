import ./helpers { one_lap, record }
import ./recording { Line, Reading }

// The car covers 10 m each second.
fn off_during(periods: [(Int, Int)], time: Int) -> Reading {
  is_off = periods.any(((from, to)) => from <= time < to)
  Reading { speed: 36.0, throttle: if is_off { 0.0 } else { 100.0 }, brake: 0.0 }
}

fn times(found: [Lift]) -> List<(Int, Int)> {
  found.filter(lift => not lift.is_brief()).map(lift => (Int(lift.from), Int(lift.to)))
}

test "a lift across the finish line is cut there, and each part has to be long enough" {
  session = record(6000, [], time => off_during([(2600, 3700), (5000, 7000)], time))
  expect times(find(session, 0, 3000)).is_empty()
    and times(find(session, 0, 3100)) == [(2600, 3100)]
  expect times(find(session, 2950, 5950)) == [(50, 750), (2050, 3000)]
}

test "a lift sheds its first speed less its lowest, counting a sample that ends it" {
  session = record(3000, [], time => Reading {
    ..off_during([(1000, 2000)], time),
    speed: if time == 1200 { 200.0 } else { 128.2 - F64(time - 1000) / 50.0 },
  })

  expect find(session, 0, each(3000, 2000)).map(lift => lift.shed) == [20 * km_h]
  expect find(session, 0, 1990).map(lift => lift.shed) == [18 * km_h]
}

// Returns when each light lift begins.
fn light_among(periods: [(Int, Int)], apexes: [Size] = [], shed: Int = 0) -> List<Int> {
  reference = one_lap(9000, time => off_during(periods, time))
  usual = reference.lifts.map(lift => Lift { ..lift, shed })
  find_light(reference.trace, usual, apexes).map(bend => Int(bend.lift.from))
}

test "a light lift sheds under 20 km/h" {
  expect light_among([(1000, 2000)], shed: 20 * km_h - 1) == [1000]
  expect light_among([(1000, 2000)], shed: 20 * km_h).is_empty()
}

test "a light lift is at least 0.5 s from the others" {
  expect light_among([(1000, 2000), (2500, 3000)]) == [1000, 2500]
  expect light_among([(1000, 2000), (2400, 3000), (3500, 4000)]) == [3500]
}

test "a light lift isn't the last to begin at or before an apex" {
  periods = [(1000, 2000), (3000, 4000), (6000, 7000)]
  expect light_among(periods, [each(30_000, 35_000, 59_999)]) == [1000, 6000]
  expect light_among(periods, [9999, 29_999, 90_000]) == [3000]
}

fn extra_in(usual: [(Int, Int)], apexes: [Size], gaps: [Gap] = []) -> List<BendLift> {
  reference = one_lap(9000, time => off_during(usual, time))
  lap = one_lap(9000, time => off_during([(3000, 4000)], time))
  find_bends(reference.trace, reference.lifts, [], lap.trace, lap.lifts, apexes, gaps)
}

test "two lifts don't overlap if one ends where the other begins" {
  expect extra_in([(2000, 3000), (4000, 5000)], []).size == 1
  expect extra_in([each((2000, 3100), (3900, 5000), (3200, 3800), (0, 9000))], []).is_empty()
}

test "a lift covers an apex that's at either of its ends" {
  expect extra_in([], [29_999, 40_001]).size == 1
  expect extra_in([], [10_000, each(30_000, 35_000, 40_000), 80_000]).is_empty()
}

test "a lift touches a gap that's in it or at either of its ends" {
  apart = [Gap { from: 4100, to: 5000 }, Gap { from: 2000, to: 2900 }]
  expect not extra_in([], [], apart)[0].touches_gap
  (from, to) = each((2000, 3000), (3500, 3500), (4000, 5000))
  expect extra_in([], [], apart + [Gap { from, to }])[0].touches_gap
}
