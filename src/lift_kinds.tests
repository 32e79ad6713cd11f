// Returns when each light lift begins.
import ./helpers { off_during, one_lap }
import ./sections { Corner }

fn light_among(periods: [(Int, Int)], apexes: [Size] = [], shed: Int = 0) -> List<Int> {
  reference = one_lap(9000, time => off_during(periods, time))
  usual = reference.lifts.map(lift => Lift { ..lift, shed })
  find_light(reference.trace, usual, apexes).map(each => Int(each.lift.from))
}

test "a light lift sheds under 20 km/h" {
  expect light_among([(1000, 2000)], shed: 20 * km_h - 1) == [1000]
  expect light_among([(1000, 2000)], shed: 20 * km_h).is_empty()
}

test "a light lift is at least 0.5 s from the others" {
  expect light_among([(1000, 2000), (2500, 3000)]) == [1000, 2500]
  expect light_among([(1000, 2000), (2400, 3000), (3500, 4000)]) == [3500]
}

test "a light lift isn't the last to begin at or before an apex" {
  periods = [(1000, 2000), (3000, 4000), (6000, 7000)]
  expect light_among(periods, [each(30_000, 35_000, 59_999)]) == [1000, 6000]
  expect light_among(periods, [9999, 29_999, 90_000]) == [3000]
}

// Each corner's section starts at its apex, so no lift is its own.
fn extra_in(usual: [(Int, Int)], apexes: [Size], gaps: [Gap] = []) -> List<ClassifiedLift> {
  reference = one_lap(9000, time => off_during(usual, time))
  lap = one_lap(9000, time => off_during([(3000, 4000)], time))
  var layout = Layout.new(reference.trace.length())
  for index, apex in apexes {
    corner = Corner { number: index + 1, approach: 0, entry: apex, apex, exit_end: apex }
    layout.begin(apex, :corner(corner))
  }

  classify(reference.trace, reference.lifts, [], lap.trace, lap.lifts, layout, gaps)
}

test "two lifts don't overlap if one ends where the other begins" {
  expect extra_in([(2000, 3000), (4000, 5000)], []).size == 1
  expect extra_in([each((2000, 3100), (3900, 5000), (3200, 3800), (0, 9000))], []).is_empty()
}

test "a lift covers an apex that's at either of its ends" {
  expect extra_in([], [29_999, 40_001]).size == 1
  expect extra_in([], [10_000, each(30_000, 35_000, 40_000), 80_000]).is_empty()
}

test "a lift touches a gap that's in it or at either of its ends" {
  apart = [Gap { from: 4100, to: 5000 }, Gap { from: 2000, to: 2900 }]
  expect not extra_in([], [], apart)[0].touches_gap
  (from, to) = each((2000, 3000), (3500, 3500), (4000, 5000))
  expect extra_in([], [], apart + [Gap { from, to }])[0].touches_gap
}
