import ./corners
import ./helpers { Drive, dab_lap, one_lap }

// The lap has the speeds of `dab_lap`, whatever its pedals.
fn baseline_of(braking: [(Int, Int)], off: [(Int, Int)]) -> Baseline {
  drive = Drive { ..dab_lap(), braking, off }
  lap = one_lap(20_000, time => drive.reading(time))
  find(lap, corners.find_layout(lap))
}

fn Baseline.light_times(self) -> List<Int> { @light.map(each => Int(each.lift.from)) }

const dab = dab_lap().braking

test "a short dab is the last lift before its apex, so a bend's lift before it is light" {
  expect baseline_of(dab, [(2000, 3000)]).light_times() == [2000]
  expect baseline_of([], [(2000, 3000)]).light_times().is_empty()
}

test "a lift isn't light within 0.5 s of a corner's dab, but is beside a gear change" {
  expect baseline_of(dab, [(9000, 9600)]).light_times().is_empty()
  expect baseline_of(dab, [(2000, 3000), (3100, 3200)]).light_times() == [2000]
}

test "a light lift just after the apex doesn't take the return to full throttle" {
  found = baseline_of(dab, [(2000, 3000), (12_500, 13_100)])
  expect found.light_times() == [2000, 12_500] and found.lifts.size == 3
  expect found.corners[1]?.marks == baseline_of(dab, []).corners[1]?.marks
}

test "a light lift can bring the car to a stop at the apex" {
  drive = Drive {
    speeds: [(2000, 15.0), (3000, 0.0), (8000, 0.0), (12_000, 100.0), (15_000, 15.0)],
    off: [(2000, 4000), (5000, 6000)],
  }

  lap = one_lap(15_000, time => drive.reading(time))
  found = find(lap, corners.find_layout(lap))
  expect found.light_times() == [2000]
  expect found.corners.filter_map(corner => corner?.marks.lowest_speed) == [0.0]
}
