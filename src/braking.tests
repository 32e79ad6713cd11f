// Which press of the brake is the braking point.
import ./helpers { Drive, app_of }
import ./marks { drive, with_extra }
import ./screens { braking_points, table_of, zoom_of }

// It slows by 7.2 km/h at full throttle from 3 s, and brakes for Turn 1 at 502 m.
const uphill_lap = Drive {
  speeds: [
    (3000, 180.0),
    (5000, 172.8),
    (10_300, 172.8),
    (12_300, 108.0),
    (16_300, 180.0),
    (40_300, 180.0),
  ],
  braking: [(10_300, 12_300)],
}

test "a tap of the brake up a hill isn't the braking point, in either lap" {
  tapping = Drive { ..uphill_lap, taps: [(7000, 7200)] }
  (lap, reference) = each((tapping, uphill_lap), (uphill_lap, tapping))
  expect table_of(app_of(lap, reference))[1] == "Turn 1 0.000 much the same"
  expect braking_points(zoom_of(app_of(lap, reference))) == ["502 m", "502 m"]
}

test "a press at full throttle that runs on into the braking is the braking point" {
  lap = Drive { ..uphill_lap, taps: [(10_100, 10_300)] }
  expect table_of(app_of(lap, uphill_lap))[1] == "Turn 1 0.000 braked 10 m earlier"
}

test "a corner that's braked for in two goes keeps the first as its braking point" {
  first: List<(Int, F64)> = [(6000, 180.0), (8000, 144.0), (10_500, 144.0)]
  reference = Drive {
    speeds: first + [(12_500, 108.0), (16_500, 180.0), (40_900, 180.0)],
    braking: [(6000, 8000), (10_500, 12_500)],
  }

  earlier: List<(Int, F64)> = [(5200, 180.0), (7200, 144.0), (10_700, 144.0)]
  lap = Drive {
    speeds: earlier + [(12_700, 108.0), (16_700, 180.0), (41_100, 180.0)],
    braking: [(5200, 7200), (10_700, 12_700)],
  }

  expect table_of(app_of(lap, reference))[1] == "Turn 1 +0.200 braked 40 m earlier"
}

fn two_goes(between: F64) -> Drive {
  first: List<(Int, F64)> = [(8000, 150.0), (10_000, 180.0), (10_300, 170.0), (11_000, between)]
  Drive {
    speeds: first + [(12_500, between), (14_000, 108.0), (18_000, 150.0), (40_000, 150.0)],
    off: [(10_300, 12_500)],
    eased_to: 60.0,
    braking: [(10_000, 10_300), (12_500, 14_000)],
  }
}

test "two laps that brake at the same spot, in two goes, have the same braking point" {
  (reference, lap) = (two_goes(174.0), two_goes(175.0))
  expect braking_points(zoom_of(app_of(lap, reference))) == ["425 m", "425 m"]
  expect table_of(app_of(lap, reference))[1].ends_with("much the same")
}

test "a tap on the straight, or a second press, isn't the braking point" {
  lap = drive([(2000, 2200), (4800, 6000), (6300, 7800)], [])
  expect lap.marks.braking == lap.at(4800)
}

// The brake is down for `length` samples, after `wait` with it up. The throttle is full, except at
// the sample that's `lifted_at` from the start of the press, which may be outside it.
type Wait = Int where 1 <= it <= 12
type Length = Int where 1 <= it <= 12
type Offset = Int where -1 <= it <= 12
data DrawnPress { wait: Wait, length: Length, lifted_at: Offset? }
type Presses = List<DrawnPress> where it.size <= 6

test "the braking point is the first press that isn't all at full throttle, or else the last" (
  presses: Presses,
) {
  var brake = List<(Int, Int)>(), lifted = List<Int>(), free = 4000
  for press in presses {
    from = free + press.wait * 100
    free = from + press.length * 100
    brake.push((from, free))
    if press.lifted_at is some(offset) { lifted.push(from + offset * 100) }
  }

  times = List.filled_by(151, i => i * 100).filter(time => not lifted.has(time))
  lap = drive(brake, times.map(time => (time, time + 100)))

  // The top speed ends at 5.1 s. A press at the lowest speed itself doesn't come before it.
  var counted = brake.filter(((from, to)) => to > 5100 and from <= 8000)

  // The car is never faster than in a press that ends there, so that can be the first of two goes.
  // By itself, it has to be off the throttle as the speed begins to fall.
  if brake.first_where(((_, to)) => to == 5100) is some(press) {
    is_go = lifted.any(time => press.0 <= time < 5100) and not counted.is_empty()
    if is_go or lifted.has(5000) { counted.insert(0, press) }
  }

  chosen = counted.first_where(((from, to)) => {
    lifted.any(time => from <= time < to) or not counted.any(later => from < later.0 < 8000)
  })

  expect lap.marks.braking == if chosen is some((from, _)) { lap.at(from) } else { :absent }
}

test "the braking in an extra lift isn't a later press that would count" {
  found = with_extra([(5500, 5700), (6500, 7000)], [(0, 6500), (7000, 16_000)], [(6500, 7000)])
  expect found.braking == drive([(5500, 5700)], []).marks.braking
}

test "a brake that's held from an extra lift into the corner has no braking point" {
  found = with_extra([(3000, 7800)], [(0, 3000), (4900, 5000), (9000, 16_000)], [(3000, 4900)])
  expect found.braking == :already
}

test "a brake that's held from before an extra lift into the corner has no braking point" {
  found = with_extra([(2800, 7800)], [(0, 3000), (4900, 5000), (9000, 16_000)], [(3000, 4900)])
  expect found.braking == :already
}

test "an extra lift from the line to past the corner's entry doesn't take its braking point" {
  found = with_extra([(0, 5500), (6000, 7800)], [(5500, 6000), (9000, 16_000)], [(0, 5500)])
  expect found == drive([(6000, 7800)], [(0, 6000), (9000, 16_000)]).marks
}
