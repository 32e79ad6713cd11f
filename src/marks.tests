import ./corners
import ./helpers {
  Drive, Lock, add_crossing, add_sample, coasting, file_of, is_within, one_lap, opened, plain_lap,
  ramp,
}
import ./laps { Lap }
import ./recording { Reading, Recording, Sample }
import ./screens { marks_of, rows_of, screen_of, table_of, zoom_of }

// The car slows from 5 s, and is slowest at 8 s.
fn usual_speed(time: Int) -> F64 {
  ramp([(0, 150.0), (5000, 200.0), (8000, 80.0), (15_000, 200.0)], time)
}

type Driven { trace: Trace, site: Site, marks: Marks }

// Each pedal is fully down during its periods.
fn drive(brake: [(Int, Int)], throttle: [(Int, Int)], locks_at: Int? = none) -> Driven {
  lap = one_lap(15_000, time => Reading {
    speed: if locks_at == time { 10.0 } else { usual_speed(time) },
    throttle: if is_within(throttle, time) { 100.0 } else { 0.0 },
    brake: if is_within(brake, time) { 100.0 } else { 0.0 },
  })

  mark_only_corner(lap)
}

fn mark_only_corner(lap: Lap) -> Driven {
  [_, section] = corners.find_layout(lap).sections else panic("it has one corner")
  site = Site.of(lap.trace, section, []) else panic("the second section is the corner")
  Driven { trace: lap.trace, site, marks: find(lap.trace, site, []) else panic("it has samples") }
}

fn Driven.at(self, time: Size) -> Onset { :at(@trace.point_at_time(time).position) }

test "a corner's three marks are at the samples that show them" {
  lap = drive([(5000, 7800)], [(0, 5000), (9000, 16_000)])
  expect lap.marks.braking == lap.at(5000) and lap.marks.full_throttle == lap.at(9000)
  expect Onset.at(lap.marks.lowest_at) == lap.at(8000) and lap.marks.lowest_speed == 80.0
}

test "a tap on the straight, or a second press, isn't the braking point" {
  lap = drive([(2000, 2200), (4800, 6000), (6300, 7800)], [])
  expect lap.marks.braking == lap.at(4800)
}

// The brake is down for `length` samples, after `wait` with it up. The throttle is full, except at
// the sample that's `lifted_at` from the start of the press, which may be outside it.
type Wait = Int where 1 <= it <= 12
type Length = Int where 1 <= it <= 12
type Offset = Int where -1 <= it <= 12
data DrawnPress { wait: Wait, length: Length, lifted_at: Offset? }
type Presses = List<DrawnPress> where it.size <= 6

test "the braking point is the first press that isn't all at full throttle, or else the last" (
  presses: Presses,
) {
  var brake = List<(Int, Int)>(), lifted = List<Int>(), free = 4000
  for press in presses {
    from = free + press.wait * 100
    free = from + press.length * 100
    brake.push((from, free))
    if press.lifted_at is some(offset) { lifted.push(from + offset * 100) }
  }

  times = List.filled_by(151, i => i * 100).filter(time => not lifted.has(time))
  lap = drive(brake, times.map(time => (time, time + 100)))

  // The top speed ends at 5.1 s. A press at the lowest speed itself doesn't come before it.
  var counted = brake.filter(((from, to)) => to > 5100 and from <= 8000)

  // The car is never faster than in a press that ends there, so that can be the first of two goes.
  // By itself, it has to be off the throttle as the speed begins to fall.
  if brake.first_where(((_, to)) => to == 5100) is some(press) {
    is_go = lifted.any(time => press.0 <= time < 5100) and not counted.is_empty()
    if is_go or lifted.has(5000) { counted.insert(0, press) }
  }

  chosen = counted.first_where(((from, to)) => {
    lifted.any(time => from <= time < to) or not counted.any(later => from < later.0 < 8000)
  })

  expect lap.marks.braking == if chosen is some((from, _)) { lap.at(from) } else { :absent }
}

test "the braking in an extra lift isn't a later press that would count" {
  found = with_extra([(5500, 5700), (6500, 7000)], [(0, 6500), (7000, 16_000)], [(6500, 7000)])
  expect found.braking == drive([(5500, 5700)], []).marks.braking
}

test "a blip or a stab isn't the return to full throttle, and a gear change doesn't move it" {
  lap = drive([], [(6000, 6500), (8200, 8400), (9000, 11_000), (11_100, 16_000)])
  expect lap.marks.full_throttle == lap.at(9000)
}

test "a timing line doesn't show that the throttle was held until then" {
  is_sample = each(false, true)
  points = [(0, 100.0, true), (400, 100.0, is_sample), (500, 0.0, true)].map(row => Point {
    time: row.0,
    position: row.0,
    reading: Reading { speed: 3.6, throttle: row.1, brake: 0.0 },
    is_sample: row.2,
  })

  expect holds_full_throttle(points) == is_sample
}

test "full throttle may come before the lowest speed" {
  lap = drive([], [(0, 5000), (7700, 16_000)])
  expect lap.marks.full_throttle == lap.at(7700)
}

test "a locked wheel isn't the lowest speed" {
  expect drive([], [], locks_at: 6000).marks.lowest_speed == 80.0
}

test "a wheel that locks just before the apex isn't the lowest speed" {
  expect 80.0 <= drive([], [], locks_at: 7900).marks.lowest_speed < 82.0
}

test "wherever a wheel locks, the lowest speed is the car's own" (lock: Lock) {
  interval = each(2, 5, 20, 100)
  var session = Recording.new(), deepest = 0.0
  for time in 0..=15_000 by interval {
    // Unlike `usual_speed`, this is rounded at the bottom, as a car's is.
    real = min(80.0 + 10.0 * (F64(time - 8000) / 1000.0).powi(2), 200.0)
    add_sample(edit session, Sample { time, reading: coasting(real - lock.error_at(time)) })
    if lock.error_at(time) > deepest { deepest = lock.error_at(time) }
  }

  for time in [0, 15_000] { add_crossing(edit session, time, :finish) }
  found = mark_only_corner(laps.split(session)[0]).marks

  // The viewer calls anything under 2 km/h the same. If the samples catch only the edge of a lock,
  // it can pass for a sharp apex, which may be 5 km/h under the steady speed.
  expect (if deepest < 7.0 { 75.0 } else { 78.0 }) <= found.lowest_speed < 82.0
}

test "a pedal that's never pressed, or never released, has no mark" {
  untouched = drive([], []).marks
  expect untouched.braking == :absent and untouched.full_throttle == :absent
  held = drive([(0, 16_000)], [(0, 16_000)]).marks
  expect held.braking == :already and held.full_throttle == :already
}

test "whatever the pedals do, a mark is at a sample where its pedal goes down" (
  brake: List<(u8, u8)>,
  throttle: List<(u8, u8)>,
) {
  lap = drive(
    brake.map(((from, length)) => (Int(from) * 60, Int(from) * 60 + Int(length) * 10)),
    throttle.map(((from, length)) => (Int(from) * 60, Int(from) * 60 + Int(length) * 10)),
  )
  points = lap.trace.points
  if lap.marks.braking is :at(position) {
    index = lap.trace.index_at(position)
    expect points[index - 1].reading.brake == 0.0 and points[index].reading.brake == 100.0
    expect position <= lap.marks.lowest_at
  }

  if lap.marks.full_throttle is :at(position) {
    index = lap.trace.index_at(position)
    expect points[index - 1].reading.throttle == 0.0 and points[index].reading.throttle == 100.0
  }
}

// The corner's marks for a lap with these pedals, given that its lifts in `extra` are extra ones.
fn with_extra(brake: [(Int, Int)], throttle: [(Int, Int)], extra: [(Int, Int)]) -> Marks {
  Driven { trace: lap, site, .. } = drive(brake, throttle)
  find(lap, site, extra.map(((from, to)) => ClassifiedLift {
    lift: Lift { from, to, is_braked: true, shed: 0 },
    start: lap.position_at(from),
    end: lap.position_at(to),
    kind: :extra,
  })) else panic("it has samples")
}

test "full throttle needn't be held if it's an extra lift that cuts it short" {
  found = with_extra([(5000, 7800)], [(0, 5000), (9000, 9100), (10_000, 16_000)], [(9100, 10_000)])
  expect found == drive([(5000, 7800)], [(0, 5000), (9000, 16_000)]).marks
}

test "a brake that's held from an extra lift into the corner has no braking point" {
  found = with_extra([(3000, 7800)], [(0, 3000), (4900, 5000), (9000, 16_000)], [(3000, 4900)])
  expect found.braking == :already
}

test "an extra lift from the line to past the corner's entry doesn't take its braking point" {
  found = with_extra([(0, 5500), (6000, 7800)], [(5500, 6000), (9000, 16_000)], [(0, 5500)])
  expect found == drive([(6000, 7800)], [(0, 6000), (9000, 16_000)]).marks
}

test "a brake that's held from before an extra lift into the corner has no braking point" {
  found = with_extra([(2800, 7800)], [(0, 3000), (4900, 5000), (9000, 16_000)], [(3000, 4900)])
  expect found.braking == :already
}

// It brakes for the last second of the lap, and for the first.
fn across_the_line(end: Int) -> Drive {
  Drive {
    speeds: [(0, 144.0), (1000, 108.0), (5000, 180.0), (end - 1000, 180.0), (end, 144.0)],
    braking: [(0, 1000), (end - 1000, end)],
  }
}

test "in a corner across the finish line, both laps are already braking" {
  app = opened(file_of([across_the_line(40_000), across_the_line(40_100)]))
  expect table_of(app) == ["Turn 1 +0.094 much the same", "Finish +0.006"]
  alike = "already braking 108.0 km/h at 35 m 35 m"
  expect marks_of(screen_of(app, "\r")) == [alike, alike]
}

fn two_corners(end: Int) -> Drive {
  var lap = plain_lap([(25_000, 180.0), (27_000, 108.0), (31_000, 180.0)], end)
  lap.braking.push((25_000, 27_000))
  lap
}

test "a lap that never gets back to full throttle has no mark for it" {
  eased = Drive { ..two_corners(40_100), off: [(12_000, 25_000)], eased_to: 90.0 }
  app = opened(file_of([two_corners(40_000), eased]))
  expect table_of(app)[1] == "Turn 1 +0.036 no full throttle"
  expect table_of(app, "lr")[1] == "Turn 1 -0.036 reached full throttle"
  zoomed = zoom_of(app)
  expect marks_of(zoomed)[1].ends_with("not reached")
  expect rows_of(zoomed).has("Lap 2 B L")
}

test "a corner that the reference takes flat out has the marks of a lap that brakes for it" {
  speeds: List<(Int, F64)> = [(10_000, 180.0), (12_000, 162.0), (16_000, 180.0)]
  app = opened(file_of([
    Drive { speeds: speeds + [(40_000, 180.0)] },
    Drive { speeds: speeds + [(40_100, 180.0)], braking: [(10_000, 12_000)] },
  ]))

  expect table_of(app)[1] == "Turn 1 +0.078 extra braking, lifted"
  expect marks_of(zoom_of(app))
    == ["no braking 162.0 km/h at 595 m no lift", "499 m 162.0 km/h at 594 m 594 m"]
}
