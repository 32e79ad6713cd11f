import ./corners
import ./helpers {
  Drive, Lock, add_crossing, add_sample, coasting, file_of, is_within, one_lap, opened, ramp,
}
import ./laps { Lap }
import ./recording { Reading, Recording, Sample }
import ./screens { marks_of, screen_of, table_of, zoom_of }

// The car slows from 5 s, and is slowest at 8 s.
fn usual_speed(time: Int) -> F64 {
  ramp([(0, 150.0), (5000, 200.0), (8000, 80.0), (15_000, 200.0)], time)
}

pub data Driven { trace: Trace, site: Site, marks: Marks }

// Each pedal is fully down during its periods.
pub fn drive(brake: [(Int, Int)], throttle: [(Int, Int)], locks_at: Int? = none) -> Driven {
  lap = one_lap(15_000, time => Reading {
    speed: if locks_at == time { 10.0 } else { usual_speed(time) },
    throttle: if is_within(throttle, time) { 100.0 } else { 0.0 },
    brake: if is_within(brake, time) { 100.0 } else { 0.0 },
  })

  mark_only_corner(lap)
}

pub fn mark_only_corner(lap: Lap) -> Driven {
  [_, section] = corners.find_layout(lap).sections else panic("it has one corner")
  site = Site.of(lap.trace, section, []) else panic("the second section is the corner")
  Driven { trace: lap.trace, site, marks: find(lap.trace, site, []) else panic("it has samples") }
}

pub fn Driven.at(self, time: Size) -> Onset { :at(@trace.point_at_time(time).position) }

test "a corner's three marks are at the samples that show them" {
  lap = drive([(5000, 7800)], [(0, 5000), (9000, 16_000)])
  expect lap.marks.braking == lap.at(5000) and lap.marks.full_throttle == lap.at(9000)
  expect Onset.at(lap.marks.lowest_at) == lap.at(8000) and lap.marks.lowest_speed == 80.0
}

test "a locked wheel isn't the lowest speed" {
  expect drive([], [], locks_at: 6000).marks.lowest_speed == 80.0
}

test "a wheel that locks just before the apex isn't the lowest speed" {
  expect 80.0 <= drive([], [], locks_at: 7900).marks.lowest_speed < 82.0
}

test "wherever a wheel locks, the lowest speed is the car's own" (lock: Lock) {
  interval = each(2, 5, 20, 100)
  var session = Recording.new(), deepest = 0.0
  for time in 0..=15_000 by interval {
    // Unlike `usual_speed`, this is rounded at the bottom, as a car's is.
    real = min(80.0 + 10.0 * (F64(time - 8000) / 1000.0).powi(2), 200.0)
    add_sample(edit session, Sample { time, reading: coasting(real - lock.error_at(time)) })
    if lock.error_at(time) > deepest { deepest = lock.error_at(time) }
  }

  for time in [0, 15_000] { add_crossing(edit session, time, :finish) }
  found = mark_only_corner(laps.split(session)[0]).marks

  // The viewer calls anything under 2 km/h the same. If the samples catch only the edge of a lock,
  // it can pass for a sharp apex, which may be 5 km/h under the steady speed.
  expect (if deepest < 7.0 { 75.0 } else { 78.0 }) <= found.lowest_speed < 82.0
}

test "a pedal that's never pressed, or never released, has no mark" {
  untouched = drive([], []).marks
  expect untouched.braking == :absent and untouched.full_throttle == :absent
  held = drive([(0, 16_000)], [(0, 16_000)]).marks
  expect held.braking == :already and held.full_throttle == :already
}

test "whatever the pedals do, a mark is at a sample where its pedal goes down" (
  brake: List<(u8, u8)>,
  throttle: List<(u8, u8)>,
) {
  lap = drive(
    brake.map(((from, length)) => (Int(from) * 60, Int(from) * 60 + Int(length) * 10)),
    throttle.map(((from, length)) => (Int(from) * 60, Int(from) * 60 + Int(length) * 10)),
  )
  points = lap.trace.points
  if lap.marks.braking is :at(position) {
    index = lap.trace.index_at(position)
    expect points[index - 1].reading.brake == 0.0 and points[index].reading.brake == 100.0
    expect position <= lap.marks.lowest_at
  }

  if lap.marks.full_throttle is :at(position) {
    index = lap.trace.index_at(position)
    expect points[index - 1].reading.throttle == 0.0 and points[index].reading.throttle == 100.0
  }
}

// The corner's marks for a lap with these pedals, given that its lifts in `extra` are extra ones.
pub fn with_extra(brake: [(Int, Int)], throttle: [(Int, Int)], extra: [(Int, Int)]) -> Marks {
  Driven { trace: lap, site, .. } = drive(brake, throttle)
  find(lap, site, extra.map(((from, to)) => ClassifiedLift {
    lift: Lift { from, to, is_braked: true, shed: 0 },
    start: lap.position_at(from),
    end: lap.position_at(to),
    kind: :extra,
  })) else panic("it has samples")
}

// It brakes for the last second of the lap, and for the first.
fn across_the_line(end: Int) -> Drive {
  Drive {
    speeds: [(0, 144.0), (1000, 108.0), (5000, 180.0), (end - 1000, 180.0), (end, 144.0)],
    braking: [(0, 1000), (end - 1000, end)],
  }
}

test "in a corner across the finish line, both laps are already braking" {
  app = opened(file_of([across_the_line(40_000), across_the_line(40_100)]))
  expect table_of(app) == ["Turn 1 +0.094 much the same", "Finish +0.006"]
  alike = "already braking 108.0 km/h at 35 m 35 m"
  expect marks_of(screen_of(app, "\r")) == [alike, alike]
}

test "a corner that the reference takes flat out has the marks of a lap that brakes for it" {
  speeds: List<(Int, F64)> = [(10_000, 180.0), (12_000, 162.0), (16_000, 180.0)]
  app = opened(file_of([
    Drive { speeds: speeds + [(40_000, 180.0)] },
    Drive { speeds: speeds + [(40_100, 180.0)], braking: [(10_000, 12_000)] },
  ]))

  expect table_of(app)[1] == "Turn 1 +0.078 extra braking, lifted"
  expect marks_of(zoom_of(app))
    == ["no braking 162.0 km/h at 595 m no lift", "499 m 162.0 km/h at 594 m 594 m"]
}
