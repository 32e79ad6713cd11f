// Tells a locked wheel from the car's own slowing. Any moment in which the logged speed is too slow
// counts as a lock, whatever caused it. Depths are in km/h.
import ./trace { Point, Trace, steadying_ms }

// A sample that's no more than this much too slow may be a sharp apex, and not a locked wheel.
const min_lock_depth = 4.0

// Away from an apex, one that's no more than this much too slow may still be the sensor's noise.
const min_shallow_depth = 2.0

// Beside a lock, even this much is taken for its edge.
const min_edge_depth = 0.5

pub fn is_locked(trace: Trace, point: Point) -> Bool { is_too_slow(trace, point, min_lock_depth) }

// A sharp apex is under the steady speed too, but the slope on each side leads down to it.
fn is_too_slow(trace: Trace, point: Point, depth: F64) -> Bool {
  ceiling = point.reading.speed + depth
  slopes_to(trace, point).any(speed => speed > ceiling) and trace.steady_speed(point.time) > ceiling
}

// Returns the speed that the slope on each side of this point leads to.
fn slopes_to(trace: Trace, point: Point) -> [F64; 2] {
  [slope_to(trace, point.time, -steadying_ms), slope_to(trace, point.time, steadying_ms)]
}

fn slope_to(trace: Trace, time: Size, step: Int) -> F64 {
  2.0 * speed_at(trace, time + step) - speed_at(trace, time + 2 * step)
}

// Past either end of the lap, it's the speed on the line.
fn speed_at(trace: Trace, time: Int) -> F64 {
  trace.point_at_time(time.clamp(0, trace.duration())).reading.speed
}

// Returns the times of the points to leave out of what a lift from `from` to `to` sheds, some of
// which may be just outside it. As in a corner, a shallow lock counts if it's at the bottom.
pub fn around(trace: Trace, from: Size, to: Size) -> Set<Int> {
  points = between(trace, from, to)
  if not may_be_misread(trace, points) { return Set() }

  bottom = points.min_by(point => trace.steady_speed(point.time))?.time else panic("it has a lock")
  nearby = between(trace, from - steadying_ms, to + steadying_ms)
  locks = nearby.filter(point => is_locked(trace, point))
  Set.of(nearby.filter_map(point => {
    next_lock = locks.get(locks.partition_point(lock => lock.time < point.time - steadying_ms))
    is_left_out = if next_lock is some(lock) and lock.time <= point.time + steadying_ms {
      is_too_slow(trace, point, min_edge_depth)
    } else {
      (point.time - bottom).abs() > steadying_ms and is_shallow_lock(trace, point)
    }

    if is_left_out { Int(point.time) } else { none }
  }))
}

// Whether a sample that decides what's shed is too slow. It would be slow to look at every one.
fn may_be_misread(trace: Trace, points: [Point]) -> Bool {
  [
    points.first_where(point => point.is_sample),
    points.last_where(point => point.is_sample),
    points.min_by(point => (not point.is_sample, point.reading.speed)),
  ].any(each => each is some(point) and is_too_slow(trace, point, min_shallow_depth))
}

// The end of a longer fall is only under the slope on one side.
fn is_shallow_lock(trace: Trace, point: Point) -> Bool {
  slopes_to(trace, point).all(speed => speed > point.reading.speed + min_shallow_depth)
    and is_too_slow(trace, point, min_shallow_depth)
}

fn between(trace: Trace, from: Int, to: Int) -> [Point] {
  trace.points[trace.index_at_time(from)..trace.index_at_time(to + 1)]
}
