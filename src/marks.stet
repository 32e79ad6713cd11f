// Finds how a lap took a corner: where it braked, was slowest and got back to full throttle.
import ./wheel_locks
import ./lift_kinds { ClassifiedLift }
import ./lifts { Lift }
import ./own_dip { Landmarks, OwnDip, min_change, min_straight_ms }
import ./sections { Corner, Section }
import ./speed_shape { end_of_top_speed }
import ./trace { Point, Trace, steadying_ms }

part mark_search, braking

// A shorter stab, such as the blip of a downshift, isn't a return to full throttle.
const full_throttle_hold_ms = 300

// Where a pedal went down. With `already`, it had been down since before the corner.
pub type Onset = at(Size) | already | absent

pub fn Onset.position(self) -> Size? {
  if self is :at(position) { position } else { none }
}

pub data Marks { braking: Onset, lowest_at: Size, lowest_speed: F64, full_throttle: Onset }

// Whether each mark is at a point that shows it.
pub spec fn are_shown(found: Marks, points: [Point]) -> Bool {
  is_braking_point(found.braking, points)
    and is_throttle_point(found.full_throttle, points)
    and any point in points {
      point.is_sample
        and point.position == found.lowest_at
        and identical(point.reading.speed, found.lowest_speed)
    }
}

spec fn is_braking_point(mark: Onset, points: [Point]) -> Bool {
  :at(position) = mark else return true
  any i in 1..points.size {
    points[i].position == position
      and points[i].reading.brake >= 5.0
      and not (points[i - 1].reading.brake >= 5.0)
  }
}

spec fn is_throttle_point(mark: Onset, points: [Point]) -> Bool {
  :at(position) = mark else return true
  any i in 1..points.size {
    points[i].position == position
      and points[i].reading.throttle >= 95.0
      and not (points[i - 1].reading.throttle >= 95.0)
  }
}

// `classified` has the lap's lifts that have a kind, and `last_lowest` is the track position where
// it was slowest in the corner before. A lap with no samples has no marks.
pub fn find(
  trace: Trace,
  site: Site,
  classified: [ClassifiedLift],
  last_lowest: Size = 0,
) -> Marks? {
  claim if result is some(found) { are_shown(found, trace.points) }
  claim (result is none) == every point in trace.points { not point.is_sample }

  search = Search.new(trace, site, classified, last_lowest)
  dip = find_dip(search)
  slowest_sample = try trace.sample_near(dip.bottom)
  Marks {
    braking: braking_point(search, dip),
    lowest_at: slowest_sample.position,
    lowest_speed: slowest_sample.reading.speed,
    full_throttle: return_to_full_throttle(search, dip),
  }
}

fn is_braking(point: Point) -> Bool { point.reading.is_braking() }
fn is_full_throttle(point: Point) -> Bool { point.reading.is_full_throttle() }

type Pedals = throttle_only | both | lifted

fn pedals(point: Point) -> Pedals {
  if not is_full_throttle(point) {
    :lifted
  } else if is_braking(point) {
    :both
  } else {
    :throttle_only
  }
}

// The steady speed says roughly where the car was slowest, and the samples near there say exactly.
fn find_dip(search: Search) -> OwnDip {
  (trace, site) = (search.trace, search.site)
  (start_index, end_index) = (search.index_at(site.start), search.index_at(site.end))
  apex_index = search.index_at(site.corner.apex)
  var from = search.first_index, entry_index = search.index_at(site.corner.entry), to = end_index

  // The car is still slow when an earlier lift ends, so start from the best speed that it regains.
  // If it stopped at the apex, the lift may end after it got there.
  if search.earlier.last() is some(earlier) {
    latest = search.turn_in_index()
    resumed = min(trace.index_at_time(earlier.lift.to), latest)
    entry_index = max(entry_index, fastest_point(trace, resumed, latest))

    // The lap's own dip may come before that best speed.
    settled = settled_after(trace, earlier.lift, latest)
    braked = settled + (trace.points[settled..latest].find_where(is_braking) else latest - settled)
    from = max(
      from,
      fastest_point(trace, settled, if settled < start_index { start_index } else { braked }),
    )
  }

  // The steady speed looks ahead, and mustn't see a later lift.
  if search.last_index < trace.points.size - 1 {
    clear = trace.index_at_time(trace.points[search.last_index].time - steadying_ms)
    to = min(to, max(clear, apex_index))
  }

  rough = own_dip.find(trace.points[from..=to], trace.steady_speeds(from, to), Landmarks {
    start: max(start_index - from, 0),
    entry: max(entry_index - from, 0),
    apex: apex_index - from,
    straight: start_of_straight(trace, apex_index, to) - from,
  })

  (first, time) = (from + rough.first, trace.points[from + rough.bottom].time)
  bottom = first + slowest_near(trace, trace.points[first..=end_index], time)
  OwnDip { first, dab: rough.dab.map(dab => Size(from + dab)), bottom }
}

fn fastest_point(trace: Trace, first: Size, last: Size) -> Size {
  first
    + (trace.steady_speeds(first, last).find_min_by(speed => -speed) else panic("it has the last"))
}

// A lap may never regain its speed, but it has left the corner once it has been on the throttle
// only for long enough since the apex, and has stopped slowing.
fn start_of_straight(trace: Trace, apex: Size, latest: Size) -> Size {
  var index = apex, throttle_only_ms = 0
  while index < latest and throttle_only_ms <= own_dip.min_straight_ms {
    point = trace.points[index]
    if point.reading.is_throttle_only() {
      throttle_only_ms += trace.points[index + 1].time - point.time
    }

    index += 1
  }

  time = trace.points[index].time
  is_slowing = trace.steady_speed(time) < trace.steady_speed(max(time - settling_ms, 0))
  if is_slowing { end_of_slowing(trace, index, latest) } else { index }
}

// Returns the index of the slowest of the points that are near this time. If a wheel locked there,
// no speed under the steady one is trusted. The edge of a lock looks like any other sample, so one
// is looked for further out.
fn slowest_near(trace: Trace, points: [Point], time: Size) -> Size {
  (first, past) = within(points, time, 2 * steadying_ms)
  has_lock = points[first..past].any(point => wheel_locks.is_locked(trace, point))
  least = if has_lock { trace.steady_speed(time) } else { 0.0 }
  (from, to) = within(points, time, steadying_ms)
  slowest =
    points[from..to].find_min_by(point => (point.reading.speed < least, point.reading.speed))
  from + (slowest else panic("there's a point at that time"))
}

// Returns the range of the points that are at most `reach` from this time.
fn within(points: [Point], time: Size, reach: Size) -> (Size, Size) {
  first = points.partition_point(point => point.time < time - reach)
  (first, points.partition_point(point => point.time <= time + reach))
}

fn return_to_full_throttle(search: Search, dip: OwnDip) -> Onset {
  claim is_throttle_point(result, search.trace.points)

  for index in dip.bottom..=max(search.index_at(search.site.corner.exit_end), dip.bottom) {
    if holds_full_throttle(search.trace.points[index..=search.last_index]) {
      return onset(
        search.trace.points,
        min(search.index_at(search.site.corner.entry), dip.first),
        index,
        is_full_throttle,
        search.ignored,
      )
    }
  }

  :absent
}

// Whether the throttle is full from the first of these points, for long enough or to the last.
fn holds_full_throttle(points: [Point]) -> Bool {
  for point in points {
    if not is_full_throttle(point) { return false }
    if point.is_sample and point.time - points[0].time >= full_throttle_hold_ms { break }
  }

  true
}

// Returns where the pedal went down, given that it's down at `last`. It looks back as far as
// `first`, and passes over the `ignored` periods.
fn onset(
  points: [Point],
  first: Size,
  last: Size,
  is_down: fn(Point) -> Bool,
  ignored: [Period],
) -> Onset {
  claim if result is :at(position) {
    any i in 1..points.size {
      points[i].position == position and is_down(points[i]) and not is_down(points[i - 1])
    }
  }

  up = points[first..=last].find_last_where(
    point => not is_down(point) and not is_during(ignored, point)
  ) else return :already
  down = points[first + up..=last].find_where(is_down) else panic("it's down at the last")
  :at(points[first + up + down].position)
}
