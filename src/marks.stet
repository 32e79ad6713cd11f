// Finds how a lap took a corner: where it braked, was slowest and got back to full throttle.
import ./corners
import ./lifts { BendLift, Lift }
import ./sections { Corner }
import ./trace { Point, Trace, steadying_ms }

// A shorter stab, such as the blip of a downshift, isn't a return to full throttle.
const full_throttle_hold_ms = 300

// Where a pedal went down. With `already`, it had been down since before the corner.
pub type Onset = at(Size) | already | absent

pub fn Onset.position(self) -> Size? {
  if self is :at(position) { position } else { none }
}

pub data Marks { braking: Onset, lowest_at: Size, lowest_speed: F64, full_throttle: Onset }

// Whether each mark is at a point that shows it.
pub spec fn are_shown(found: Marks, points: [Point]) -> Bool {
  is_braking_point(found.braking, points)
    and is_throttle_point(found.full_throttle, points)
    and any point in points {
      point.is_sample
        and point.position == found.lowest_at
        and identical(point.reading.speed, found.lowest_speed)
    }
}

spec fn is_braking_point(mark: Onset, points: [Point]) -> Bool {
  :at(position) = mark else return true
  any i in 1..points.size {
    points[i].position == position
      and points[i].reading.brake >= 5.0
      and not (points[i - 1].reading.brake >= 5.0)
  }
}

spec fn is_throttle_point(mark: Onset, points: [Point]) -> Bool {
  :at(position) = mark else return true
  any i in 1..points.size {
    points[i].position == position
      and points[i].reading.throttle >= 95.0
      and not (points[i - 1].reading.throttle >= 95.0)
  }
}

// Where a corner's marks are looked for, as indexes of a lap's points. None is past `limit`, which
// is the lap's last point, or the last before the first bend lift that follows the apex.
type Search {
  approach: Size,
  entry: Size,
  // Where the reference's top speed ends.
  top: Size,
  apex: Size,
  end: Size,
  exit_end: Size,
  limit: Size,
  // The bend lifts between the approach and the apex.
  earlier: [BendLift],
}

// The lowest speed is looked for up to `end`, where the next section starts. None of the lap's
// `bends` takes a mark: the search passes over those before the apex, and stops at the next. `top`
// is the reference's `top_past_light_lifts`. A lap with no samples has no marks.
pub fn find(trace: Trace, corner: Corner, top: Size, end: Size, bends: [BendLift]) -> Marks? {
  claim if result is some(found) { are_shown(found, trace.points) }
  claim (result is none) == every point in trace.points { not point.is_sample }

  earlier = lifts.beginning_in(bends, corner.approach, corner.apex)
  next = lifts.beginning_in(bends, corner.apex, trace.length()).first_items(1)
  reach = if next is [later] { lead_up(trace, later.lift).size } else { trace.points.size }
  limit = max(reach - 1, 0)
  search = Search {
    approach: min(trace.index_at(corner.approach), limit),
    entry: min(trace.index_at(corner.entry), limit),
    top: min(trace.index_at(top), limit),
    apex: min(trace.index_at(corner.apex), limit),
    end: min(trace.index_at(end), limit),
    exit_end: min(trace.index_at(corner.exit_end), limit),
    limit,
    earlier,
  }

  lowest = slowest_point(trace, search)
  slowest_sample = try trace.sample_near(lowest)
  ignored = (earlier + next).map(each => period_around(trace, each.lift))
  Marks {
    braking: braking_point(trace, search, lowest, ignored),
    lowest_at: slowest_sample.position,
    lowest_speed: slowest_sample.reading.speed,
    full_throttle: return_to_full_throttle(trace, search, lowest, ignored),
  }
}

// Returns where the reference's top speed before the corner ends. That's the corner's entry, unless
// it's a light lift that ends it there. Then the top speed counts again from that lift.
pub fn top_past_light_lifts(reference: Trace, corner: Corner, light: [BendLift]) -> Size {
  earlier = lifts.beginning_in(light, corner.approach, corner.apex)
  if earlier.is_empty() { return corner.entry }
  (entry, apex) = (reference.index_at(corner.entry), reference.index_at(corner.apex))
  speeds = steady_speeds(reference, entry, apex)
  var top = entry
  for bend in earlier {
    period = period_around(reference, bend.lift)
    if period.from - steadying_ms <= reference.points[top].time <= period.to {
      resumed = reference.index_at_time(period.to).clamp(top, apex)
      top = entry + corners.end_of_top_speed(speeds, resumed - entry, apex - entry)
    }
  }

  reference.points[top].position
}

fn is_braking(point: Point) -> Bool { point.reading.is_braking() }
fn is_full_throttle(point: Point) -> Bool { point.reading.is_full_throttle() }

// Returns the points before a lift, up to the last that's at full throttle.
fn lead_up(trace: Trace, lift: Lift) -> [Point] {
  points = trace.points[..trace.index_at_time(lift.from)]
  if points.find_last_where(is_full_throttle) is some(last) { points[..=last] } else { points[..0] }
}

// From one time in the lap up to another.
type Period { from: Size, to: Size }

// A driver's feet can overlap, so this takes in any braking that runs into the lift or on from it.
fn period_around(trace: Trace, lift: Lift) -> Period {
  before = lead_up(trace, lift).last_where(point => not has_both_pedals(point))
  after =
    trace.points[trace.index_at_time(lift.to)..].first_where(point => not has_both_pedals(point))
  Period {
    from: if before is some(point) { point.time + 1 } else { 0 },
    to: after?.time else trace.duration(),
  }
}

fn has_both_pedals(point: Point) -> Bool { is_full_throttle(point) and is_braking(point) }

// The periods are in order.
fn is_during(periods: [Period], point: Point) -> Bool {
  next = periods.get(periods.partition_point(period => period.to <= point.time))
  next is some(period) and period.from <= point.time
}

fn steady_speeds(trace: Trace, first: Size, last: Size) -> List<F64> {
  trace.points[first..=last].map(point => trace.steady_speed(point.time))
}

// The steady speed says roughly where the car was slowest, and the samples near there say exactly.
fn slowest_point(trace: Trace, search: Search) -> Size {
  var first = search.entry, last_steady = search.end

  // The car is still slow when a bend lift ends, so start from the best speed that it regains. If
  // it stopped at the apex, the lift may end after it got there.
  if search.earlier.last() is some(bend) {
    resumed = min(trace.index_at_time(bend.lift.to), search.apex)
    fastest = steady_speeds(trace, resumed, search.apex).find_min_by(speed => -speed)
    first = max(first, resumed + (fastest else panic("it has the apex")))
  }

  // The steady speed looks ahead, and mustn't see a later bend lift.
  if search.limit < trace.points.size - 1 {
    clear = trace.index_at_time(trace.points[search.limit].time - steadying_ms)
    last_steady = min(last_steady, max(clear, search.apex))
  }

  points = trace.points[first..=search.end]
  rough = steady_speeds(trace, first, last_steady).find_min_by(speed => speed)
    else panic("it has a point")
  time = points[rough].time
  from = points.partition_point(point => point.time < time - steadying_ms)
  to = points.partition_point(point => point.time <= time + steadying_ms)
  exact = points[from..to].find_min_by(point => point.reading.speed) else panic("it has `rough`")
  first + from + exact
}

// A lap may never regain the speed that it had before a bend lift, or may do so late. So with
// one, its top speed counts from that lift, and ends no later than the reference's does.
fn end_of_top_speed(trace: Trace, search: Search, lowest: Size) -> Size {
  resumed = search.earlier.map(bend => trace.index_at_time(bend.lift.to))
  latest = min(search.top, lowest)
  first = resumed.last_where(index => index <= latest) else search.approach
  speeds = steady_speeds(trace, first, if resumed.is_empty() { lowest } else { latest })
  first + corners.end_of_top_speed(speeds, 0, speeds.size - 1)
}

// The search starts from the lap's top speed, which skips a tap of the brake on the straight.
fn braking_point(trace: Trace, search: Search, lowest: Size, ignored: [Period]) -> Onset {
  claim is_braking_point(result, trace.points)

  top = end_of_top_speed(trace, search, lowest)
  pressed = trace.points[top..=lowest].find_where(point => {
    is_braking(point) and not is_during(ignored, point)
  }) else return :absent

  found = onset(trace.points, search.approach, top + pressed, is_braking, [])

  // If the brake has been held since a bend lift, no sample shows a press for this corner.
  is_held = found is :at(position) and search.earlier.any(each => each.start <= position < each.end)
  if is_held { :already } else { found }
}

fn return_to_full_throttle(trace: Trace, search: Search, lowest: Size, ignored: [Period]) -> Onset {
  claim is_throttle_point(result, trace.points)

  for index in lowest..=search.exit_end {
    if holds_full_throttle(trace.points[index..=search.limit]) {
      return onset(trace.points, search.entry, index, is_full_throttle, ignored)
    }
  }

  :absent
}

// Whether the throttle is full from the first of these points, for long enough or to the last.
fn holds_full_throttle(points: [Point]) -> Bool {
  for point in points {
    if not is_full_throttle(point) { return false }
    if point.is_sample and point.time - points[0].time >= full_throttle_hold_ms { break }
  }

  true
}

// Returns where the pedal went down, given that it's down at `last`. It looks back as far as
// `first`, and passes over the `ignored` periods.
fn onset(
  points: [Point],
  first: Size,
  last: Size,
  is_down: fn(Point) -> Bool,
  ignored: [Period],
) -> Onset {
  claim if result is :at(position) {
    any i in 1..points.size {
      points[i].position == position and is_down(points[i]) and not is_down(points[i - 1])
    }
  }

  up = points[first..=last].find_last_where(
    point => not is_down(point) and not is_during(ignored, point)
  ) else return :already
  down = points[first + up..=last].find_where(is_down) else panic("it's down at the last")
  :at(points[first + up + down].position)
}
