// Finds how a lap took a corner: where it braked, was slowest and got back to full throttle.
import ./wheel_locks
import ./goes
import ./lift_kinds { ClassifiedLift }
import ./lifts { Lift }
import ./own_dip { Landmarks, OwnDip }
import ./sections { Corner, Section }
import ./speed_shape { end_of_top_speed }
import ./trace { Point, Trace, steadying_ms }

// A shorter stab, such as the blip of a downshift, isn't a return to full throttle.
const full_throttle_hold_ms = 300

// A noisy pedal that's moving slowly can cross its threshold and come back within this time. It can
// go on doing that for up to `max_flickering_ms` in all.
const flicker_ms = 100
const max_flickering_ms = 500

// The car has stopped slowing once this long passes without a lower speed.
const settling_ms = 500

// Where a pedal went down. With `already`, it had been down since before the corner.
pub type Onset = at(Size) | already | absent

pub fn Onset.position(self) -> Size? {
  if self is :at(position) { position } else { none }
}

pub data Marks { braking: Onset, lowest_at: Size, lowest_speed: F64, full_throttle: Onset }

// Whether each mark is at a point that shows it.
pub spec fn are_shown(found: Marks, points: [Point]) -> Bool {
  is_braking_point(found.braking, points)
    and is_throttle_point(found.full_throttle, points)
    and any point in points {
      point.is_sample
        and point.position == found.lowest_at
        and identical(point.reading.speed, found.lowest_speed)
    }
}

spec fn is_braking_point(mark: Onset, points: [Point]) -> Bool {
  :at(position) = mark else return true
  any i in 1..points.size {
    points[i].position == position
      and points[i].reading.brake >= 5.0
      and not (points[i - 1].reading.brake >= 5.0)
  }
}

spec fn is_throttle_point(mark: Onset, points: [Point]) -> Bool {
  :at(position) = mark else return true
  any i in 1..points.size {
    points[i].position == position
      and points[i].reading.throttle >= 95.0
      and not (points[i - 1].reading.throttle >= 95.0)
  }
}

// Where a corner's marks are looked for, as indexes of a lap's points. None is past `limit`, which
// is the lap's last point, or the last before the first bend lift that follows the apex.
type Search {
  approach: Size,
  // Where the lap was slowest in the last corner, if that's after the approach.
  last_lowest: Size,
  start: Size,
  entry: Size,
  // Where the reference's top speed ends.
  top: Size,
  apex: Size,
  end: Size,
  exit_end: Size,
  limit: Size,
  // The bend lifts between the approach and the apex.
  earlier: [ClassifiedLift],
  own: Lift?,
}

// The lowest speed is looked for up to the end of the corner's `section`. None of the lap's `bends`
// takes a mark: the search passes over those before the apex, and stops at the next. `top` is the
// reference's `top_past_light_lifts`, and `last_lowest` is where the lap was slowest in the corner
// before. A lap with no samples has no marks.
//
// If one of the bends is the corner's `own`, that does take the marks, and the search begins no
// later than it does. It's still a bend to the corner before.
pub fn find(
  trace: Trace,
  corner: Corner,
  top: Size,
  section: Section,
  bends: [ClassifiedLift],
  last_lowest: Size = 0,
  own: ClassifiedLift? = none,
) -> Marks? {
  claim if result is some(found) { are_shown(found, trace.points) }
  claim (result is none) == every point in trace.points { not point.is_sample }

  turn_in = own?.start else corner.apex
  (approach, entry) = (min(corner.approach, turn_in), min(corner.entry, turn_in))
  earlier = lift_kinds.beginning_in(bends, approach, turn_in)
  next = lift_kinds.beginning_in(bends, corner.apex, trace.length()).first_items(1)
  reach = if next is [later] { lead_up(trace, later.lift).size } else { trace.points.size }
  limit = max(reach - 1, 0)
  search = Search {
    approach: min(trace.index_at(approach), limit),
    last_lowest: min(trace.index_at(last_lowest.clamp(approach, entry)), limit),
    start: min(trace.index_at(min(section.start, entry)), limit),
    entry: min(trace.index_at(entry), limit),
    top: min(trace.index_at(top), limit),
    apex: min(trace.index_at(corner.apex), limit),
    end: min(trace.index_at(section.end), limit),
    exit_end: min(trace.index_at(corner.exit_end), limit),
    limit,
    earlier,
    own: own?.lift,
  }

  dip = find_dip(trace, search)
  slowest_sample = try trace.sample_near(dip.bottom)
  ignored = (earlier + next).map(each => period_around(trace, each.lift))
  Marks {
    braking: braking_point(trace, search, dip, ignored),
    lowest_at: slowest_sample.position,
    lowest_speed: slowest_sample.reading.speed,
    full_throttle: return_to_full_throttle(trace, search, dip, ignored),
  }
}

// Returns where the reference's top speed before the corner ends. That's the corner's entry, unless
// a light lift comes first, or is what ends it. Then the top speed counts again from that lift.
pub fn top_past_light_lifts(reference: Trace, corner: Corner, light: [ClassifiedLift]) -> Size {
  earlier = lift_kinds.beginning_in(light, corner.approach, corner.apex)
  if earlier.is_empty() { return corner.entry }
  (approach, apex) = (reference.index_at(corner.approach), reference.index_at(corner.apex))
  speeds = reference.steady_speeds(approach, apex)
  starts = earlier.map(bend => period_around(reference, bend.lift).from - steadying_ms)
  var top = reference.index_at(corner.entry), passed = 0
  loop {
    reached = starts.partition_point(time => time <= reference.points[top].time)
    if reached <= passed { break }
    resumed = past_bend(reference, earlier[reached - 1].lift, apex)
    top = max(top, approach + end_of_top_speed(speeds, resumed - approach, apex - approach))
    passed = reached
  }

  reference.points[top].position
}

fn is_braking(point: Point) -> Bool { point.reading.is_braking() }
fn is_full_throttle(point: Point) -> Bool { point.reading.is_full_throttle() }

// Returns the points before a lift, up to the last that's at full throttle.
fn lead_up(trace: Trace, lift: Lift) -> [Point] {
  points = trace.points[..trace.index_at_time(lift.from)]
  if points.find_last_where(is_full_throttle) is some(last) { points[..=last] } else { points[..0] }
}

// From one time in the lap up to another.
type Period { from: Size, to: Size }

// A driver's feet can overlap, so this takes in any braking that runs into the lift or on from it.
fn period_around(trace: Trace, lift: Lift) -> Period {
  (earlier, later) = (lead_up(trace, lift), trace.points[trace.index_at_time(lift.to)..])
  before = earlier.get(earlier.size - 1 - run_on(earlier.size, i => earlier[earlier.size - 1 - i]))
  after = later.get(run_on(later.size, i => later[i]))
  Period {
    from: if before is some(point) { point.time + 1 } else { 0 },
    to: after?.time else trace.duration(),
  }
}

type Pedals = throttle_only | both | lifted

fn pedals(point: Point) -> Pedals {
  if not is_full_throttle(point) {
    :lifted
  } else if is_braking(point) {
    :both
  } else {
    :throttle_only
  }
}

// Given the points that lead away from a lift, returns how many go with it, because both pedals are
// down or one of them is flickering.
fn run_on(count: Size, point_at: fn(Size) -> Point) -> Size {
  var first = 0, flickering_ms = 0
  for index in 1..count {
    (start, point) = (point_at(first), point_at(index))
    elapsed = if pedals(start) is :both { 0 } else { (point.time - start.time).abs() }
    if elapsed >= flicker_ms or flickering_ms + elapsed > max_flickering_ms { return first }
    if pedals(point) != pedals(start) { (first, flickering_ms) = (index, flickering_ms + elapsed) }
  }

  if first < count and pedals(point_at(first)) is :both { count } else { first }
}

// Returns the index from which a top speed counts after a bend lift, which is at most `latest`.
fn past_bend(trace: Trace, lift: Lift, latest: Size) -> Size {
  end_of_slowing(trace, min(trace.index_at_time(period_around(trace, lift).to), latest), latest)
}

// Returns the index in `first..=latest` at which the car stops slowing. It may go on after the
// driver is back on the throttle only, and that's still the doing of the bend or the corner.
fn end_of_slowing(trace: Trace, first: Size, latest: Size) -> Size {
  var slowest = first, lowest_speed = trace.steady_speed(trace.points[first].time)
  for index in first..=latest {
    point = trace.points[index]
    if not point.reading.is_throttle_only() { break }
    speed = trace.steady_speed(point.time)
    if speed < lowest_speed { (slowest, lowest_speed) = (index, speed) }
    if point.time - trace.points[slowest].time >= settling_ms { break }
  }

  slowest
}

// The periods are in order.
fn is_during(periods: [Period], point: Point) -> Bool {
  next = periods.get(periods.partition_point(period => period.to <= point.time))
  next is some(period) and period.from <= point.time
}

// The steady speed says roughly where the car was slowest, and the samples near there say exactly.
fn find_dip(trace: Trace, search: Search) -> OwnDip {
  var from = search.last_lowest, entry = search.entry, last_steady = search.end

  // The car is still slow when a bend lift ends, so start from the best speed that it regains. If
  // it stopped at the apex, the lift may end after it got there.
  if search.earlier.last() is some(bend) {
    latest =
      min(search.own.map(lift => trace.index_at_time(lift.from)) else search.apex, search.apex)
    resumed = min(trace.index_at_time(bend.lift.to), latest)
    entry = max(entry, fastest_point(trace, resumed, latest))

    // The lap's own dip may come before that best speed.
    settled = past_bend(trace, bend.lift, latest)
    braked = settled + (trace.points[settled..latest].find_where(is_braking) else latest - settled)
    from = max(
      from,
      fastest_point(trace, settled, if settled < search.start { search.start } else { braked }),
    )
  }

  // The steady speed looks ahead, and mustn't see a later bend lift.
  if search.limit < trace.points.size - 1 {
    clear = trace.index_at_time(trace.points[search.limit].time - steadying_ms)
    last_steady = min(last_steady, max(clear, search.apex))
  }

  rough = own_dip.find(
    trace.points[from..=last_steady],
    trace.steady_speeds(from, last_steady),
    Landmarks {
      start: max(search.start - from, 0),
      entry: max(entry - from, 0),
      apex: search.apex - from,
      straight: start_of_straight(trace, search.apex, last_steady) - from,
    },
  )

  (first, time) = (from + rough.first, trace.points[from + rough.bottom].time)
  bottom = first + slowest_near(trace, trace.points[first..=search.end], time)
  OwnDip { first, dab: rough.dab.map(dab => Size(from + dab)), bottom }
}

fn fastest_point(trace: Trace, first: Size, last: Size) -> Size {
  first
    + (trace.steady_speeds(first, last).find_min_by(speed => -speed) else panic("it has the last"))
}

// A lap may never regain its speed, but it has left the corner once it has been on the throttle
// only for long enough since the apex, and has stopped slowing.
fn start_of_straight(trace: Trace, apex: Size, latest: Size) -> Size {
  var index = apex, throttle_only_ms = 0
  while index < latest and throttle_only_ms <= own_dip.min_straight_ms {
    point = trace.points[index]
    if point.reading.is_throttle_only() {
      throttle_only_ms += trace.points[index + 1].time - point.time
    }

    index += 1
  }

  time = trace.points[index].time
  is_slowing = trace.steady_speed(time) < trace.steady_speed(max(time - settling_ms, 0))
  if is_slowing { end_of_slowing(trace, index, latest) } else { index }
}

// Returns the index of the slowest of the points that are near this time. If a wheel locked there,
// no speed under the steady one is trusted. The edge of a lock looks like any other sample, so one
// is looked for further out.
fn slowest_near(trace: Trace, points: [Point], time: Size) -> Size {
  (first, past) = within(points, time, 2 * steadying_ms)
  has_lock = points[first..past].any(point => wheel_locks.is_locked(trace, point))
  least = if has_lock { trace.steady_speed(time) } else { 0.0 }
  (from, to) = within(points, time, steadying_ms)
  slowest =
    points[from..to].find_min_by(point => (point.reading.speed < least, point.reading.speed))
  from + (slowest else panic("there's a point at that time"))
}

// Returns the range of the points that are at most `reach` from this time.
fn within(points: [Point], time: Size, reach: Size) -> (Size, Size) {
  first = points.partition_point(point => point.time < time - reach)
  (first, points.partition_point(point => point.time <= time + reach))
}

// Returns the index from which the lap is clear of the last corner, and of any bend lift since.
fn start_of_approach(trace: Trace, search: Search, lowest: Size) -> Size {
  latest = min(search.top, lowest)
  last_bend = search.earlier.last_where(bend => trace.index_at_time(bend.lift.to) <= latest)
  last_bend.map(bend => past_bend(trace, bend.lift, latest)) else search.last_lowest
}

// A lap may never regain the speed that it had before a bend lift, or may do so late. So with
// one, its top speed counts from that lift, and ends no later than the reference's does.
fn top_speed_on_approach(trace: Trace, search: Search, lowest: Size) -> Size {
  (first, latest) = (start_of_approach(trace, search, lowest), min(search.top, lowest))
  speeds = trace.steady_speeds(first, if search.earlier.is_empty() { lowest } else { latest })
  first + end_of_top_speed(speeds, 0, speeds.size - 1)
}

// The search starts from the lap's top speed, which skips a tap of the brake on the straight. But
// it never skips all of the braking in the corner's own lift, though the car may regain its speed.
fn start_of_braking_search(trace: Trace, search: Search, lowest: Size) -> Size {
  top = top_speed_on_approach(trace, search, lowest)
  own = search.own else return top
  (first, past) = (trace.index_at_time(own.from), trace.index_at_time(own.to))
  is_skipped = own.is_braked and not trace.points[min(top, past)..past].any(is_braking)
  if is_skipped { first } else { top }
}

fn braking_point(trace: Trace, search: Search, dip: OwnDip, ignored: [Period]) -> Onset {
  claim is_braking_point(result, trace.points)

  // A brake that hardly slows the car can be over before its top speed ends. It still counts if it
  // comes after the reference's, or starts the dip.
  way_in = trace.points[..=dip.bottom]
  after_top = first_press(way_in, start_of_braking_search(trace, search, dip.bottom), ignored)
    else first_press(way_in, min(min(search.top, dip.dab else search.top), dip.bottom), ignored)
    else return :absent

  // The top speed doesn't tell one go from another. The corner's own lift never gives way.
  from = min(start_of_approach(trace, search, dip.bottom), after_top)
  presses = list_presses(way_in, from, after_top, ignored)
  first_go = goes.find_first(trace, presses, after_top, dip.first)
  pressed = if search.own?.is_braked == true {
    min(first_go else after_top, after_top)
  } else {
    first_go else return :absent
  }

  found = onset(trace.points, search.approach, pressed, is_braking, [])

  // If the brake has been held since a bend lift, no sample shows a press for this corner.
  is_held = found is :at(position)
    and search.earlier.any(each => position < each.end <= trace.points[pressed].position)
  if is_held { :already } else { found }
}

// The points end at the lowest speed. A tap gives way to any later press that comes before that.
fn first_press(points: [Point], from: Size, ignored: [Period]) -> Size? {
  var pressed = try next_press(points, from, ignored)
  while end_of_tap(points, pressed) is some(released) {
    pressed = next_press(points[..points.size - 1], released, ignored) else break
  }

  pressed
}

// Returns the press that's down at `chosen`, and any others but taps that begin after `first` and
// before the last of the points.
fn list_presses(points: [Point], first: Size, chosen: Size, ignored: [Period]) -> List<goes.Press> {
  var presses = List<goes.Press>(), to = first
  while next_press(points, to, ignored) is some(from) {
    to = from + (points[from..].find_where(point => not is_braking(point)) else points.size - from)
    is_held = from == first or is_braking(points[from - 1])
    is_go = not is_held and from < points.size - 1 and not points[from..to].all(is_full_throttle)
    if is_go or from <= chosen < to { presses.push(goes.Press { from, to }) }
  }

  presses
}

// Returns where the brake comes up, if it's down at `pressed` and the throttle is full throughout
// that press.
fn end_of_tap(points: [Point], pressed: Size) -> Size? {
  after = pressed + (try points[pressed..].find_where(point => pedals(point) is not :both))
  before = points[..pressed].last_where(point => pedals(point) is not :both)
  is_tap = not is_braking(points[after]) and not (before is some(point) and is_braking(point))
  if is_tap { after } else { none }
}

fn next_press(points: [Point], from: Size, ignored: [Period]) -> Size? {
  from
    + (try points[from..].find_where(point => is_braking(point) and not is_during(ignored, point)))
}

fn return_to_full_throttle(trace: Trace, search: Search, dip: OwnDip, ignored: [Period]) -> Onset {
  claim is_throttle_point(result, trace.points)

  for index in dip.bottom..=max(search.exit_end, dip.bottom) {
    if holds_full_throttle(trace.points[index..=search.limit]) {
      return onset(trace.points, min(search.entry, dip.first), index, is_full_throttle, ignored)
    }
  }

  :absent
}

// Whether the throttle is full from the first of these points, for long enough or to the last.
fn holds_full_throttle(points: [Point]) -> Bool {
  for point in points {
    if not is_full_throttle(point) { return false }
    if point.is_sample and point.time - points[0].time >= full_throttle_hold_ms { break }
  }

  true
}

// Returns where the pedal went down, given that it's down at `last`. It looks back as far as
// `first`, and passes over the `ignored` periods.
fn onset(
  points: [Point],
  first: Size,
  last: Size,
  is_down: fn(Point) -> Bool,
  ignored: [Period],
) -> Onset {
  claim if result is :at(position) {
    any i in 1..points.size {
      points[i].position == position and is_down(points[i]) and not is_down(points[i - 1])
    }
  }

  up = points[first..=last].find_last_where(
    point => not is_down(point) and not is_during(ignored, point)
  ) else return :already
  down = points[first + up..=last].find_where(is_down) else panic("it's down at the last")
  :at(points[first + up + down].position)
}
