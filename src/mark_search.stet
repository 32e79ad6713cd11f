// Where a corner's marks are looked for, and which stretches of that a lift rules out.
part of marks

// A noisy pedal that's moving slowly can cross its threshold and come back within this time. It can
// go on doing that for up to `max_flickering_ms` in all.
const flicker_ms = 100
const max_flickering_ms = 500

// The car has stopped slowing once this long passes without a lower speed.
const settling_ms = 500

// A corner and its section, as the reference sets them out for every lap. These are all track
// positions.
pub data Site {
  corner: Corner,
  start: Size,
  end: Size,
  // Where the reference's top speed ends, once it's past any light lift.
  top_speed_end: Size,
}

// Returns none if the section isn't a corner.
pub fn Site.of(reference: Trace, section: Section, light: [ClassifiedLift]) -> Site? {
  :corner(corner) = section.part else return none
  top_speed_end = top_past_light_lifts(reference, corner, light)
  Site { corner, start: section.start, end: section.end, top_speed_end }
}

// The top speed ends at the corner's entry, unless a light lift comes first, or is what ends it.
// Then it counts again from that lift.
fn top_past_light_lifts(reference: Trace, corner: Corner, light: [ClassifiedLift]) -> Size {
  earlier = lift_kinds.beginning_in(light, corner.approach, corner.apex)
  if earlier.is_empty() { return corner.entry }
  (first, last) = (reference.index_at(corner.approach), reference.index_at(corner.apex))
  speeds = reference.steady_speeds(first, last)
  starts = earlier.map(each => period_around(reference, each.lift).from - steadying_ms)
  var fastest = reference.index_at(corner.entry), passed = 0
  loop {
    reached = starts.partition_point(time => time <= reference.points[fastest].time)
    if reached <= passed { break }
    resumed = settled_after(reference, earlier[reached - 1].lift, last)
    fastest = max(fastest, first + end_of_top_speed(speeds, resumed - first, last - first))
    passed = reached
  }

  reference.points[fastest].position
}

// Returns the lap's own lift for this corner. One that ends before the section is another corner's.
pub fn Site.own_lift(self, classified: [ClassifiedLift]) -> ClassifiedLift? {
  last = try lift_kinds.beginning_in(classified, 0, @corner.apex).last()
  if last.kind is :own and @start < last.end { last } else { none }
}

fn Site.reaching_back_to(self, position: Size) -> Site {
  (approach, entry) = (min(@corner.approach, position), min(@corner.entry, position))
  Site { ..self, corner: Corner { ..@corner, approach, entry }, start: min(@start, entry) }
}

// One lap's way through a corner. No lift with a kind takes a mark, apart from the corner's own:
// the search passes over those before the apex, and stops at the next.
type Search {
  trace: read Trace,
  // It reaches back to the start of the corner's own lift.
  site: Site,
  own: Lift?,
  // The other lifts on the way from the last corner.
  earlier: [ClassifiedLift],
  // The times that go with those, and with the next lift after the apex.
  ignored: List<Period>,
  // Where the lap was slowest in the last corner, or the nearest point on the approach.
  first_index: Size,
  // The lap's last point, or the last before the next lift after the apex.
  last_index: Size,
}

fn Search.new(
  trace: Trace,
  usual: Site,
  classified: [ClassifiedLift],
  last_lowest: Size,
) -> Search {
  own = usual.own_lift(classified)
  turn_in = own?.start else usual.corner.apex
  site = usual.reaching_back_to(turn_in)
  corner = site.corner
  earlier = lift_kinds.beginning_in(classified, corner.approach, turn_in)
  next = lift_kinds.beginning_in(classified, corner.apex, trace.length()).first_items(1)
  reach = if next is [later] { lead_up(trace, later.lift).size } else { trace.points.size }
  last_index = max(reach - 1, 0)
  Search {
    trace,
    site,
    own: own?.lift,
    earlier,
    ignored: (earlier + next).map(each => period_around(trace, each.lift)),
    first_index: min(trace.index_at(last_lowest.clamp(corner.approach, corner.entry)), last_index),
    last_index,
  }
}

// Returns the index of the lap's point at this track position, or the search's last if that's
// sooner.
fn Search.index_at(self, position: Size) -> Size { min(@trace.index_at(position), @last_index) }

// Returns the index by which the lap is in the corner itself: at its own lift, or else at the apex.
fn Search.turn_in_index(self) -> Size {
  apex_index = @index_at(@site.corner.apex)
  if @own is some(lift) { min(@trace.index_at_time(lift.from), apex_index) } else { apex_index }
}

// From one time in the lap up to another.
type Period { from: Size, to: Size }

// The periods are in order.
fn is_during(periods: [Period], point: Point) -> Bool {
  next = periods.get(periods.partition_point(period => period.to <= point.time))
  next is some(period) and period.from <= point.time
}

// A driver's feet can overlap, so this takes in any braking that runs into the lift or on from it.
fn period_around(trace: Trace, lift: Lift) -> Period {
  (earlier, later) = (lead_up(trace, lift), trace.points[trace.index_at_time(lift.to)..])
  before = earlier.get(earlier.size - 1 - run_on(earlier.size, i => earlier[earlier.size - 1 - i]))
  after = later.get(run_on(later.size, i => later[i]))
  Period {
    from: if before is some(point) { point.time + 1 } else { 0 },
    to: after?.time else trace.duration(),
  }
}

// Returns the points before a lift, up to the last that's at full throttle.
fn lead_up(trace: Trace, lift: Lift) -> [Point] {
  points = trace.points[..trace.index_at_time(lift.from)]
  if points.find_last_where(is_full_throttle) is some(last) { points[..=last] } else { points[..0] }
}

// Given the points that lead away from a lift, returns how many go with it, because both pedals are
// down or one of them is flickering.
fn run_on(count: Size, point_at: fn(Size) -> Point) -> Size {
  var first = 0, flickering_ms = 0
  for index in 1..count {
    (start, point) = (point_at(first), point_at(index))
    elapsed = if pedals(start) is :both { 0 } else { (point.time - start.time).abs() }
    if elapsed >= flicker_ms or flickering_ms + elapsed > max_flickering_ms { return first }
    if pedals(point) != pedals(start) { (first, flickering_ms) = (index, flickering_ms + elapsed) }
  }

  if first < count and pedals(point_at(first)) is :both { count } else { first }
}

// Returns the index from which a top speed counts after a lift, which is at most `latest`.
fn settled_after(trace: Trace, lift: Lift, latest: Size) -> Size {
  end_of_slowing(trace, min(trace.index_at_time(period_around(trace, lift).to), latest), latest)
}

// Returns the index in `first..=latest` at which the car stops slowing. It may go on after the
// driver is back on the throttle only, and that's still the doing of the lift or the corner.
fn end_of_slowing(trace: Trace, first: Size, latest: Size) -> Size {
  var slowest = first, lowest_speed = trace.steady_speed(trace.points[first].time)
  for index in first..=latest {
    point = trace.points[index]
    if not point.reading.is_throttle_only() { break }
    speed = trace.steady_speed(point.time)
    if speed < lowest_speed { (slowest, lowest_speed) = (index, speed) }
    if point.time - trace.points[slowest].time >= settling_ms { break }
  }

  slowest
}
