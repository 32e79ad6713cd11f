// Finds a lap's own dip in speed for a corner, which needn't be where the reference's is. The
// lowest speed is at its bottom:
// 1. Leave out the slowing that's the doing of an earlier or a later lift.
// 2. Take the dip in the steady speed that's nearest to the reference's slowing.
// 3. Take the slowest sample near the bottom of that, passing over a locked wheel.
part of marks

// These are indexes. The lowest speed is looked for from `first`, and `dab` is in the braking that
// began the dip, if any did.
type OwnDip { first: Size, dab: Size?, bottom: Size }

// Where the corner's section starts, where the reference starts to slow and is slowest, and where
// the lap is on the next straight, as indexes of the steady speeds that are searched.
type Landmarks { start_index: Size, entry_index: Size, apex_index: Size, straight_index: Size }
  where start_index <= entry_index <= apex_index <= straight_index

// One fall in speed. It ends where the car has regained what it lost, or all that it will. It has
// no end if the speeds run out before they rise.
type Dip { top: Size, bottom: Size, end: Size? }

// The steady speed says roughly where the car was slowest, and the samples near there say exactly.
fn find_own_dip(search: Search) -> OwnDip {
  (trace, site) = (search.trace, search.site)
  (from, entry_index) = clear_of_earlier_lift(search)
  (to, apex_index) = (clear_of_later_lift(search), search.index_at(site.corner.apex))
  rough = find_steady_dip(trace.points[from..=to], trace.steady_speeds(from, to), Landmarks {
    start_index: max(search.index_at(site.start) - from, 0),
    entry_index: max(entry_index - from, 0),
    apex_index: apex_index - from,
    straight_index: start_of_straight(trace, apex_index, to) - from,
  })

  (first, time) = (from + rough.first, trace.points[from + rough.bottom].time)
  bottom = first + slowest_near(trace, trace.points[first..=search.index_at(site.end)], time)
  OwnDip { first, dab: rough.dab.map(dab => Size(from + dab)), bottom }
}

// Returns the first index to search, and the one that stands for the corner's entry.
fn clear_of_earlier_lift(search: Search) -> (Size, Size) {
  (trace, entry_index) = (search.trace, search.index_at(search.site.corner.entry))
  lift = search.earlier.last()?.lift else return (search.first_index, entry_index)

  // The car is still slow when the lift ends, so it enters at the best speed that it regains. If it
  // stopped at the apex, the lift may end after it got there.
  latest = search.turn_in_index()
  regained = fastest_point(trace, min(trace.index_at_time(lift.to), latest), latest)

  // The lap's own dip may come before that best speed.
  (settled, start_index) = (settled_after(trace, lift, latest), search.index_at(search.site.start))
  braked = settled + (trace.points[settled..latest].find_where(is_braking) else latest - settled)
  from = fastest_point(trace, settled, if settled < start_index { start_index } else { braked })
  (max(search.first_index, from), max(entry_index, regained))
}

// Returns the last index to search. The steady speed looks ahead, and mustn't see a later lift.
fn clear_of_later_lift(search: Search) -> Size {
  (trace, end_index) = (search.trace, search.index_at(search.site.end))
  if search.last_index == trace.points.size - 1 { return end_index }
  clear = trace.index_at_time(trace.points[search.last_index].time - steadying_ms)
  min(end_index, max(clear, search.index_at(search.site.corner.apex)))
}

fn fastest_point(trace: Trace, first: Size, last: Size) -> Size {
  first
    + (trace.steady_speeds(first, last).find_min_by(speed => -speed) else panic("it has the last"))
}

// A lap may never regain its speed, but it has left the corner once it has been on the throttle
// only for long enough since the apex, and has stopped slowing.
fn start_of_straight(trace: Trace, apex_index: Size, latest: Size) -> Size {
  var index = apex_index, throttle_only_ms = 0
  while index < latest and throttle_only_ms <= min_straight_ms {
    point = trace.points[index]
    if point.reading.is_throttle_only() {
      throttle_only_ms += trace.points[index + 1].time - point.time
    }

    index += 1
  }

  time = trace.points[index].time
  is_slowing = trace.steady_speed(time) < trace.steady_speed(max(time - settling_ms, 0))
  if is_slowing { end_of_slowing(trace, index, latest) } else { index }
}

// There's a steady speed for each point.
fn find_steady_dip(points: [Point], speeds: [F64], corner: Landmarks) -> OwnDip {
  dip = nearest_dip(points, speeds, corner) else {
    bottom = lowest_around(speeds, corner.entry_index, corner.apex_index, corner.straight_index)
    return OwnDip { first: corner.entry_index, dab: none, bottom }
  }

  // The lap may slow more than once for a corner. It's all one dip until the car is up to speed.
  lifted = points[..min(corner.start_index, dip.bottom)].find_last_where(is_full_throttle) else 0
  usual = speeds[lifted..=dip.bottom].max_by(speed => speed) else panic("it has the bottom")
  is_up_to_speed = List.filled_by(speeds.size, i => {
    points[i].reading.is_full_throttle()
      and speeds[i] >= usual - min_change
      and speeds[i] - speeds[dip.bottom] > min_change
  })

  before = is_up_to_speed[..dip.bottom].find_last_where(is_up => is_up) else 0
  dab = dab_before(points, dip.top)
  latest = if dip.bottom <= corner.entry_index { dip.top } else { corner.entry_index }
  first = min(max(before, corner.start_index), min(latest, dab else latest))
  after = is_up_to_speed[dip.bottom..=corner.straight_index].find(true)
  last = if after is some(count) { dip.bottom + count } else { corner.straight_index }
  OwnDip { first, dab, bottom: lowest_around(speeds, first, dip.bottom, last) }
}

// Returns the dip that's nearest to the reference's slowing, or the last of those that overlap it.
fn nearest_dip(points: [Point], speeds: [F64], corner: Landmarks) -> Dip? {
  dips = find_falls(speeds, change => change > min_change).map(fall => dip_of(fall, speeds))
  found = dips.filter(dip => is_at_corner(dip, points, speeds, corner))
  try found.min_by(dip => {
    distance = max(corner.entry_index - (dip.end else speeds.size), dip.top + 1 - corner.apex_index)
    (max(distance, 0), -dip.bottom)
  })
}

fn is_at_corner(dip: Dip, points: [Point], speeds: [F64], corner: Landmarks) -> Bool {
  if dip.bottom > corner.straight_index { return false }

  // If it's before the section, the lap has to be still in it, and not just have faded.
  if dip.bottom < corner.start_index {
    fall = points[(dab_before(points, dip.top) else dip.top)..=dip.bottom]
    return dip.end is some(end)
      and corner.entry_index < end
      and (fall.any(is_braking_alone)
        or speeds[corner.entry_index] - speeds[dip.bottom] > min_change)
  }

  // One that begins after the apex and has no end is the way down to the next corner.
  dip.top < corner.apex_index or dip.end is not none
}

fn dip_of(fall: Fall, speeds: [F64]) -> Dip {
  Fall { peak, bottom, next_peak } = fall
  end = next_peak.map(next => {
    regained = min(speeds[peak], speeds[next]) - min_change
    Size(bottom + (speeds[bottom..].find_where(speed => speed >= regained) else panic("it peaks")))
  })

  Dip { top: end_of_top_speed(speeds, peak, bottom), bottom, end }
}

// Returns where the speed is lowest in the dip around `middle`. The car may be slower still at
// either end, on its way up from the last corner or down to the next.
fn lowest_around(speeds: [F64], first: Size, middle: Size, last: Size) -> Size {
  from = middle - rim(speeds[first..=middle].reversed())
  to = middle + rim(speeds[middle..=last])
  from + (speeds[from..=to].find_min_by(speed => speed) else panic("it has the middle"))
}

// Given the speeds that lead away from a dip, returns the index of the last that has risen from
// the lowest before it, or of the very last if none has.
fn rim(speeds: [F64]) -> Size {
  var found = speeds.size - 1, lowest = speeds[0]
  for index, speed in speeds {
    if speed < lowest { lowest = speed } else if speed - lowest > min_change { found = index }
  }

  found
}

// Returns the index of the slowest of the points that are near this time. If a wheel locked there,
// no speed under the steady one is trusted. The edge of a lock looks like any other sample, so one
// is looked for further out.
fn slowest_near(trace: Trace, points: [Point], time: Size) -> Size {
  (first, past) = within(points, time, 2 * steadying_ms)
  has_lock = points[first..past].any(point => wheel_locks.is_locked(trace, point))
  least = if has_lock { trace.steady_speed(time) } else { 0.0 }
  (from, to) = within(points, time, steadying_ms)
  slowest =
    points[from..to].find_min_by(point => (point.reading.speed < least, point.reading.speed))
  from + (slowest else panic("there's a point at that time"))
}

// Returns the range of the points that are at most `reach` from this time.
fn within(points: [Point], time: Size, reach: Size) -> (Size, Size) {
  first = points.partition_point(point => point.time < time - reach)
  (first, points.partition_point(point => point.time <= time + reach))
}
