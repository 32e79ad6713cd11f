// Finds a lap's own dip in speed for a corner, which needn't be where the reference's is. Every
// place here is an index of the lap's steady speeds.
import ./speed_shape { Fall, end_of_top_speed, find_falls }
import ./trace { Point }

// A smaller change in speed, in km/h, may be the sensor's noise.
pub const min_change = 2.0

// A car that has been back on the throttle for longer is on a straight.
pub const min_straight_ms = 2500

// A dab of the brake can be over before the car has lost `min_change`, but by no longer than this.
const max_lag_ms = 500

// Where the corner's section starts, where the reference starts to slow and is slowest, and where
// the lap is on the next straight.
pub data Landmarks { start: Size, entry: Size, apex: Size, straight: Size }
  where start <= entry <= apex <= straight

// The lowest speed is looked for from `first`. `dab` is in the braking that began the dip, if any
// did.
pub data OwnDip { first: Size, dab: Size?, bottom: Size }

// One fall in speed. It ends where the car has regained what it lost, or all that it will. It has
// no end if the speeds run out before they rise.
type Dip { top: Size, bottom: Size, end: Size? }

// There's a speed for each point.
pub fn find(points: [Point], speeds: [F64], corner: Landmarks) -> OwnDip {
  dip = nearest_dip(points, speeds, corner) else {
    bottom = lowest_around(speeds, corner.entry, corner.apex, corner.straight)
    return OwnDip { first: corner.entry, dab: none, bottom }
  }

  // The lap may slow more than once for a corner. It's all one dip until the car is up to speed.
  lifted = points[..min(corner.start, dip.bottom)].find_last_where(
    point => point.reading.is_full_throttle()
  ) else 0
  usual = speeds[lifted..=dip.bottom].max_by(speed => speed) else panic("it has the bottom")
  is_up_to_speed = List.filled_by(speeds.size, i => {
    points[i].reading.is_full_throttle()
      and speeds[i] >= usual - min_change
      and speeds[i] - speeds[dip.bottom] > min_change
  })

  before = is_up_to_speed[..dip.bottom].find_last_where(is_up => is_up) else 0
  dab = dab_before(points, dip.top)
  latest = if dip.bottom <= corner.entry { dip.top } else { corner.entry }
  first = min(max(before, corner.start), min(latest, dab else latest))
  after = is_up_to_speed[dip.bottom..=corner.straight].find(true)
  last = if after is some(count) { dip.bottom + count } else { corner.straight }
  OwnDip { first, dab, bottom: lowest_around(speeds, first, dip.bottom, last) }
}

// Returns where the lap last braked, off the throttle, if its speed fell from there past `top`.
fn dab_before(points: [Point], top: Size) -> Size? {
  from = points.partition_point(point => point.time < points[top].time - max_lag_ms)
  dab = from + (try points[from..=top].find_last_where(is_braking_alone))
  speed = points[dab].reading.speed
  if points[dab + 1..=top].all(point => point.reading.speed < speed) { dab } else { none }
}

fn is_braking_alone(point: Point) -> Bool {
  point.reading.is_braking() and not point.reading.is_full_throttle()
}

// Returns the dip that's nearest to the reference's slowing, or the last of those that overlap it.
fn nearest_dip(points: [Point], speeds: [F64], corner: Landmarks) -> Dip? {
  dips = find_falls(speeds, change => change > min_change).map(fall => dip_of(fall, speeds))
  found = dips.filter(dip => is_at_corner(dip, points, speeds, corner))
  try found.min_by(dip => {
    distance = max(corner.entry - (dip.end else speeds.size), dip.top + 1 - corner.apex)
    (max(distance, 0), -dip.bottom)
  })
}

fn is_at_corner(dip: Dip, points: [Point], speeds: [F64], corner: Landmarks) -> Bool {
  if dip.bottom > corner.straight { return false }

  // If it's before the section, the lap has to be still in it, and not just have faded.
  if dip.bottom < corner.start {
    fall = points[(dab_before(points, dip.top) else dip.top)..=dip.bottom]
    return dip.end is some(end)
      and corner.entry < end
      and (fall.any(is_braking_alone) or speeds[corner.entry] - speeds[dip.bottom] > min_change)
  }

  // One that begins after the apex and has no end is the way down to the next corner.
  dip.top < corner.apex or dip.end is not none
}

fn dip_of(fall: Fall, speeds: [F64]) -> Dip {
  Fall { peak, bottom, next_peak } = fall
  end = next_peak.map(next => {
    regained = min(speeds[peak], speeds[next]) - min_change
    Size(bottom + (speeds[bottom..].find_where(speed => speed >= regained) else panic("it peaks")))
  })

  Dip { top: end_of_top_speed(speeds, peak, bottom), bottom, end }
}

// Returns where the speed is lowest in the dip around `middle`. The car may be slower still at
// either end, on its way up from the last corner or down to the next.
fn lowest_around(speeds: [F64], first: Size, middle: Size, last: Size) -> Size {
  from = middle - rim(speeds[first..=middle].reversed())
  to = middle + rim(speeds[middle..=last])
  from + (speeds[from..=to].find_min_by(speed => speed) else panic("it has the middle"))
}

// Given the speeds that lead away from a dip, returns the index of the last that has risen from
// the lowest before it, or of the very last if none has.
fn rim(speeds: [F64]) -> Size {
  var found = speeds.size - 1, lowest = speeds[0]
  for index, speed in speeds {
    if speed < lowest { lowest = speed } else if speed - lowest > min_change { found = index }
  }

  found
}
