// Finds how a lap took a corner: where it braked, was slowest and got back to full throttle.
import ./corners
import ./sections { Corner }
import ./trace { Point, Trace, steadying_ms }

// A shorter stab, such as the blip of a downshift, isn't a return to full throttle.
const full_throttle_hold_ms = 300

// Where a pedal went down. With `already`, it had been down since before the corner.
pub type Onset = at(Size) | already | absent

pub fn Onset.position(self) -> Size? {
  if self is :at(position) { position } else { none }
}

pub data Marks { braking: Onset, lowest_at: Size, lowest_speed: F64, full_throttle: Onset }

// The lowest speed is looked for up to `end`, where the next section starts.
pub fn find(trace: Trace, corner: Corner, end: Size) -> Marks {
  approach = trace.index_at(corner.approach)
  entry = trace.index_at(corner.entry)
  lowest = slowest_point(trace, entry, trace.index_at(end))
  Marks {
    braking: braking_point(trace, approach, lowest),
    lowest_at: trace.points[lowest].position,
    lowest_speed: trace.points[lowest].reading.speed,
    full_throttle: return_to_full_throttle(trace, entry, lowest, trace.index_at(corner.exit_end)),
  }
}

fn steady_speeds(trace: Trace, first: Size, last: Size) -> List<F64> {
  trace.points[first..=last].map(point => trace.steady_speed(point.time))
}

// The steady speed says roughly where the car was slowest, and the samples near there say exactly.
fn slowest_point(trace: Trace, first: Size, last: Size) -> Size {
  points = trace.points[first..=last]
  rough = steady_speeds(trace, first, last).find_min_by(speed => speed) else panic("it has a point")
  time = points[rough].time
  from = points.partition_point(point => point.time < time - steadying_ms)
  to = points.partition_point(point => point.time <= time + steadying_ms)
  exact = points[from..to].find_min_by(point => point.reading.speed) else panic("it has `rough`")
  first + from + exact
}

fn is_braking(point: Point) -> Bool { point.reading.is_braking() }
fn is_full_throttle(point: Point) -> Bool { point.reading.is_full_throttle() }

// The search starts from the lap's top speed, which skips a tap of the brake on the straight.
fn braking_point(trace: Trace, approach: Size, lowest: Size) -> Onset {
  speeds = steady_speeds(trace, approach, lowest)
  top = approach + corners.end_of_top_speed(speeds, 0, speeds.size - 1)
  pressed = trace.points[top..=lowest].find_where(is_braking) else return :absent
  onset(trace.points[approach..top + pressed + 1], is_braking)
}

fn return_to_full_throttle(trace: Trace, entry: Size, lowest: Size, exit_end: Size) -> Onset {
  for index in lowest..=exit_end {
    if holds_full_throttle(trace.points[index..]) {
      return onset(trace.points[entry..=index], is_full_throttle)
    }
  }

  :absent
}

// Whether the throttle is full from the first of these points, for long enough or to the lap's end.
fn holds_full_throttle(points: [Point]) -> Bool {
  for point in points {
    if not is_full_throttle(point) { return false }
    if point.time - points[0].time >= full_throttle_hold_ms { break }
  }

  true
}

// Returns where the pedal went down, given that it's down at the last of these points.
fn onset(points: [Point], is_down: fn(Point) -> Bool) -> Onset {
  last_up = points.find_last_where(point => not is_down(point)) else return :already
  :at(points[last_up + 1].position)
}
