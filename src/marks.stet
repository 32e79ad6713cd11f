// Finds how a lap took a corner: where it braked, was slowest and got back to full throttle.
// mark_search says where to look, and each of the other parts has the rule for one mark.
import ./lift_kinds { ClassifiedLift }
import ./lifts { Lift }
import ./sections { Corner, Section }
import ./speed_shape { Fall, end_of_top_speed, find_falls }
import ./trace { Point, Trace, steadying_ms }
import ./wheel_locks

part mark_search, own_dip, braking, full_throttle

// A smaller change in speed, in km/h, may be the sensor's noise.
const min_change = 2.0

// A car that has been back on the throttle for longer is on a straight.
const min_straight_ms = 2500

// Where a pedal went down. With `already`, it had been down since before the corner.
pub type Onset = at(Size) | already | absent

pub fn Onset.position(self) -> Size? {
  if self is :at(position) { position } else { none }
}

pub data Marks { braking: Onset, lowest_at: Size, lowest_speed: F64, full_throttle: Onset }

// `classified` has the lap's lifts that have a kind, and `last_lowest` is the track position where
// it was slowest in the corner before. A lap with no samples has no marks.
pub fn find(
  trace: Trace,
  site: Site,
  classified: [ClassifiedLift],
  last_lowest: Size = 0,
) -> Marks? {
  claim if result is some(found) { are_shown(found, trace.points) }
  claim (result is none) == every point in trace.points { not point.is_sample }

  search = Search.new(trace, site, classified, last_lowest)
  dip = find_own_dip(search)
  slowest_sample = try trace.sample_near(dip.bottom)
  Marks {
    braking: braking_point(search, dip),
    lowest_at: slowest_sample.position,
    lowest_speed: slowest_sample.reading.speed,
    full_throttle: return_to_full_throttle(search, dip),
  }
}

fn is_braking(point: Point) -> Bool { point.reading.is_braking() }
fn is_full_throttle(point: Point) -> Bool { point.reading.is_full_throttle() }
fn is_braking_alone(point: Point) -> Bool { is_braking(point) and not is_full_throttle(point) }

type Pedals = throttle_only | both | lifted

fn pedals(point: Point) -> Pedals {
  if not is_full_throttle(point) {
    :lifted
  } else if is_braking(point) {
    :both
  } else {
    :throttle_only
  }
}

// Returns where the pedal went down, given that it's down at `last`. It looks back as far as
// `first`, and passes over the `ignored` periods.
fn onset(
  points: [Point],
  first: Size,
  last: Size,
  is_down: fn(Point) -> Bool,
  ignored: [Period],
) -> Onset {
  claim if result is :at(position) {
    any i in 1..points.size {
      points[i].position == position and is_down(points[i]) and not is_down(points[i - 1])
    }
  }

  up = points[first..=last].find_last_where(
    point => not is_down(point) and not is_during(ignored, point)
  ) else return :already
  down = points[first + up..=last].find_where(is_down) else panic("it's down at the last")
  :at(points[first + up + down].position)
}

// Whether each mark is at a point that shows it.
pub spec fn are_shown(found: Marks, points: [Point]) -> Bool {
  is_braking_point(found.braking, points)
    and is_throttle_point(found.full_throttle, points)
    and any point in points {
      point.is_sample
        and point.position == found.lowest_at
        and identical(point.reading.speed, found.lowest_speed)
    }
}

spec fn is_braking_point(mark: Onset, points: [Point]) -> Bool {
  :at(position) = mark else return true
  any i in 1..points.size {
    points[i].position == position
      and points[i].reading.brake >= 5.0
      and not (points[i - 1].reading.brake >= 5.0)
  }
}

spec fn is_throttle_point(mark: Onset, points: [Point]) -> Bool {
  :at(position) = mark else return true
  any i in 1..points.size {
    points[i].position == position
      and points[i].reading.throttle >= 95.0
      and not (points[i - 1].reading.throttle >= 95.0)
  }
}
