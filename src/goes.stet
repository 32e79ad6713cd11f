// Tells the first go of a corner's braking from a press that the car has got over. Speeds are in
// km/h.
import ./own_dip { min_change, min_straight_ms }
import ./trace { Point, Trace }

// The brake is down at a lap's points `from..to`.
pub data Press { from: Size, to: Size }

// Returns the index of a point in the corner's first go, or none if the car got over every press
// before its dip began. The presses are those before its lowest speed, and `pressed` is in the one
// that follows the top speed.
pub fn find_first(
  trace: Trace,
  take presses: List<Press>,
  pressed: Size,
  dip_start: Size,
) -> Size? {
  // If the dip begins with no braking, an empty press stands for it.
  unbraked = Press { from: dip_start, to: dip_start }
  if presses.all(press => press.to <= dip_start) { presses.push(unbraked) }

  var first = presses[presses.size - 1]

  // These cover the way from the press in hand to the last.
  var fastest = speed_at(trace, first), full_throttle_ms = 0
  for i in reverse 0..presses.size - 1 {
    (press, next) = (presses[i], presses[i + 1])
    fastest = top_speed(trace, press.to, next.from, at_least: fastest)
    full_throttle_ms += time_at_full_throttle(trace.points[press.to..=next.from])

    speed = speed_at(trace, press)
    has_slowed = trace.points[press.from..=next.from].any(
      point => speed - point.reading.speed > min_change
        and speed - trace.steady_speed(point.time) > min_change
    )

    // On a straight, or if it lost next to nothing, the car needn't regain quite all of its speed.
    margin = if has_slowed and full_throttle_ms <= min_straight_ms { 0.0 } else { min_change }
    is_over = fastest > speed or (full_throttle_ms > 0 and fastest >= speed - margin)

    // Noise could make the car seem faster after a press that didn't slow it.
    if not is_over or (pressed < press.to and not has_slowed) { first = press }
    fastest = max(fastest, speed)
  }

  if first == unbraked { return none }
  if first.from <= pressed < first.to { pressed } else { first.from }
}

// The speed that the car brakes from is often a sharp peak, which the steady speed takes off.
fn speed_at(trace: Trace, press: Press) -> F64 {
  (before, first) = (trace.points[max(press.from - 1, 0)], trace.points[press.from])
  top_speed(trace, press.from, press.to, at_least: max(before.reading.speed, first.reading.speed))
}

// Returns the top speed of the points `from..to`. A spike counts for no more than noise would.
fn top_speed(trace: Trace, from: Size, to: Size, at_least: F64) -> F64 {
  var top = at_least
  for point in trace.points[from..to] {
    if point.reading.speed <= top { continue }
    top = max(top, min(point.reading.speed, trace.steady_speed(point.time) + min_change))
  }

  top
}

fn time_at_full_throttle(points: [Point]) -> Int {
  var total = 0
  for i in 1..points.size {
    if points[i - 1].reading.is_full_throttle() { total += points[i].time - points[i - 1].time }
  }

  total
}
