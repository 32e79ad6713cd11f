// Chooses the braking point, from the presses of the brake before the lap's lowest speed:
// 1. Take the first press after the lap's top speed, passing over a tap.
// 2. If there's none, look again from the reference's top speed, or from a dab that begins the dip.
// 3. Go back to the first go of that braking. If the car got over every press, there's no braking.
//
// Speeds are in km/h, and a press is known by the index of a point at which the brake is down.
part of marks

// A dab of the brake can be over before the car has lost `min_change`, but by no longer than this.
const max_lag_ms = 500

fn braking_point(search: Search, dip: OwnDip) -> Onset {
  claim is_braking_point(result, search.trace.points)

  points = search.trace.points
  pressed = choose_press(search, dip) else return :absent
  found = onset(points, search.index_at(search.site.corner.approach), pressed, is_braking, [])

  // If the brake has been held since an earlier lift, no sample shows a press for this corner.
  is_held = found is :at(position)
    and search.earlier.any(each => position < each.end <= points[pressed].position)
  if is_held { :already } else { found }
}

fn choose_press(search: Search, dip: OwnDip) -> Size? {
  if search.own is some(lift) and lift.is_braked { return choose_with_own_lift(search, dip, lift) }
  first_go(search, dip, try press_from(search, dip, top_speed_on_approach(search, dip)))
}

// The braking in the corner's own lift counts even if the car then regains its top speed, and it
// never gives way.
fn choose_with_own_lift(search: Search, dip: OwnDip, lift: Lift) -> Size? {
  (trace, fastest) = (search.trace, top_speed_on_approach(search, dip))
  (first, past) = (trace.index_at_time(lift.from), trace.index_at_time(lift.to))
  is_still_to_come = trace.points[min(fastest, past)..past].any(is_braking)
  pressed = try press_from(search, dip, if is_still_to_come { fastest } else { first })
  min(first_go(search, dip, pressed) else pressed, pressed)
}

// Returns where the lap's top speed ends. It may never regain the speed that it had before an
// earlier lift, or may do so late. So with one, that counts from the lift, and ends no later than
// the reference's does.
fn top_speed_on_approach(search: Search, dip: OwnDip) -> Size {
  first = start_of_approach(search, dip)
  last = if search.earlier.is_empty() { dip.bottom } else { reference_top_speed(search, dip) }
  speeds = search.trace.steady_speeds(first, last)
  first + end_of_top_speed(speeds, 0, speeds.size - 1)
}

// Returns where the reference's top speed ends, or where the lap is slowest if that's sooner.
fn reference_top_speed(search: Search, dip: OwnDip) -> Size {
  min(search.index_at(search.site.top_speed_end), dip.bottom)
}

// Returns the index from which the lap is clear of the last corner, and of any lift since.
fn start_of_approach(search: Search, dip: OwnDip) -> Size {
  (trace, latest) = (search.trace, reference_top_speed(search, dip))
  last = search.earlier.last_where(each => trace.index_at_time(each.lift.to) <= latest)
  last.map(each => settled_after(trace, each.lift, latest)) else search.first_index
}

// A brake that hardly slows the car can be over before its top speed ends. It still counts if it
// comes after the reference's, or starts the dip.
fn press_from(search: Search, dip: OwnDip, from: Size) -> Size? {
  (way_in, usual) = (search.trace.points[..=dip.bottom], reference_top_speed(search, dip))
  first_press(way_in, from, search.ignored)
    else first_press(way_in, min(usual, dip.dab else usual), search.ignored)
}

// Returns the dab that begins a dip whose top is at `top`: where the lap last braked, off the
// throttle, if its speed fell all the way from there.
fn dab_before(points: [Point], top: Size) -> Size? {
  from = points.partition_point(point => point.time < points[top].time - max_lag_ms)
  dab = from + (try points[from..=top].find_last_where(is_braking_alone))
  speed = points[dab].reading.speed
  if points[dab + 1..=top].all(point => point.reading.speed < speed) { dab } else { none }
}

// The points end at the lowest speed. A tap gives way to any later press that comes before that.
fn first_press(points: [Point], from: Size, ignored: [Period]) -> Size? {
  var pressed = try next_press(points, from, ignored)
  while end_of_tap(points, pressed) is some(released) {
    pressed = next_press(points[..points.size - 1], released, ignored) else break
  }

  pressed
}

fn next_press(points: [Point], from: Size, ignored: [Period]) -> Size? {
  from
    + (try points[from..].find_where(point => is_braking(point) and not is_during(ignored, point)))
}

// Returns where the brake comes up, if it's down at `pressed` and the throttle is full throughout
// that press.
fn end_of_tap(points: [Point], pressed: Size) -> Size? {
  after = pressed + (try points[pressed..].find_where(point => pedals(point) is not :both))
  before = points[..pressed].last_where(point => pedals(point) is not :both)
  is_tap = not is_braking(points[after]) and not (before is some(point) and is_braking(point))
  if is_tap { after } else { none }
}

// The brake is down at a lap's points `from..to`.
type Press { from: Size, to: Size }

// Returns the first go of the braking that has `pressed` in it, or none if the car got over every
// press before its dip began. The top speed doesn't tell one go from another, so this goes back
// through the presses, and compares the speed at each with the speeds after it.
fn first_go(search: Search, dip: OwnDip, pressed: Size) -> Size? {
  (trace, from) = (search.trace, min(start_of_approach(search, dip), pressed))
  var earlier = list_presses(trace.points[..=dip.bottom], from, pressed, search.ignored)

  // The way back starts from the last press, or from where the dip begins if they're all over by
  // then.
  var first = if earlier.any(press => press.to > dip.first) { earlier.pop() } else { none }
  var next = first?.from else dip.first

  // These cover the way from the press in hand to there.
  var fastest = first.map(press => speed_in(trace, press)) else arrival_speed(trace, dip.first)
  var full_throttle_ms = 0
  for press in reverse earlier {
    fastest = top_speed(trace, press.to, next, at_least: fastest)
    full_throttle_ms += time_at_full_throttle(trace.points[press.to..=next])

    speed = speed_in(trace, press)
    has_slowed = trace.points[press.from..=next].any(
      point => speed - point.reading.speed > min_change
        and speed - trace.steady_speed(point.time) > min_change
    )

    // On a straight, or if it lost next to nothing, the car needn't regain quite all of its speed.
    margin = if has_slowed and full_throttle_ms <= min_straight_ms { 0.0 } else { min_change }
    is_over = fastest > speed or (full_throttle_ms > 0 and fastest >= speed - margin)

    // Noise could make the car seem faster after a press that didn't slow it.
    if not is_over or (pressed < press.to and not has_slowed) { first = press }
    (next, fastest) = (press.from, max(fastest, speed))
  }

  go = try first
  if go.from <= pressed < go.to { pressed } else { go.from }
}

// Returns the press that's down at `chosen`, and any others but taps that begin after `first` and
// before the last of the points.
fn list_presses(points: [Point], first: Size, chosen: Size, ignored: [Period]) -> List<Press> {
  var presses = List<Press>(), to = first
  while next_press(points, to, ignored) is some(from) {
    to = from + (points[from..].find_where(point => not is_braking(point)) else points.size - from)
    is_held = from == first or is_braking(points[from - 1])
    is_go = not is_held and from < points.size - 1 and not points[from..to].all(is_full_throttle)
    if is_go or from <= chosen < to { presses.push(Press { from, to }) }
  }

  presses
}

fn speed_in(trace: Trace, press: Press) -> F64 {
  top_speed(trace, press.from, press.to, at_least: arrival_speed(trace, press.from))
}

// The speed that the car slows from is often a sharp peak, which the steady speed takes off.
fn arrival_speed(trace: Trace, index: Size) -> F64 {
  max(trace.points[max(index - 1, 0)].reading.speed, trace.points[index].reading.speed)
}

// Returns the top speed of the points `from..to`. A spike counts for no more than noise would.
fn top_speed(trace: Trace, from: Size, to: Size, at_least: F64) -> F64 {
  var top = at_least
  for point in trace.points[from..to] {
    if point.reading.speed <= top { continue }
    top = max(top, min(point.reading.speed, trace.steady_speed(point.time) + min_change))
  }

  top
}

fn time_at_full_throttle(points: [Point]) -> Int {
  var total = 0
  for i in 1..points.size {
    if points[i - 1].reading.is_full_throttle() { total += points[i].time - points[i - 1].time }
  }

  total
}
