// Finds the corners in a lap's speed trace, and divides the lap into sections around them.
import ./laps { Lap }
import ./sections { Corner, Layout }
import ./speed_shape { end_of_top_speed, find_falls }
import ./trace { Trace }

// In a corner, the speed falls by at least this many km/h and then rises by as many.
const min_speed_drop = 8.0

const probe_interval_ms = 100

// A section starts this long before its corner's entry, so that it covers a lap that brakes
// earlier.
const lead_ms = 1500

// A car that's flat out for longer after its top speed ends is only fading on a straight.
const max_flat_out_ms = 1000

// The trace at a moment, whatever the logger's rate.
type Probe { time: Size, position: Size, speed: F64 }

pub fn find_layout(lap: Lap) -> Layout {
  claim result.length == lap.trace.length()

  trace = lap.trace
  probes = probe(trace)
  speeds = probes.map(each => each.speed)
  apexes = find_apexes(speeds)
  var layout = Layout.new(trace.length()), previous = 0
  for index, apex in apexes {
    top = end_of_top_speed(speeds, previous, apex)
    entry = start_of_slowing(lap, probes[top].time, probes[apex].time)
    exit_end = end_of_top_speed(speeds, apex, apexes.get(index + 1) else speeds.size - 1)
    corner = Corner {
      number: index + 1,
      approach: probes[previous].position,
      entry: trace.position_at(entry),
      apex: probes[apex].position,
      exit_end: probes[exit_end].position,
    }

    start_time = if index == 0 {
      max(entry - lead_ms, 0)
    } else {
      lead_in(probes[previous].time, entry)
    }

    start = trace.position_at(start_time)
    if start < layout.length { layout.begin(start, :corner(corner)) }
    previous = apex
  }

  // If braking for the first corner starts before the line, that's not the last corner's doing.
  last_top = end_of_top_speed(speeds, previous, speeds.size - 1)
  if not apexes.is_empty() and speeds[last_top] - speeds[speeds.size - 1] >= min_speed_drop {
    entry = start_of_slowing(lap, probes[last_top].time, lap.time())
    start = trace.position_at(lead_in(probes[previous].time, entry))
    if start < layout.length { layout.begin(start, :run_to_line) }
  }

  layout
}

// Returns when the car starts to slow for a corner, given the times of the end of its top speed and
// of the apex. A tap of the brake is no lift, so the car is still flat out through one.
fn start_of_slowing(lap: Lap, top: Size, apex: Size) -> Size {
  ahead = lap.lifts[lap.lifts.partition_point(each => each.to <= top)..]
  lift = ahead.first_where(each => not each.is_gear_change() or each.from >= apex) else return top

  // The brake may go down before the throttle comes up.
  points = lap.trace.points
  var first = lap.trace.index_at_time(lift.from)
  while points[first].time > top
      and points[first - 1..=first].all(point => point.reading.is_braking()) {
    first -= 1
  }

  slows = points[first].time
  if top + max_flat_out_ms < slows < apex { slows } else { top }
}

// Where corners are close together, the boundary is halfway along the straight between them.
fn lead_in(previous_apex: Size, entry: Size) -> Size {
  halfway = ((previous_apex + entry) / 2).round_up(probe_interval_ms)
  max(entry - lead_ms, halfway)
}

fn probe(trace: Trace) -> List<Probe> {
  List.filled_by(trace.duration().ceil_div(probe_interval_ms) + 1, i => {
    time = min(i * probe_interval_ms, trace.duration())
    Probe { time, position: trace.position_at(time), speed: trace.steady_speed(time) }
  })
}

// A corner can straddle the finish line, so this looks at three laps in a row and keeps what it
// finds in the middle one. The outer two are shifted in speed, to join it without a step.
fn find_apexes(speeds: [F64]) -> List<Size> {
  count = speeds.size - 1
  step = speeds[count] - speeds[0]
  laps =
    speeds[..count].map(speed => speed - step) + speeds[..count] + speeds.map(speed => speed + step)
  find_falls(laps, change => change >= min_speed_drop).filter_map(fall => {
    is_apex = fall.next_peak is not none and count <= fall.bottom < 2 * count
    if is_apex { Size.of(fall.bottom - count) } else { none }
  })
}
