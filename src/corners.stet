// Finds the corners in a lap's speed trace, and divides the lap into sections around them.
import ./sections { Corner, Layout }
import ./trace { Trace }

// In a corner, the speed falls by at least this many km/h and then rises by as many.
const min_speed_drop = 8.0

// On a long straight the speed levels off, so anything this near the top speed counts as the top.
const top_speed_margin = 2.0

const probe_interval_ms = 100

// A section starts 1.5 s before its corner's entry, so that it covers a lap that brakes earlier.
const lead_probes = 15

// The trace at a moment, whatever the logger's rate.
type Probe { position: Size, speed: F64 }

pub fn find_layout(trace: Trace) -> Layout {
  require trace.length() > 0
  claim result.length == trace.length()

  probes = probe(trace)
  speeds = probes.map(each => each.speed)
  apexes = find_apexes(speeds)
  var layout = Layout.new(trace.length()), previous = 0
  for index, apex in apexes {
    entry = end_of_top_speed(speeds, previous, apex)
    exit_end = end_of_top_speed(speeds, apex, apexes.get(index + 1) else speeds.size - 1)
    corner = Corner {
      number: index + 1,
      approach: probes[previous].position,
      entry: probes[entry].position,
      apex: probes[apex].position,
      exit_end: probes[exit_end].position,
    }

    start = if index == 0 { max(entry - lead_probes, 0) } else { lead_in(previous, entry) }
    if probes[start].position < layout.length {
      layout.begin(probes[start].position, :corner(corner))
    }

    previous = apex
  }

  // If braking for the first corner starts before the line, that's not the last corner's doing.
  last_top = end_of_top_speed(speeds, previous, speeds.size - 1)
  if not apexes.is_empty() and speeds[last_top] - speeds[speeds.size - 1] >= min_speed_drop {
    start = probes[lead_in(previous, last_top)].position
    if start < layout.length { layout.begin(start, :run_to_line) }
  }

  layout
}

// Where corners are close together, the boundary is halfway along the straight between them.
fn lead_in(previous_apex: Size, entry: Size) -> Size {
  max(entry - lead_probes, (previous_apex + entry + 1) / 2)
}

fn probe(trace: Trace) -> List<Probe> {
  List.filled_by(trace.duration().ceil_div(probe_interval_ms) + 1, i => {
    time = min(i * probe_interval_ms, trace.duration())
    Probe { position: trace.point_at_time(time).position, speed: trace.steady_speed(time) }
  })
}

// A corner can straddle the finish line, so this looks at three laps in a row and keeps what it
// finds in the middle one. The outer two are shifted in speed, to join it without a step.
fn find_apexes(speeds: [F64]) -> List<Size> {
  count = speeds.size - 1
  step = speeds[count] - speeds[0]
  laps =
    speeds[..count].map(speed => speed - step) + speeds[..count] + speeds.map(speed => speed + step)
  find_dips(laps).filter_map(at => if count <= at < 2 * count { Size.of(at - count) } else { none })
}

// Returns the index of the lowest speed in each dip.
fn find_dips(speeds: [F64]) -> List<Size> {
  // `extreme` is the lowest speed so far in a dip, and the highest outside one.
  var dips = List<Size>(), extreme = 0, is_in_dip = false
  for index, speed in speeds {
    turned_by = if is_in_dip { speed - speeds[extreme] } else { speeds[extreme] - speed }
    if turned_by < 0.0 {
      extreme = index
    } else if turned_by >= min_speed_drop {
      if is_in_dip { dips.push(extreme) }
      (extreme, is_in_dip) = (index, not is_in_dip)
    }
  }

  dips
}

// Returns the last index in `first..=last` at which the speed is about its highest there.
pub fn end_of_top_speed(speeds: [F64], first: Size, last: Size) -> Size {
  part = speeds[first..=last]
  top = part.max_by(speed => speed) else panic("the range isn't empty")
  first
    + (part.find_last_where(speed => speed >= top - top_speed_margin) else panic("top is there"))
}
