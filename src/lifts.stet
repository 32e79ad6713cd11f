// Finds where a lap came off the throttle, and how much speed it shed there.
import ./recording { Millis, Recording, Sample }
import ./trace { Trace }
import ./wheel_locks

part lifts_spec

const min_lift_ms = 500

// What a lift sheds is in whole millionths of a km/h, so that a logger's decimals compare exactly.
pub const km_h = 1_000_000

// From a sample that's off full throttle to the next that's on it, or to the lap's end. The times
// are in milliseconds from the start of the lap. It sheds the speed at its first sample, less its
// lowest speed, counting the sample that ends it but no locked wheel.
pub data Lift { from: Size, to: Size, is_braked: Bool, shed: Int }

// A brief one may be just a gear change, so it's never light, extra or told.
pub fn Lift.is_brief(self) -> Bool { @to - @from < min_lift_ms }

// A car is flat out so long as it has no other kind of lift.
pub fn Lift.is_gear_change(self) -> Bool { @is_brief() and not @is_braked }

// Returns the brief ones too. This reads the samples and not the lap's trace, whose points on the
// timing lines are estimates. The trace only says where the wheels locked.
pub fn find(session: Recording, start: Millis, end: Millis, trace: Trace) -> List<Lift> {
  claim every lift in result { is_in_samples(lift, session.samples, start, end) }
  claim every lift in result {
    is_shed_in(lift, session.samples, start, wheel_locks.around(trace, lift.from, lift.to))
  }

  claim miss_no_sample(result, session.samples, start, end)
  claim are_in_order(result)

  samples = session.samples
  past = samples.partition_point(sample => sample.time < end)
  var found = List<Lift>(), first = samples.partition_point(sample => sample.time < start)
  while first < past {
    invariant first == 0
      or first >= past
      or samples[first - 1].time < start
      or samples[first - 1].reading.throttle >= 95.0
    invariant first >= past or every lift in found {
      lift.from < lift.to and start + lift.to <= samples[first].time
    }

    invariant miss_no_sample(found, samples[..min(first, past)], start, end)
    invariant every lift in found {
      is_shed_in(lift, samples, start, wheel_locks.around(trace, lift.from, lift.to))
    }

    var next = first, is_braked = false
    while next < past and not samples[next].reading.is_full_throttle() {
      invariant every i in first..next { not samples[i].reading.is_full_throttle() }
      invariant is_braked == any i in first..next { samples[i].reading.is_braking() }

      if samples[next].reading.is_braking() { is_braked = true }
      next += 1
    }

    from = samples[first].time - start
    to = (if next < past { samples[next].time } else { end }) - start
    if from < to {
      is_ended_by_sample = next < samples.size and samples[next].time == start + to
      last = if is_ended_by_sample { next } else { next - 1 }
      left_out = wheel_locks.around(trace, from, to)
      lift = Lift { from, to, is_braked, shed: shed_over(samples, first, last, start, left_out) }
      prove is_shed_in(lift, samples, start, left_out)
      found.push(lift)
    }

    first = next + 1
  }

  found
}

fn shed_over(samples: [Sample], first: Size, last: Size, start: Millis, left_out: Set<Int>) -> Int {
  require first <= last < samples.size
  claim is_shed_over(result, samples, first, last, start, left_out)

  // Neither of the session's own ends is ever in a lock.
  var from = first, to = last
  while left_out.has(samples[from].time - start) { from -= 1 }
  while left_out.has(samples[to].time - start) { to += 1 }
  fall_to_lowest(samples[from..to + 1], start, left_out)
}

fn fall_to_lowest(samples: [Sample], start: Millis, left_out: Set<Int>) -> Int {
  require not samples.is_empty() and not left_out.has(samples[0].time - start)
  claim is_fall_to_lowest(result, samples, start, left_out)

  lowest = samples.min_by(sample => (left_out.has(sample.time - start), sample.reading.speed))
    else panic("a lift has a sample")
  ((samples[0].reading.speed - lowest.reading.speed) * F64(km_h)).round().to_int()
    else panic("a recording's speeds are bounded")
}
