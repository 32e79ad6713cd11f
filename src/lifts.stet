// Finds where a lap came off the throttle, and which of those lifts the reference didn't make.
import ./flaws { Gap }
import ./recording { Millis, Recording, Sample }
import ./trace { Trace }

const min_lift_ms = 500

// From a sample that's off full throttle to the next that's on it, or to the lap's end. The times
// are in milliseconds from the start of the lap.
pub data Lift { from: Size, to: Size, is_braked: Bool }

// A brief one may be just a gear change, so it only counts as the reference's lift for a corner.
pub fn Lift.is_brief(self) -> Bool { @to - @from < min_lift_ms }

// A lift where the reference was flat out. `start` and `end` are its track positions.
pub data ExtraLift { lift: Lift, start: Size, end: Size, touches_gap: Bool = false }

// Whether the samples of the lap from `start` to `end` show this lift, no longer and no shorter.
pub spec fn is_in_samples(lift: Lift, samples: [Sample], start: Int, end: Int) -> Bool {
  (from, to) = (start + lift.from, start + lift.to)
  from < to <= end
    and any i in 0..samples.size {
      samples[i].time == from
        and (i == 0 or samples[i - 1].time < start or samples[i - 1].reading.throttle >= 95.0)
    }
    and every sample in samples {
      not (from <= sample.time < to and sample.reading.throttle >= 95.0)
    }
    and (to == end
      or any sample in samples { sample.time == to and sample.reading.throttle >= 95.0 })
    and lift.is_braked
      == any sample in samples { from <= sample.time < to and sample.reading.brake >= 5.0 }
}

// Returns the brief ones too. This reads the samples and not the lap's trace, whose points on the
// timing lines are estimates.
pub fn find(session: Recording, start: Millis, end: Millis) -> List<Lift> {
  claim every lift in result { is_in_samples(lift, session.samples, start, end) }

  samples = session.samples
  past = samples.partition_point(sample => sample.time < end)
  var found = List<Lift>(), first = samples.partition_point(sample => sample.time < start)
  while first < past {
    invariant first == 0
      or first >= past
      or samples[first - 1].time < start
      or samples[first - 1].reading.throttle >= 95.0

    var next = first, is_braked = false
    while next < past and not samples[next].reading.is_full_throttle() {
      invariant every i in first..next { not samples[i].reading.is_full_throttle() }
      invariant is_braked == any i in first..next { samples[i].reading.is_braking() }

      if samples[next].reading.is_braking() { is_braked = true }
      next += 1
    }

    from = samples[first].time - start
    to = (if next < past { samples[next].time } else { end }) - start
    if from < to { found.push(Lift { from, to, is_braked }) }
    first = next + 1
  }

  found
}

// Leaves out the brief lifts, apart from those that end at a corner's return to full throttle.
pub fn counted(reference: Trace, all: [Lift], returns: [Size]) -> List<Lift> {
  all.filter(lift => {
    not lift.is_brief()
      or covers_any(reference.position_at(lift.from), reference.position_at(lift.to), returns)
  })
}

// The positions are in track order.
fn covers_any(start: Size, end: Size, positions: [Size]) -> Bool {
  positions.get(positions.partition_point(each => each < start)) is some(next) and next <= end
}

// Whether this is one of a lap's own lifts, of at least 0.5 s, and starts where the car was at its
// first sample.
pub spec fn is_placed(extra: ExtraLift, own: [Lift], aligned: Trace) -> Bool {
  first = aligned.points.get(aligned.index_at_time(extra.lift.from))
  own.has(extra.lift)
    and extra.lift.from + 500 <= extra.lift.to
    and first is some(point)
    and point.position == extra.start
}

// Returns the lifts of the lap that overlap none of the reference's and cover no apex. Every list
// but `gaps` is in track order.
pub fn find_extra(
  reference: Trace,
  usual: [Lift],
  aligned: Trace,
  actual: [Lift],
  apexes: [Size],
  gaps: [Gap],
) -> List<ExtraLift> {
  claim every each in result { is_placed(each, actual, aligned) }

  var extra = List<ExtraLift>()
  for lift in actual {
    if lift.is_brief() { continue }
    (start, end) = (aligned.position_at(lift.from), aligned.position_at(lift.to))
    other = usual.get(usual.partition_point(each => reference.position_at(each.to) <= start))
    if other is some(next) and reference.position_at(next.from) < end { continue }
    if covers_any(start, end, apexes) { continue }
    extra.push(ExtraLift { lift, start, end })
  }

  for gap in gaps {
    for i in extra.partition_point(each => each.lift.to < gap.from)..extra.size {
      if extra[i].lift.from > gap.to { break }
      extra[i].touches_gap = true
    }
  }

  extra
}

// Returns those that begin at or after `start`, and before `end`.
pub fn beginning_in(extra: [ExtraLift], start: Int, end: Int) -> [ExtraLift] {
  rest = extra[extra.partition_point(each => each.start < start)..]
  rest[..rest.partition_point(each => each.start < end)]
}
