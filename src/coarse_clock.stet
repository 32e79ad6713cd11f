// Finds lost samples where the times are in whole milliseconds, whose rounding can look like one.
part of missing_samples

// The cadence of a logger whose times are in milliseconds. `interval` is its usual step from one
// sample to the next, in whole milliseconds. Between 500 and 1,000 samples a second, a step that's
// 1 ms longer may be a lost sample or just rounding, so such a logger also has an `uneven_rate`, in
// samples a second.
pub data Pace { interval: Int, uneven_rate: Size? }

fn usual_pace(samples: [Sample]) -> Pace {
  // Long waits can't pass for the usual interval, unless they're at least half of the steps.
  claim result.interval <= 1000
  claim 2 * coarse_steps_of(samples).count(step => step >= result.interval) >= samples.size - 1
  claim if result.uneven_rate is some(rate) { 500 < rate < 1000 and result.interval <= 2 }

  steps = List.filled_by(max(samples.size - 1, 0), i => samples[i + 1].time - samples[i].time)
  prove steps == coarse_steps_of(samples)
  middle = median(steps, max_interval_ms)
  rate = usual_rate(samples) else return Pace { interval: middle, uneven_rate: none }

  // At 400 a second the median step could be 2 ms or 3, and 3 would let a lost sample pass.
  interval = if rate >= 400 { min(middle, 2) } else { middle }
  Pace { interval, uneven_rate: if 500 < rate < 1000 { rate } else { none } }
}

// Returns the median number of samples in each whole second that has any, or none if there's none.
fn usual_rate(samples: [Sample]) -> Size? {
  var counts = List<Size>(), rest = samples
  while rest.first() is some(first) {
    next_second = first.time + 1000 - (first.time - samples[0].time) % 1000
    count = rest.partition_point(sample => sample.time < next_second)
    if count < rest.size { counts.push(count) }
    rest = rest[count..]
  }

  // No logger is faster than this, so one that ever manages it has lost samples when it doesn't.
  if counts.has(1000) { return 1000 }
  try counts.sorted().get(counts.size / 2)
}

fn coarse_gaps(session: Recording, pace: Pace, start: Millis, end: Millis) -> List<Gap> {
  require not session.samples.is_empty()
  claim result.is_empty() == is_coarsely_sampled(session, pace, start, end)

  samples = session.samples
  var gaps = List<Gap>()
  first = samples[0].time
  last = samples[samples.size - 1].time
  if first > start + pace.interval { gaps.push(Gap { from: 0, to: first - start }) }
  if last < end - pace.interval { gaps.push(Gap { from: last - start, to: end - start }) }
  gaps + blank_samples(session, start, end) + coarse_skips(session, pace, start, end)
}

fn coarse_skips(session: Recording, pace: Pace, start: Millis, end: Millis) -> List<Gap> {
  claim result.is_empty() == every i in 1..session.samples.size {
    if session.samples[i].time > start and session.samples[i - 1].time < end {
      follows_on(session.samples, pace, i)
    }
  }

  samples = session.samples
  var gaps = List<Gap>()
  first = max(samples.partition_point(sample => sample.time <= start), 1)
  for i in first..samples.size {
    (from, to) = (samples[i - 1].time, samples[i].time)
    if from >= end { break }
    if is_after_skip(samples, pace, i) { gaps.push(Gap { from: from - start, to: to - start }) }
  }

  gaps
}

fn is_after_skip(samples: [Sample], pace: Pace, i: Size) -> Bool {
  require 1 <= i < samples.size
  claim result == not follows_on(samples, pace, i)

  step = samples[i].time - samples[i - 1].time
  if pace.uneven_rate is some(rate) and step == pace.interval + 1 {
    for first in max(i - rate, 0)..min(i, samples.size - rate) {
      if samples[first + rate].time - samples[first].time <= 1000 { return false }
    }

    return true
  }

  2 * step > 3 * pace.interval
}

spec fn coarse_steps_of(samples: [Sample]) -> [Int] {
  range_list(1, samples.size).map(i => samples[i].time - samples[i - 1].time)
}

// Whether no sample was lost just before sample `i`. A sample may be late by half an interval. At
// an uneven rate it may be late by 1 ms, if it's in a second that has all of its samples.
spec fn follows_on(samples: [Sample], pace: Pace, i: Int) -> Bool {
  step = samples[i].time - samples[i - 1].time
  if pace.uneven_rate is some(rate) and step == pace.interval + 1 {
    any first in max(i - rate, 0)..min(i, samples.size - rate) {
      samples[first + rate].time - samples[first].time <= 1000
    }
  } else {
    2 * step <= 3 * pace.interval
  }
}

// Whether the logger wrote every value of every sample from `start` to `end`.
spec fn is_coarsely_sampled(session: Recording, pace: Pace, start: Int, end: Int) -> Bool {
  samples = session.samples
  samples.size > 0
    and samples[0].time <= start + pace.interval
    and samples[samples.size - 1].time >= end - pace.interval
    and every time in session.blanks { not (start <= time <= end) }
    and every i in 1..samples.size {
      if samples[i].time > start and samples[i - 1].time < end { follows_on(samples, pace, i) }
    }
}
