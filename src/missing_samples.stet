// Finds where a lap is missing samples.
import ./recording { Micros, Millis, Recording, Sample, to_millis }

// A time without samples, in milliseconds from the start of its lap.
pub data Gap { from: Int, to: Int }

// A logger that's slower than this can't show a braking point.
const max_interval_ms = 1000

// How often the logger samples, as finely as its times tell. A fine one has the usual interval in
// microseconds.
pub type Cadence = coarse(Pace) | fine(Int)

pub fn cadence(session: Recording) -> Cadence {
  claim (result is :fine(_)) == (session.fine_times is not none)
  claim if result is :coarse(pace) { pace == usual_pace(session.samples) }
  claim if (result, session.fine_times) is (:fine(interval), some(times)) {
    is_median(interval, fine_steps_of(times), 1_000_000)
  }

  times = session.fine_times else return :coarse(usual_pace(session.samples))
  steps = List.filled_by(max(times.size - 1, 0), i => times[i + 1] - times[i])
  :fine(median(steps, max_interval_ms * 1000))
}

spec fn fine_steps_of(times: [Micros]) -> [Int] {
  range_list(1, times.size).map(i => times[i] - times[i - 1])
}

// Whether the logger wrote every value of every sample of the session's lap `index`.
pub spec fn has_every_sample(session: Recording, usual: Cadence, index: Size) -> Bool {
  (some(start), some(end)) =
    (session.fine_finishes.get(index), session.fine_finishes.get(index + 1)) else return false
  match usual {
    :coarse(pace) => is_fully_sampled(session, pace, to_millis(start), to_millis(end))
    :fine(interval) => session.fine_times is some(times)
      and is_finely_sampled(times, interval, start, end)
      and every time in session.blanks { not (to_millis(start) <= time <= to_millis(end)) }
  }
}

pub fn gaps_in_lap(session: Recording, usual: Cadence, index: Size) -> List<Gap> {
  require not session.samples.is_empty() and index + 1 < session.finishes.size
  claim result.is_empty() == has_every_sample(session, usual, index)

  (start, end) = (session.finishes[index], session.finishes[index + 1])
  match usual {
    :coarse(pace) => find_gaps(session, pace, start, end)
    :fine(interval) => {
      times = session.fine_times else panic("a fine cadence comes from fine times")
      (from, to) = (session.fine_finishes[index], session.fine_finishes[index + 1])
      fine_gaps(times, interval, from, to) + blank_samples(session, start, end)
    }
  }
}

// Whether the samples reach from `start` to `end`, with no two over 1.5 intervals apart.
spec fn is_finely_sampled(times: [Micros], interval: Int, start: Int, end: Int) -> Bool {
  times.size > 0
    and times[0] <= start + interval
    and times[times.size - 1] >= end - interval
    and every i in 1..times.size {
      if times[i] > start and times[i - 1] < end { 2 * (times[i] - times[i - 1]) <= 3 * interval }
    }
}

fn fine_gaps(times: [Micros], interval: Int, start: Micros, end: Micros) -> List<Gap> {
  require not times.is_empty()
  claim if times.is_sorted() {
    result.is_empty() == is_finely_sampled(times, interval, start, end)
  }

  var gaps = List<Gap>()
  (first, last) = (times[0], times[times.size - 1])
  if first > start + interval { gaps.push(gap_between(start, first, start)) }
  if last < end - interval { gaps.push(gap_between(last, end, start)) }
  gaps + fine_skips(times, interval, start, end)
}

fn fine_skips(times: [Micros], interval: Int, start: Micros, end: Micros) -> List<Gap> {
  claim if times.is_sorted() {
    result.is_empty() == every i in 1..times.size {
      if times[i] > start and times[i - 1] < end { 2 * (times[i] - times[i - 1]) <= 3 * interval }
    }
  }

  var gaps = List<Gap>()
  first = max(times.partition_point(time => time <= start), 1)
  for i in first..times.size {
    (from, to) = (times[i - 1], times[i])
    if from >= end { break }
    if 2 * (to - from) > 3 * interval { gaps.push(gap_between(from, to, start)) }
  }

  gaps
}

fn gap_between(from: Micros, to: Micros, start: Micros) -> Gap {
  Gap { from: to_millis(from) - to_millis(start), to: to_millis(to) - to_millis(start) }
}

// The cadence of a logger whose times are in milliseconds. `interval` is its usual step from one
// sample to the next, in whole milliseconds. Between 500 and 1,000 samples a second, a step that's
// 1 ms longer may be a lost sample or just rounding, so such a logger also has an `uneven_rate`, in
// samples a second.
pub data Pace { interval: Int, uneven_rate: Size? }

spec fn steps_of(samples: [Sample]) -> [Int] {
  range_list(1, samples.size).map(i => samples[i].time - samples[i - 1].time)
}

fn usual_pace(samples: [Sample]) -> Pace {
  // Long waits can't pass for the usual interval, unless they're at least half of the steps.
  claim result.interval <= 1000
  claim 2 * steps_of(samples).count(step => step >= result.interval) >= samples.size - 1
  claim if result.uneven_rate is some(rate) { 500 < rate < 1000 and result.interval <= 2 }

  steps = List.filled_by(max(samples.size - 1, 0), i => samples[i + 1].time - samples[i].time)
  prove steps == steps_of(samples)
  middle = median(steps, max_interval_ms)
  rate = usual_rate(samples) else return Pace { interval: middle, uneven_rate: none }

  // At 400 a second the median step could be 2 ms or 3, and 3 would let a lost sample pass.
  interval = if rate >= 400 { min(middle, 2) } else { middle }
  Pace { interval, uneven_rate: if 500 < rate < 1000 { rate } else { none } }
}

// Returns the median number of samples in each whole second that has any, or none if there's none.
fn usual_rate(samples: [Sample]) -> Size? {
  var counts = List<Size>(), rest = samples
  while rest.first() is some(first) {
    next_second = first.time + 1000 - (first.time - samples[0].time) % 1000
    count = rest.partition_point(sample => sample.time < next_second)
    if count < rest.size { counts.push(count) }
    rest = rest[count..]
  }

  // No logger is faster than this, so one that ever manages it has lost samples when it doesn't.
  if counts.has(1000) { return 1000 }
  try counts.sorted().get(counts.size / 2)
}

// Whether this is the median of the steps, or the limit if that's less.
spec fn is_median(middle: Int, steps: [Int], limit: Int) -> Bool {
  middle <= limit
    and 2 * steps.count(step => step >= middle) >= steps.size
    and (middle == limit or 2 * steps.count(step => step <= middle) >= steps.size)
}

fn median(take steps: List<Int>, limit: Int) -> Int {
  claim is_median(result, old steps, limit)

  if steps.is_empty() { return limit }
  steps.sort()
  min(steps[(steps.size - 1) / 2], limit)
}

// Whether no sample was lost just before sample `i`. A sample may be late by half an interval. At
// an uneven rate it may be late by 1 ms, if it's in a second that has all of its samples.
spec fn follows_on(samples: [Sample], pace: Pace, i: Int) -> Bool {
  step = samples[i].time - samples[i - 1].time
  if pace.uneven_rate is some(rate) and step == pace.interval + 1 {
    any first in max(i - rate, 0)..min(i, samples.size - rate) {
      samples[first + rate].time - samples[first].time <= 1000
    }
  } else {
    2 * step <= 3 * pace.interval
  }
}

// Whether the logger wrote every value of every sample from `start` to `end`.
spec fn is_fully_sampled(session: Recording, pace: Pace, start: Int, end: Int) -> Bool {
  samples = session.samples
  samples.size > 0
    and samples[0].time <= start + pace.interval
    and samples[samples.size - 1].time >= end - pace.interval
    and every time in session.blanks { not (start <= time <= end) }
    and every i in 1..samples.size {
      if samples[i].time > start and samples[i - 1].time < end { follows_on(samples, pace, i) }
    }
}

fn find_gaps(session: Recording, pace: Pace, start: Millis, end: Millis) -> List<Gap> {
  require not session.samples.is_empty()
  claim result.is_empty() == is_fully_sampled(session, pace, start, end)

  samples = session.samples
  var gaps = List<Gap>()
  first = samples[0].time
  last = samples[samples.size - 1].time
  if first > start + pace.interval { gaps.push(Gap { from: 0, to: first - start }) }
  if last < end - pace.interval { gaps.push(Gap { from: last - start, to: end - start }) }
  gaps + blank_samples(session, start, end) + skipped_samples(session, pace, start, end)
}

fn blank_samples(session: Recording, start: Millis, end: Millis) -> List<Gap> {
  claim result.is_empty() == every time in session.blanks { not (start <= time <= end) }

  first = session.blanks.partition_point(time => time < start)
  past = session.blanks.partition_point(time => time <= end)
  if past <= first { return [] }
  session.blanks[first..past].map(time => Gap { from: time - start, to: time - start })
}

fn skipped_samples(session: Recording, pace: Pace, start: Millis, end: Millis) -> List<Gap> {
  claim result.is_empty() == every i in 1..session.samples.size {
    if session.samples[i].time > start and session.samples[i - 1].time < end {
      follows_on(session.samples, pace, i)
    }
  }

  samples = session.samples
  var gaps = List<Gap>()
  first = max(samples.partition_point(sample => sample.time <= start), 1)
  for i in first..samples.size {
    (from, to) = (samples[i - 1].time, samples[i].time)
    if from >= end { break }
    if is_after_skip(samples, pace, i) { gaps.push(Gap { from: from - start, to: to - start }) }
  }

  gaps
}

fn is_after_skip(samples: [Sample], pace: Pace, i: Size) -> Bool {
  require 1 <= i < samples.size
  claim result == not follows_on(samples, pace, i)

  step = samples[i].time - samples[i - 1].time
  if pace.uneven_rate is some(rate) and step == pace.interval + 1 {
    for first in max(i - rate, 0)..min(i, samples.size - rate) {
      if samples[first + rate].time - samples[first].time <= 1000 { return false }
    }

    return true
  }

  2 * step > 3 * pace.interval
}
