// Finds lost samples where the times are finer than a millisecond, and so show every one.
part of missing_samples

fn fine_gaps(times: [Micros], interval: Int, start: Micros, end: Micros) -> List<Gap> {
  require not times.is_empty()
  claim if times.is_sorted() {
    result.is_empty() == is_finely_sampled(times, interval, start, end)
  }

  var gaps = List<Gap>()
  (first, last) = (times[0], times[times.size - 1])
  if first > start + interval { gaps.push(gap_between(start, first, start)) }
  if last < end - interval { gaps.push(gap_between(last, end, start)) }
  gaps + fine_skips(times, interval, start, end)
}

fn fine_skips(times: [Micros], interval: Int, start: Micros, end: Micros) -> List<Gap> {
  claim if times.is_sorted() {
    result.is_empty() == every i in 1..times.size {
      if times[i] > start and times[i - 1] < end { 2 * (times[i] - times[i - 1]) <= 3 * interval }
    }
  }

  var gaps = List<Gap>()
  first = max(times.partition_point(time => time <= start), 1)
  for i in first..times.size {
    (from, to) = (times[i - 1], times[i])
    if from >= end { break }
    if 2 * (to - from) > 3 * interval { gaps.push(gap_between(from, to, start)) }
  }

  gaps
}

fn gap_between(from: Micros, to: Micros, start: Micros) -> Gap {
  Gap { from: to_millis(from) - to_millis(start), to: to_millis(to) - to_millis(start) }
}

spec fn fine_steps_of(times: [Micros]) -> [Int] {
  range_list(1, times.size).map(i => times[i] - times[i - 1])
}

// Whether the samples reach from `start` to `end`, with no two over 1.5 intervals apart.
spec fn is_finely_sampled(times: [Micros], interval: Int, start: Int, end: Int) -> Bool {
  times.size > 0
    and times[0] <= start + interval
    and times[times.size - 1] >= end - interval
    and every i in 1..times.size {
      if times[i] > start and times[i - 1] < end { 2 * (times[i] - times[i - 1]) <= 3 * interval }
    }
}
