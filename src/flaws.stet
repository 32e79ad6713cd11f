// Finds what makes a lap unfit to be the reference.
import ./recording { Millis, PitCrossing, Recording, Sample }

pub table Flaw    | description: Str {
  pits            | "through the pits"
  missing_samples | "missing samples"
  not_one_circuit | "not one circuit"
}

// A time without samples, in milliseconds from the start of its lap.
pub data Gap { from: Int, to: Int }

// A logger that's slower than this can't show a braking point.
const max_interval_ms = 1000

// How far a lap's length may be from the usual one. A speed sensor drifts by much less.
const length_tolerance_percent = 5

// Whether the car may have been in the pit lane between `start` and `end`. An entry counts until
// the next pit line, and an exit since the last one, so a line that was missed hides no pit lap.
pub spec fn visits_pits(crossings: [PitCrossing], start: Int, end: Int) -> Bool {
  any i in 0..crossings.size {
    if crossings[i].is_entry {
      crossings[i].time <= end and (i == crossings.size - 1 or start <= crossings[i + 1].time)
    } else {
      start <= crossings[i].time and (i == 0 or crossings[i - 1].time <= end)
    }
  }
}

pub fn is_pit_lap(session: Recording, start: Millis, end: Millis) -> Bool {
  require start < end
  claim result == visits_pits(session.pit_crossings, start, end)

  // However the pit lines pair up, a lap that crossed one is a pit lap.
  claim every crossing in session.pit_crossings {
    if start <= crossing.time <= end { result }
  }

  crossings = session.pit_crossings
  index = crossings.partition_point(crossing => crossing.time < start)
  if index > 0 and crossings[index - 1].is_entry { return true }
  crossings.get(index) is some(next) and (next.time <= end or not next.is_entry)
}

// Returns the logger's usual time between samples, in milliseconds.
pub fn usual_interval(samples: [Sample]) -> Int {
  claim result <= 1000

  if samples.size < 2 { return max_interval_ms }
  var intervals = List.filled_by(samples.size - 1, i => samples[i + 1].time - samples[i].time)
  intervals.sort()
  min(intervals[(intervals.size - 1) / 2], max_interval_ms)
}

// Whether the logger wrote every value of every sample from `start` to `end`. A sample may be late
// by half an interval.
pub spec fn is_fully_sampled(session: Recording, interval: Int, start: Int, end: Int) -> Bool {
  samples = session.samples
  samples.size > 0
    and samples[0].time <= start + interval
    and samples[samples.size - 1].time >= end - interval
    and every time in session.blanks { not (start <= time <= end) }
    and every i in 1..samples.size {
      if samples[i].time > start and samples[i - 1].time < end {
        2 * (samples[i].time - samples[i - 1].time) <= 3 * interval
      }
    }
}

pub fn find_gaps(session: Recording, interval: Int, start: Millis, end: Millis) -> List<Gap> {
  require not session.samples.is_empty()
  claim result.is_empty() == is_fully_sampled(session, interval, start, end)

  samples = session.samples
  var gaps = List<Gap>()
  first = samples[0].time
  last = samples[samples.size - 1].time
  if first > start + interval { gaps.push(Gap { from: 0, to: first - start }) }
  if last < end - interval { gaps.push(Gap { from: last - start, to: end - start }) }
  gaps + blank_samples(session, start, end) + skipped_samples(session, interval, start, end)
}

fn blank_samples(session: Recording, start: Millis, end: Millis) -> List<Gap> {
  claim result.is_empty() == every time in session.blanks { not (start <= time <= end) }

  first = session.blanks.partition_point(time => time < start)
  past = session.blanks.partition_point(time => time <= end)
  if past <= first { return [] }
  session.blanks[first..past].map(time => Gap { from: time - start, to: time - start })
}

fn skipped_samples(session: Recording, interval: Int, start: Millis, end: Millis) -> List<Gap> {
  claim result.is_empty() == every i in 1..session.samples.size {
    if session.samples[i].time > start and session.samples[i - 1].time < end {
      2 * (session.samples[i].time - session.samples[i - 1].time) <= 3 * interval
    }
  }

  samples = session.samples
  var gaps = List<Gap>()
  first = max(samples.partition_point(sample => sample.time <= start), 1)
  for i in first..samples.size {
    (from, to) = (samples[i - 1].time, samples[i].time)
    if from >= end { break }
    if 2 * (to - from) > 3 * interval { gaps.push(Gap { from: from - start, to: to - start }) }
  }

  gaps
}

pub fn is_near_length(length: Size, usual: Size) -> Bool {
  (length - usual).abs() * 100 <= usual * length_tolerance_percent
}

// Returns the length that the most laps agree with. A tie goes to the longer one, because a piece
// of a lap, cut off by a false beacon, would otherwise become the fastest lap.
pub fn usual_length(lengths: [Size]) -> Size? {
  sorted = lengths.sorted()
  try sorted.max_by(usual => {
    too_short =
      sorted.partition_point(length => length < usual and not is_near_length(length, usual))
    not_too_long = sorted.partition_point(length => length < usual or is_near_length(length, usual))
    (not_too_long - too_short, usual)
  })
}
