// Finds where a lap is missing samples. Each kind of clock has its own part.
import ./recording { Micros, Millis, Recording, Sample, to_millis }

part coarse_clock, fine_clock

// A time without samples, in milliseconds from the start of its lap.
pub data Gap { from: Int, to: Int }

// A logger that's slower than this can't show a braking point.
const max_interval_ms = 1000

// How often the logger samples, as finely as its times tell. A fine one has the usual interval in
// microseconds.
pub type Cadence = coarse(Pace) | fine(Int)

pub fn cadence(session: Recording) -> Cadence {
  claim (result is :fine(_)) == (session.fine_times is not none)
  claim if result is :coarse(pace) { pace == usual_pace(session.samples) }
  claim if (result, session.fine_times) is (:fine(interval), some(times)) {
    is_median(interval, fine_steps_of(times), 1_000_000)
  }

  times = session.fine_times else return :coarse(usual_pace(session.samples))
  steps = List.filled_by(max(times.size - 1, 0), i => times[i + 1] - times[i])
  :fine(median(steps, max_interval_ms * 1000))
}

pub fn gaps_in_lap(session: Recording, usual: Cadence, index: Size) -> List<Gap> {
  require not session.samples.is_empty() and index + 1 < session.finishes.size
  claim result.is_empty() == has_every_sample(session, usual, index)

  (start, end) = (session.finishes[index], session.finishes[index + 1])
  match usual {
    :coarse(pace) => coarse_gaps(session, pace, start, end)
    :fine(interval) => {
      times = session.fine_times else panic("a fine cadence comes from fine times")
      (from, to) = (session.fine_finishes[index], session.fine_finishes[index + 1])
      fine_gaps(times, interval, from, to) + blank_samples(session, start, end)
    }
  }
}

fn median(take steps: List<Int>, limit: Int) -> Int {
  claim is_median(result, old steps, limit)

  if steps.is_empty() { return limit }
  steps.sort()
  min(steps[(steps.size - 1) / 2], limit)
}

fn blank_samples(session: Recording, start: Millis, end: Millis) -> List<Gap> {
  claim result.is_empty() == every time in session.blanks { not (start <= time <= end) }

  first = session.blanks.partition_point(time => time < start)
  past = session.blanks.partition_point(time => time <= end)
  if past <= first { return [] }
  session.blanks[first..past].map(time => Gap { from: time - start, to: time - start })
}

// Whether the logger wrote every value of every sample of the session's lap `index`.
pub spec fn has_every_sample(session: Recording, usual: Cadence, index: Size) -> Bool {
  (some(start), some(end)) =
    (session.fine_finishes.get(index), session.fine_finishes.get(index + 1)) else return false
  match usual {
    :coarse(pace) => is_coarsely_sampled(session, pace, to_millis(start), to_millis(end))
    :fine(interval) => session.fine_times is some(times)
      and is_finely_sampled(times, interval, start, end)
      and every time in session.blanks { not (to_millis(start) <= time <= to_millis(end)) }
  }
}

// Whether this is the median of the steps, or the limit if that's less.
spec fn is_median(middle: Int, steps: [Int], limit: Int) -> Bool {
  middle <= limit
    and 2 * steps.count(step => step >= middle) >= steps.size
    and (middle == limit or 2 * steps.count(step => step <= middle) >= steps.size)
}
