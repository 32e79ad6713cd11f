import random
import ./helpers { add_sample, coasting }

// Six seconds from a logger that takes `rate` samples a second, without those numbered in `lost`.
// Each sample's time is off by up to `jitter` ms, and is then read to the millisecond.
fn logged(rate: F64, lost: [Int] = [], jitter: F64 = 1e-9, seed: u64 = 0) -> Recording {
  var session = Recording.new(), noise = random.new(seed)
  for i in 0..=(6.0 * rate).ceil().to_int_clamped(0, 6000) {
    exact = F64(i) * 1000.0 / rate + jitter * (2.0 * noise.float() - 1.0)
    time = exact.round().to_int_clamped(-1, 7000)
    if not lost.has(i) {
      add_sample(edit session, Sample { time, reading: coasting(36.0) })
    }
  }

  session
}

fn gaps_in(session: Recording) -> List<Gap> {
  coarse_gaps(session, usual_pace(session.samples), 0, 6000)
}

// Rounding can leave it unclear which of the steps near a lost sample it was lost from.
fn expect_found(rate: Int, lost: Int, seed: u64 = 0) {
  session = logged(F64(rate), [lost], seed: seed)
  hole = Gap { from: session.samples[lost - 1].time, to: session.samples[lost].time }
  gaps = gaps_in(session)
  expect gaps.has(hole) and gaps.all(gap => (gap.from - hole.from).abs() <= 1000)
  if rate <= 500 { expect gaps == [hole] }
}

test "at every rate, a whole session has no gap, and one lost sample is found" {
  for rate in 1..=1000 {
    expect (rate, gaps_in(logged(F64(rate)))) == (rate, [])
    expect_found(rate, lost: 3 * rate)
  }
}

type Rate = Int where 1 <= it <= 1000

test "a lost sample is found wherever it is" (rate: Rate, place: u16, seed: u64) {
  expect_found(1001 - rate, lost: 1 + place % (6 * (1001 - rate) - 1), seed)
}

// At some of these, a time ends in half a millisecond, which may be rounded either way.
test "a lost sample is found however the times around it were rounded" {
  rate = each(400, 600, 640, 667, 700, 800, 999)
  for i in 0..40 { expect_found(rate, lost: 3 * rate + i, seed: u64(i)) }
}

// At the very ends of a session there may be too few seconds to tell, and then it counts as a gap.
fn inner_gaps(session: Recording) -> List<Gap> {
  coarse_gaps(session, usual_pace(session.samples), 1000, 5000)
}

test "a logger's rate needn't be a whole number" {
  for tenths in 3000..9990 by 7 {
    expect (tenths, inner_gaps(logged(F64(tenths) / 10.0))) == (tenths, [])
  }
}

test "a fast logger's drift and jitter aren't missing samples, and don't hide one" (seed: u64) {
  nominal = each(500.0, 600.0, 700.0, 800.0)
  rate = nominal * each(0.9999, 1.0, 1.0001)
  expect inner_gaps(logged(rate, [], jitter: 0.1, seed)).is_empty()

  // At 500 a second, jitter can leave a hole that reads as 3 ms, which is how late a sample may be.
  session = logged(rate, [2000], jitter: 0.1, seed)
  hole = session.samples[2000].time - session.samples[1999].time
  expect inner_gaps(session).is_empty() == (nominal == 500.0 and hole == 3)
}

test "a logger at 1,000 a second that often loses a sample isn't taken for a slower one" {
  lost = List.filled_by(20, i => 1100 + i * 200) + [5990]
  expect gaps_in(logged(1000.0, lost)).size == lost.size
}
