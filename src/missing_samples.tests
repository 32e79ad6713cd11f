import ./helpers { add_crossing, add_sample, coasting, flaws_of, four_laps, record, steady }
import ./recording { Line }

test "one lost sample flaws its lap, or both laps if it's on the line" {
  lost = each(15_000, 20_000)
  finishes = List.filled_by(4, i => (i * 10_000, Line.finish))
  session = record(30_000, finishes, time => if time == lost { none } else { coasting(36.0) })
  expect flaws_of(session)
    == [none, :missing_samples, if lost == 20_000 { :missing_samples } else { none }]
}

test "a sample with a blank value flaws its lap" {
  var session = four_laps([])
  session.add_blank(25_050)
  expect flaws_of(session) == [none, none, :missing_samples, none]
}

test "a lap that the samples don't reach is missing samples" {
  finishes: List<(Int, Line)> = [(-200, :finish), (10_000, :finish), (20_200, :finish)]
  expect flaws_of(steady(20_000, finishes)) == [:missing_samples, :missing_samples]
  expect flaws_of(steady(10_000, [(-50, :finish), (10_050, :finish)])) == [none]
}

test "a logger's jitter isn't a missing sample, but a very slow logger's wait is" {
  interval = each(100, 2000)
  var session = Recording.new()
  for i in 0..=100 {
    add_sample(edit session, Sample { time: i * interval + i % 3 * 10, reading: coasting(36.0) })
  }

  for time in [0, 100 * interval] { add_crossing(edit session, time, :finish) }
  expect flaws_of(session) == [if interval == 100 { none } else { :missing_samples }]
}

test "at 700 or 800 samples a second, only a lap that lost one is flawed" {
  (rate, lost) = (each(700, 800), each(0..8))
  var session = Recording.new()
  for i in 0..=6 * rate {
    if i == 3 * rate + lost { continue }
    add_sample(edit session, Sample { time: (i * 1000 + rate / 2) / rate, reading: coasting(36.0) })
  }

  for time in 0..=6000 by 2000 { add_crossing(edit session, time, :finish) }
  expect flaws_of(session) == [none, :missing_samples, none]
}
