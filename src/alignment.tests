import ./helpers { coasting, record, steady }
import ./laps
import ./recording { Line }

test "a sensor that drifts differently in each sector shows no false gap" {
  lines: List<(Int, Line)> = [
    (0, :finish),
    (5000, :sector(1)),
    (10_000, :finish),
    (15_000, :sector(1)),
    (20_000, :finish),
  ]

  // The second lap is the same as the first, but reads 3% fast and then 3% slow.
  session = record(20_000, lines, time => {
    coasting(if time <= 10_000 { 36.0 } else if time <= 15_000 { 37.08 } else { 34.92 })
  })

  [reference, lap] = laps.split(session) else panic("there are two laps")
  aligned = align(reference, lap)
  expect (lap.trace.time_at(50_000) - 5000).abs() > 100
  for position in 0..=100_000 by 1000 {
    expect (aligned.time_at(position) - reference.trace.time_at(position)).abs() <= 3
  }
}

test "a line that one lap missed, or crossed out of order, isn't used" {
  first: List<(Int, Line)> = [(2000, :sector(1)), (4000, :sector(2)), (6000, :sector(3))]
  second: List<(Int, Line)> = [(12_000, :sector(3)), (14_000, :sector(2)), (16_000, :sector(4))]
  finishes = [0, 10_000, 20_000].map(time => (time, Line.finish))
  [reference, lap] =
    laps.split(steady(20_000, finishes + first + second)) else panic("there are two laps")
  expect shared_lines(reference, lap).map(anchor => anchor.line) == [2]
  expect align(reference, lap).time_at(40_000) == 4000
}

type SectorTime = Int where 400 <= it <= 3000

// The speeds have nothing to do with the timing here, and are often zero.
test "at every timing line, each lap's time is the timed one" (
  sectors: [SectorTime; 6],
  speeds: List<u8>,
) {
  var lines: List<(Int, Line)> = [(0, :finish)], elapsed = 0
  for i, sector in sectors {
    elapsed += sector
    lines.push((elapsed, if i % 3 == 2 { :finish } else { :sector(i % 3 + 1) }))
  }

  session = record(elapsed, lines, time => {
    coasting(if speeds.is_empty() { 0.0 } else { F64(speeds[time / 500 % speeds.size]) })
  })

  [reference, lap] = laps.split(session) else panic("there are two laps")
  aligned = align(reference, lap)
  positions = shared_lines(reference, lap).map(anchor => anchor.position) + [aligned.length()]
  expect positions.size == 3
  for i, position in positions {
    expect reference.trace.time_at(position) == sectors[..i + 1].sum()
    expect aligned.time_at(position) == sectors[3..i + 4].sum()
  }
}
