import ./helpers { coasting, record, steady }
import ./recording { Line }

test "laps run between finish crossings, and the ends of the session are left out" {
  laps = split(steady(30_000, [(2017, :finish), (12_050, :finish), (22_000, :finish)]))
  expect laps.map(lap => (lap.number, lap.time())) == [(1, 10_033), (2, 9950)]
  expect laps.map(lap => lap.trace.length()) == [100_330, 99_500]
}

test "distance comes from speed" {
  // From rest at 1 m/s², the car covers 50 m in 10 s.
  session = record(10_000, [(0, :finish), (10_000, :finish)], time => coasting(F64(time) * 0.0036))
  expect split(session)[0].trace.length() == 50_000
}

test "a sector line gets a point of its own" {
  lap = split(steady(10_000, [(0, :finish), (4321, :sector(1)), (10_000, :finish)]))[0]
  [crossed] = lap.splits else panic("there's one sector line")
  point = lap.trace.points[crossed.index]
  expect (crossed.line, point.time, point.position) == (1, 4321, 43_210)
}

test "a session without two finish crossings, or without samples, has no laps" {
  expect split(steady(5000, [])).is_empty()
  expect split(steady(5000, [(1000, :finish)])).is_empty()
  expect split(record(5000, [(0, :finish), (5000, :finish)], _ => none)).is_empty()
}

test "a faster lap through the pits isn't chosen, and a tie goes to the earlier lap" {
  finishes = [0, 9800, 19_800, 29_800].map(time => (time, Line.finish))
  laps = split(steady(30_000, finishes + [(1000, :pit_in), (2000, :pit_out)]))
  expect fastest_sound_lap(laps) == 1 and fastest_sound_lap(laps, excluded: 1) == 2
  expect fastest_sound_lap(laps[..1]) is none
}
