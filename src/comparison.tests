import ./helpers { coasting, demo_laps, record }
import ./laps
import ./recording { Line }

fn compare(reference: Lap, lap: Lap) -> Comparison {
  if not reference.can_be_reference() { panic("the test's reference is flawed") }
  Comparison.new(reference, lap)
}

test "the time is lost in the corners where the demo's driver made mistakes" {
  found = demo_laps()
  both = compare(found[2], found[3])
  losses = Map.of_pairs(List.filled_by(both.timings.size, i => {
    (both.layout.sections[i].name(), both.timings[i].loss())
  }))

  expect both.layout.sections[both.worst_section()].name() == "Turn 4"
  for name in ["Turn 1", "Turn 2", "Turn 6"] { expect losses.get(name) is some(ms) and ms > 100 }
  expect losses.get("Turn 3") is some(gain) and gain < -50
  expect losses.get("Turn 5") is some(same) and same.abs() < 50
}

test "a lap loses nothing to itself" {
  lap = demo_laps()[2]
  expect compare(lap, lap).timings.all(timing => timing.loss() == 0)
}

type LapTime = Int where 1000 <= it <= 30_000

test "no section takes negative time, and each lap's sections add up to its time" (
  first: LapTime,
  second: LapTime,
  speeds: List<u8>,
) {
  finishes = [0, first, first + second].map(time => (time, Line.finish))
  session = record(first + second, finishes, time => {
    coasting(if speeds.is_empty() { 0.0 } else { F64(speeds[time / 700 % speeds.size]) })
  })

  found = laps.split(session)
  best = laps.fastest_sound_lap(found) else panic("one lap always has the usual length")
  both = compare(found[best], found[1 - best])
  expect both.timings.all(timing => timing.reference >= 0 and timing.lap >= 0)
  expect both.timings.sum(timing => timing.reference) == [first, second][best]
  expect both.timings.sum(timing => timing.lap) == [first, second][1 - best]
}

test "a corner in which samples are missing has no marks for that lap" {
  found = demo_laps()
  both = compare(found[2], found[4])
  unmarked = List
    .filled_by(both.marks.size, i => i)
    .filter(i => both.marks[i] is some(corner) and corner.lap is none)
  expect unmarked.map(i => both.layout.sections[i].name()) == ["Turn 3"]
}

test "the marks show the mistakes that the demo's driver made in Turn 4" {
  found = demo_laps()
  some(CornerMarks { reference, lap: some(lap) }) = compare(found[2], found[3]).marks[4] else {
    panic("both laps have marks")
  }

  // The driver braked at 15.5 m/s² in place of 17, was 3.6 km/h slower, and waited 18 m longer.
  (:at(reference_braking), :at(braking)) =
    (reference.braking, lap.braking) else panic("both braked")
  expect 8000 <= reference_braking - braking <= 18_000
  expect 2.5 <= reference.lowest_speed - lap.lowest_speed <= 4.7
  expect (reference.full_throttle, lap.full_throttle) is (:at(early), :at(late))
    and 14_000 <= late - early <= 22_000
}
