import ./laps
import ./session_file

test "the demo's fastest lap has missing samples, so the next is the reference" {
  found = laps.split(session_file.parse(session()))
  expect found.map(lap => lap.flaw())
    == [none, none, none, none, :missing_samples, :pits, :pits, none]
  expect found.min_by(lap => lap.time())?.number == 5
  expect laps.fastest_sound_lap(found) == 2
}
