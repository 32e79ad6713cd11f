import ./helpers { coasting, file_of, flaws_of, opened, plain_lap, record, steady }
import ./laps { fastest_sound_lap, split }
import ./recording { Line, Recording }
import ./screens { rows_after }

test "the pieces of a lap that a false beacon cut aren't circuits" {
  session = steady(20_000, [(0, :finish), (10_000, :finish), (13_000, :finish), (20_000, :finish)])
  expect flaws_of(session) == [none, :not_one_circuit, :not_one_circuit]
  expect fastest_sound_lap(split(session)) == 0
}

test "two laps that a missed beacon joined aren't one circuit" {
  finishes: List<(Int, Line)> = [(0, :finish), (10_000, :finish), (30_000, :finish)]
  sectors = List.filled_by(3, i => (i * 10_000 + 5000, Line.sector(1)))
  expect flaws_of(steady(30_000, finishes + sectors)) == [none, :not_one_circuit]
  expect flaws_of(steady(40_000, finishes + [(40_000, :finish)])) == [none, :not_one_circuit, none]
}

fn finishes_at(times: [Int]) -> List<(Int, Line)> { times.map(time => (time, Line.finish)) }

test "a lap that a false beacon cut 2 s short isn't the fastest" {
  all = split(steady(180_000, finishes_at([0, 60_000, 62_000, 120_000, 180_000])))
  expect all.map(lap => lap.flaw()) == [none, :not_one_circuit, :not_one_circuit, none]
  expect fastest_sound_lap(all) == 0
}

test "a piece of a lap isn't sound when every whole lap has lost a sample" {
  session = record(30_000, finishes_at([0, 10_000, 13_000, 20_000, 30_000]), time => {
    if time % 10_000 == 5000 { none } else { coasting(36.0) }
  })

  expect fastest_sound_lap(split(session)) is none
}

// The sensor reads `drift` tenths of a percent fast, or slow.
type Drift = Int where -3 <= it <= 3
data Driven { drift: Drift, loses_sample: Bool }

// Four laps of a minute, one of which a false beacon cuts in two.
test "wherever a false beacon fires, the sound laps are just the whole ones with every sample" (
  driven: [Driven; 4],
  cut: u8,
  place: u16,
) {
  // A drawn place is seldom near the line, where it's hardest to tell.
  offset = each(1000 + place % 3000, 1000 + Int(place) % 58_000, 59_000 - place % 3000)
  starts = List.filled_by(5, i => i * 60_000)
  finishes = (starts + [starts[cut % 4] + offset]).sorted()
  lost = List.filled_by(4, i => if driven[i].loses_sample { starts[i] + 30_000 } else { -1 })
  session = record(240_000, finishes_at(finishes), time => {
    lap = driven[min(time / 60_000, 3)]
    if lost.has(time) { none } else { coasting(36.0 + 0.036 * F64(lap.drift)) }
  })

  for i, lap in split(session) {
    is_whole = finishes[i + 1] - finishes[i] == 60_000
    expect lap.can_be_reference() == (is_whole and not driven[finishes[i] / 60_000].loses_sample)
  }
}

test "laps that are a little off the track's length don't excuse one that's far off" {
  (near, far) = each((9600, 9200), (10_400, 10_900))
  session =
    steady(60_000, finishes_at([0, 10_000, 20_000, 30_000, 30_000 + near, 30_000 + near + far]))
  expect flaws_of(session) == [none, none, none, none, :not_one_circuit]
}

// These are in milliseconds, and so in hundredths of a metre.
type Spread = Int where 0 <= it <= 300
type Detour = Int where 0 <= it <= 20_000
type Shortfall = Int where 1 <= it <= 4000

// Five laps of about a minute. One has a detour, and a false beacon that leaves a piece of it
// faster than any whole lap.
test "however long a lap was, a piece of it isn't the fastest, and the whole laps stay sound" (
  spreads: [Spread; 4],
  detour: Detour,
  shortfall: Shortfall,
) {
  whole = spreads.map(spread => 60_000 + spread)
  (large, small) = (60_000 - shortfall, max(detour + shortfall, 1000))
  place = each(1..=3)
  times = whole[..place] + each([large, small], [small, large]) + whole[place..]
  all = split(session_of(times))
  expect all.filter(lap => lap.can_be_reference()).map(lap => Int(lap.time())) == whole
}

fn session_of(times: [Int]) -> Recording {
  steady(times.sum(), finishes_at(List.filled_by(times.size + 1, i => times[..i].sum())))
}

// Returns the numbers of the laps that aren't one circuit.
fn pieces_among(times: [Int]) -> List<Size> {
  split(session_of(times)).filter(lap => not lap.is_one_circuit).map(lap => lap.number)
}

test "a lap of under half the track flaws the shorter lap beside it, or both if they're equal" {
  expect pieces_among([10_000, 10_000, 4999, 10_001, 10_000]) == [2, 3]
  expect pieces_among([10_000, 10_001, 4999, 10_000, 10_000]) == [3, 4]
  expect pieces_among([10_000, 10_000, 4999, 10_000, 10_000]) == [2, 3, 4]
  expect pieces_among([10_000, 10_000, 5000, 10_000, 10_000]) == [3]
  expect pieces_among([4999, 10_000, 10_000, 10_000, 4999]) == [1, 5]
}

test "a piece of the slowest lap isn't the reference, after a false finish beacon" {
  var drives = [80_000, 80_100, 81_300, 80_200, 80_100].map(time => plain_lap(end: time))
  drives[2].lines = [(each(79_300, 2000), :finish)]
  app = opened(file_of(drives))
  expect rows_after(app)[0] == "Lap 2 1:20.100 against reference lap 1 1:20.000 +0.100 s"
  expect app.laps.map(lap => lap.flaw())
    == [none, none, :not_one_circuit, :not_one_circuit, none, none]
}
