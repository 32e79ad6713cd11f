import ./app { App }
import ./helpers { Drive, Logger, file_of, holed_lap, open_pair, plain_lap, slow_lap }
import ./session_file

fn words_of(app: App) -> List<Text> {
  List.filled_by(app.comparison.timings.size, section => wording.how(app.comparison, section))
}

fn top_speed(lap: Lap) -> F64? {
  lap.trace.points.max_by(point => point.reading.speed)?.reading.speed
}

test "B is scaled by the two tracks' lengths, and not by the two laps'" {
  // A's fastest lap is 2% short, and B's is 1% short.
  a = file_of([plain_lap(end: 39_200), plain_lap(), plain_lap()])
  b = file_of([plain_lap(), plain_lap(end: 39_600), plain_lap()], Logger { gain: each(0.96, 1.04) })
  app = open_pair(a, b)
  expect app.laps.all(lap => top_speed(lap) == 180.0)
  expect app.laps.map(lap => (lap.trace.length() + 500) / 1000)
    == [1900, 1940, 1940, 1940, 1920, 1940]
}

fn steady_file(speed: F64) -> Text { file_of([Drive { speeds: [(10_000, speed)] }]) }

test "the lengths may differ by just 5% of A's" {
  (within, beyond) = each((189.0, 189.036), (171.0, 170.964))
  expect top_speed(open_pair(steady_file(180.0), steady_file(within)).laps[1]) == 180.0
  expect open_pair(steady_file(180.0), steady_file(beyond)) fails OtherTrack { a: 500_000, .. }
}

test "a speed that's in range as it was logged may be scaled out of it" {
  (a, b) = (
    Drive { speeds: [(10_000, 990.0)] },
    Drive { speeds: [(10_000, 960.0)], misread: [(5000, 1000.0)] },
  )
  app = open_pair(file_of([a]), file_of([b]))
  expect top_speed(app.laps[1]) is some(speed) and speed > 1030.0
}

// In tenths of a percent.
type Gain = Int where 951 <= it <= 1049
type Apex = Int where 40 <= it <= 165
type Shed = Int where 0 <= it <= 30

// It brakes for a corner, and later lifts for a bend.
fn lap_with(apex: Apex, shed: Shed) -> Drive {
  corner: List<(Int, F64)> = [(2000, 180.0), (4000, F64(apex)), (8000, 180.0)]
  Drive {
    speeds: corner
      + [(12_000, 180.0), (13_000, 180.0 - F64(shed)), (15_000, 180.0), (30_000, 180.0)],
    braking: [(2000, 4000)],
    off: [(12_000, 13_000)],
  }
}

test "two cars that drove alike are told no difference, whatever their sensors" (
  apex: Apex,
  shed: Shed,
  own: Gain,
  other: Gain,
) {
  (drive, gain, interval) = (lap_with(apex, shed), F64(own) / 1000.0, each(20, 100, 500))
  var app = open_pair(
    file_of([drive], Logger { gain, interval }),
    file_of([drive], Logger { gain: gain * F64(other) / 1000.0, interval }),
  )

  if each(false, true) { app.set_reference(0) }
  expect words_of(app).all(words => words is "" | "much the same")
}

// At 180 km/h these sensors read just under and just over 50.5 mm in each millisecond.
test "at 1,000 samples a second, rounding each distance doesn't pass for a sensor's error" {
  (own, other) = each((1.0099, 1.0101), (1.0101, 1.0099), (1.0099, 1.0099 * 1.049))
  drive = lap_with(apex: 150, shed: 0)
  app = open_pair(
    file_of([drive], Logger { gain: own, interval: 1 }),
    file_of([drive], Logger { gain: other, interval: 1 }),
  )

  expect words_of(app) == ["", "much the same"]
}

// In hundredths of a percent.
type FineGain = Int where 9530 <= it <= 10_470

test "no logger's rate makes two cars that drove alike differ in speed" (
  apex: Apex,
  own: FineGain,
  other: FineGain,
) {
  speeds: List<(Int, F64)> = [
    (2000, 180.0),
    (2500, F64(apex)),
    (3000, F64(apex)),
    (3500, 180.0),
    (6000, 180.0),
  ]
  (drive, gain) = (Drive { speeds, braking: [(2000, 2500)] }, F64(own) / 10_000.0)
  (first, second) = each((1, 1), (1, 100), (5, 2))
  app = open_pair(
    file_of([drive], Logger { gain, interval: first }),
    file_of([drive], Logger { gain: gain * F64(other) / 10_000.0, interval: second }),
  )

  expect not words_of(app).any(words => words.contains("km/h"))
}

test "two cars that never moved are on one scale" {
  expect open_pair(steady_file(0.0), steady_file(0.0)).files?.scale == SpeedScale { to: 1, from: 1 }
}

type Kind = plain | slow | holed | pit | near_limit | half

fn drive_of(kind: Kind) -> Drive {
  match kind {
    :plain => plain_lap()
    :slow => slow_lap
    :holed => holed_lap()
    :pit => Drive { ..plain_lap(), lines: [(35_000, :pit_in), (36_000, :pit_out)] }
    // It's just 5% longer than the others, so any rounding could change its flaw.
    :near_limit => plain_lap([(40_000, 180.0), (41_000, 169.2), (42_000, 180.0)], end: 42_000)
    :half => plain_lap(end: 20_000)
  }
}

fn verdicts(all: [Lap]) -> List<(Size, Size, laps.Flaw?)> {
  all.map(lap => (lap.number, lap.time(), lap.flaw()))
}

test "a lap's number, time and flaw are what they are in its file alone" (
  own: [Kind; 2],
  other: [Kind; 2],
  gain: Gain,
) {
  usual = [plain_lap(), plain_lap(), plain_lap()]
  a = file_of(usual + own.map(drive_of), Logger { interval: 50 })
  b = file_of(other.map(drive_of) + usual, Logger { gain: F64(gain) / 1000.0 })
  alone = [a, b].flat_map(file => laps.split(session_file.parse(file)))
  expect verdicts(open_pair(a, b).laps) == verdicts(alone)
}
