// Small sessions for tests.
import ./app { App }
import ./comparison { Comparison }
import ./demo
import ./file_pair { Names }
import ./laps { Flaw, Lap }
import ./recording { Line, Millis, Reading, Recording, Sample }
import ./session_file

pub fn add_sample(edit session: Recording, sample: Sample) {
  session.add_fine_sample(sample.time * 1000, sample.reading)
}

pub fn add_crossing(edit session: Recording, time: Millis, line: Line) {
  session.add_fine_crossing(time * 1000, line)
}

// Has a sample every `interval` from 0 to `end`, apart from those for which `reading` returns none.
pub fn record(
  end: Millis,
  crossings: [(Int, Line)],
  reading: fn(Int) -> Reading?,
  interval: Int = 100,
) -> Recording {
  var session = Recording.new()
  for time in 0..=end by interval {
    if reading(time) is some(found) { add_sample(edit session, Sample { time, reading: found }) }
  }

  for (time, line) in crossings { add_crossing(edit session, time, line) }
  session
}

pub fn coasting(speed: F64) -> Reading { Reading { speed, throttle: 0.0, brake: 0.0 } }

// The car covers 10 m each second.
pub fn steady(end: Millis, crossings: [(Int, Line)]) -> Recording {
  record(end, crossings, _ => coasting(36.0))
}

// Returns the value at `time` on straight lines between these (time, value) pairs.
pub fn ramp(knots: [(Int, F64)], time: Int) -> F64 {
  next = knots.find_where(knot => knot.0 > time) else return knots[knots.size - 1].1
  if next == 0 { return knots[0].1 }
  ((from, before), (to, after)) = (knots[next - 1], knots[next])
  before + (after - before) * F64(time - from) / F64(to - from)
}

// A session of one lap.
pub fn one_lap(end: Millis, reading: fn(Int) -> Reading?, interval: Int = 100) -> Lap {
  laps.split(record(end, [(0, :finish), (end, :finish)], reading, interval))[0]
}

pub fn demo_laps() -> List<Lap> { laps.split(session_file.parse(demo.session())) }

pub fn compare(reference: Lap, lap: Lap) -> Comparison {
  if not reference.can_be_reference() { panic("the test's reference is flawed") }
  Comparison.new(reference, lap)
}

// One lap, in milliseconds from its start. It's flat out apart from the periods that are listed.
pub data Drive {
  speeds: List<(Int, F64)>,
  off: List<(Int, Int)> = [],
  // The throttle while it's `off`.
  eased_to: F64 = 0.0,
  braking: List<(Int, Int)> = [],
  // The brake is down here too, whatever the throttle is doing.
  taps: List<(Int, Int)> = [],
  missing: List<(Int, Int)> = [],
  lines: List<(Int, Line)> = [],
  // The samples at these times read these speeds.
  misread: List<(Int, F64)> = [],
}

pub fn is_within(periods: [(Int, Int)], time: Int) -> Bool {
  periods.any(((from, to)) => from <= time < to)
}

pub fn Drive.end(self) -> Int { @speeds[@speeds.size - 1].0 }

pub fn Drive.reading(self, time: Int) -> Reading? {
  if is_within(@missing, time) { return none }
  is_braking = is_within(@braking, time)
  Reading {
    speed: @misread.first_where(sample => sample.0 == time)?.1 else ramp(@speeds, time),
    throttle: if is_braking { 0.0 } else if is_within(@off, time) { @eased_to } else { 100.0 },
    brake: if is_braking or is_within(@taps, time) { 80.0 } else { 0.0 },
  }
}

pub fn two_laps(first: Drive, second: Drive) -> List<Lap> {
  (middle, end) = (first.end(), first.end() + second.end())
  finishes = [0, middle, end].map(time => (time, Line.finish))
  others = first.lines + second.lines.map(((time, line)) => (middle + time, line))
  laps.split(record(end, finishes + others, time => {
    if time < middle { first.reading(time) } else { second.reading(time - middle) }
  }))
}

// 1940 m with one corner, whose section starts at 425 m. It brakes from 500 m to 580 m. The speeds
// that are `added` go on the straight after that.
pub fn plain_lap(added: [(Int, F64)] = [], end: Int = 40_000) -> Drive {
  corner: List<(Int, F64)> = [(0, 180.0), (10_000, 180.0), (12_000, 108.0), (16_000, 180.0)]
  Drive { speeds: corner + added + [(end, 180.0)], braking: [(10_000, 12_000)] }
}

// The plain lap, which also slows for a bend at 1240 m. It's off the throttle from 26 s `until`
// it's at its `lowest` speed.
pub fn bend_lap(
  lowest: F64,
  until: Int,
  regained: Int,
  end: Int,
  is_braked: Bool = false,
) -> Drive {
  var lap = plain_lap([(26_000, 180.0), (until, lowest), (regained, 180.0)], end)
  if is_braked { lap.braking.push((26_000, until)) } else { lap.off.push((26_000, until)) }
  lap
}

// Its lift sheds 7.2 km/h, so in a reference that's a light one.
pub const light_bend = bend_lap(172.8, until: 27_000, regained: 31_000, end: 40_100)

// Its lift sheds 18 km/h, and loses 0.3 s.
pub const lifted_bend = bend_lap(162.0, until: 28_000, regained: 32_000, end: 40_300)

// It brakes down to 90 km/h, and loses 1.5 s.
pub const braked_bend =
  bend_lap(90.0, until: 28_000, regained: 32_000, end: 41_500, is_braked: true)

// It dabs the brake at 500 m, and goes on slowing at full throttle until 12.4 s. Turn 1 starts at
// 425 m, which is 8.5 s into the lap.
pub fn dab_lap(end: Int = 40_700) -> Drive {
  Drive {
    speeds: [(10_000, 180.0), (10_400, 162.0), (12_400, 144.0), (16_200, 180.0), (end, 180.0)],
    braking: [(10_000, 10_400)],
  }
}

// The wheel is locked around `middle`, for `reach` ms to each side, and reads up to `depth` km/h
// slow.
pub type Middle = Int where 7000 <= it <= 9000
pub type Reach = Int where 5 <= it <= 95
pub type Depth = Int where 10 <= it <= 80
pub data Lock { middle: Middle, reach: Reach, depth: Depth, is_gradual: Bool }

pub fn Lock.error_at(self, time: Int) -> F64 {
  left = @reach - (time - @middle).abs()
  if left <= 0 { return 0.0 }
  F64(@depth) * if @is_gradual { min(2.0 * F64(left) / F64(@reach), 1.0) } else { 1.0 }
}

// As `plain_lap`, but it brakes for longer, down to 72 km/h, and loses 0.6 s.
pub const slow_lap = Drive {
  speeds: [(10_000, 180.0), (12_400, 72.0), (16_000, 180.0), (40_600, 180.0)],
  braking: [(10_000, 12_400)],
}

// How one car's laps are written down. Its sensor reads `gain` times the true speed.
pub data Logger { gain: F64 = 1.0, interval: Int = 100, start: Int = 0, decimals: Size = 3 }

fn line_cell(line: Line?) -> Text {
  match line {
    none => ""
    some(:finish) => "finish"
    some(:sector(number)) => "s{number}"
    some(:pit_in) => "pit_in"
    some(:pit_out) => "pit_out"
  }
}

fn Logger.row(self, time: Int, reading: Reading, line: Line?) -> Text {
  seconds = (F64(@start + time) / 1000.0).to_fixed(@decimals)
  speed = (reading.speed * @gain).to_fixed(6)
  "{seconds},{speed},{reading.throttle},{reading.brake},{line_cell(line)}\n"
}

// Returns a file of these laps. Every line has to be crossed at a sample.
pub fn file_of(drives: [Drive], logger: Logger = Logger {}) -> Text {
  var text = "time,speed,throttle,brake,line\n", start = 0
  for drive in drives {
    lines = [(0, Line.finish)] + drive.lines
    for time in 0..drive.end() by logger.interval {
      reading = drive.reading(time) else continue
      text.add(logger.row(start + time, reading, lines.first_where(line => line.0 == time)?.1))
    }

    start += drive.end()
  }

  text + logger.row(start, drives[0].reading(0) else panic("it begins with a sample"), :finish)
}

pub fn holed_lap() -> Drive { Drive { ..plain_lap(), missing: [(20_000, 20_001)] } }
pub fn pit_lap() -> Drive { Drive { ..plain_lap(), lines: [(35_000, :pit_in)] } }

pub fn open_pair(a: Str, b: Str, names: Names = Names { a: "a.csv", b: "b.csv" }) -> App {
  App.against(laps.split(session_file.parse(a), :file_a), session_file.parse(b), names)
}

pub fn opened(file: Str) -> App { App.new(laps.split(session_file.parse(file))) }

// Opens on these two laps. The faster is the reference, or the one that's given if they tie.
pub fn app_of(lap: Drive, reference: Drive = plain_lap()) -> App {
  App.new(two_laps(reference, lap))
}

pub fn crossing_s1(time: Int) -> Drive { Drive { ..plain_lap(), lines: [(time, :sector(1))] } }

// She's slow in Turn 1 on every lap, and her teammate is on just one.
pub fn with_teammate() -> App {
  open_pair(file_of([slow_lap, slow_lap]), file_of([slow_lap, plain_lap()]))
}

// B's sensor reads 4% high.
pub fn against_high_sensor(a: [Drive], b: Drive = plain_lap()) -> App {
  open_pair(file_of(a), file_of([b], Logger { gain: 1.04 }))
}

// Both of these laps lift at 100 m, and brake for Turn 1 at 500 m.
pub const early_bend_lap = Drive {
  speeds: [
    (2000, 180.0),
    (3000, 172.8),
    (7000, 180.0),
    (10_100, 180.0),
    (12_100, 108.0),
    (16_100, 180.0),
    (40_100, 180.0),
  ],
  off: [(2000, 3000)],
  braking: [(10_100, 12_100)],
}

pub const early_dab_lap = Drive {
  speeds: [
    (2000, 180.0),
    (3000, 162.0),
    (10_500, 176.4),
    (12_500, 108.0),
    (16_400, 180.0),
    (40_500, 180.0),
  ],
  braking: [(2000, 3000), (10_500, 12_500)],
}

// It has a sample every 100 ms.
pub fn lap_of(readings: [Reading]) -> Lap {
  one_lap((readings.size - 1) * 100, time => readings[time / 100])
}

// The car covers 10 m each second.
pub fn off_during(periods: [(Int, Int)], time: Int) -> Reading {
  Reading { speed: 36.0, throttle: if is_within(periods, time) { 0.0 } else { 100.0 }, brake: 0.0 }
}

pub fn flaws_of(session: Recording) -> List<Flaw?> { laps.split(session).map(lap => lap.flaw()) }

// Four laps of 10 s, with these other crossings.
pub fn four_laps(others: [(Int, Line)]) -> Recording {
  steady(40_000, List.filled_by(5, i => (i * 10_000, Line.finish)) + others)
}
