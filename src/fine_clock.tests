// Writes files as loggers with fine or drifting clocks would, and checks which laps are missing
// samples. Times here are in nanoseconds.
import ./app { App, Unusable }
import ./laps { Lap }
import ./session_file { BadRow }

const second = 1_000_000_000

// Returns the time that's left once it's written with this many decimals.
fn rounded(time: Int, decimals: Int) -> Int {
  unit = Int(10).pow(9 - decimals)
  (time + unit / 2).floor_div(unit) * unit
}

fn written(time: Int, decimals: Int) -> Text {
  size = rounded(time, decimals).abs()
  "{if time < 0 { "-" } else { "" }}{size / second}.{(size % second).zero_pad(9)[..decimals]}"
}

// Both lists are in order.
fn laps_of(samples: [Int], finishes: [Int], decimals: Int, speed: fn(Int) -> Str) -> List<Lap> {
  var text = "time,speed,throttle,brake,line\n", ahead = finishes
  for time in samples {
    while ahead.first() is some(line) and line <= time {
      text.add("{written(line, decimals)},,,,finish\n")
      ahead = ahead[1..]
    }

    text.add("{written(time, decimals)},{speed(time)},100,0,\n")
  }

  for line in ahead { text.add("{written(line, decimals)},,,,finish\n") }
  laps.split(session_file.parse(text))
}

// Three laps of 1500 m, which take 30, 31 and 32 s.
fn three_laps(interval: Int, decimals: Int, is_lost: fn(Int) -> Bool) -> App {
  numbers = List.filled_by(97 * second / interval + 1, i => i).filter(i => not is_lost(i))
  finishes = [2, 32, 63, 95].map(time => time * second)
  App.new(laps_of(numbers.map(i => i * interval), finishes, decimals, time => {
    if time < 32 * second { "180" } else if time < 63 * second { "174.19" } else { "168.75" }
  }))
}

// The compared lap's number and time, and then the reference's.
fn opens_on(app: App) -> List<(Size, Size)> {
  [app.compared, app.reference].map(i => (app.laps[i].number, app.laps[i].time()))
}

test "a fast logger that loses a sample every second has no sound lap" {
  rate = each(1000, 800)
  expect three_laps(second / rate, 6, i => i % rate == 3) fails Unusable.no_sound_lap(0, 3, 0)
}

test "with three decimals, that logger can't be told from a slower one" {
  expect three_laps(1_000_000, 3, i => i % 1000 == 3).reference == 0
}

test "a clock that drifts isn't missing samples or damage, and doesn't hide a lost sample" {
  interval = each(1_000_050, 999_950)
  expect opens_on(three_laps(interval, 6, _ => false)) == [(2, 31_000), (1, 30_000)]
  app = three_laps(interval, 6, i => i == 6000)
  expect app.laps[0].flaw() == :missing_samples and opens_on(app) == [(3, 32_000), (2, 31_000)]
}

test "with fine times, a sample may be half an interval late, and no more" {
  (interval, late) = (each(520_000, 1_250_000, 33_334_000), each(0, 1000))
  samples = List.filled_by(2 * second / interval, i => {
    i * interval + if i > 10 { interval / 2 + late } else { 0 }
  })

  [lap] = laps_of(samples, [0, second], 6, _ => "36") else panic("there's one lap")
  expect lap.gaps.size == if late == 0 { 0 } else { 1 }
}

test "with fine times, the samples still have to reach both lines, and come every 1.5 s" {
  samples = List.filled_by(30, i => (i + 2) * second / 10)
  found = laps_of(samples, [0, 1100, 2200, 3300].map(ms => ms * 1_000_000), 6, _ => "36")
  expect found.map(lap => lap.flaw()) == [:missing_samples, none, :missing_samples]

  slow = laps_of(samples.map(time => time * 16), [4 * second, 9 * second], 6, _ => "36")
  expect slow[0].flaw() == :missing_samples
}

test "with fine times, a blank is still a missing sample" {
  samples = List.filled_by(21, i => i * second / 10) + [2_000_100_000]
  found = laps_of(samples, [0, second, 2 * second], 6, time => {
    if time > 2 * second { "" } else { "36" }
  })

  expect found.map(lap => lap.flaw()) == [none, :missing_samples]
}

test "a sample every half millisecond is damage" {
  expect three_laps(500_000, 6, _ => false) fails BadRow { line_number: 4, problem: :time_repeated }
}

type Decimals = Int where 4 <= it <= 6
type Drift = Int where -300 <= it <= 300

// Its clock drifts by `drift` parts in a million. With `loses_often`, it loses a sample in every
// second.
data Logger { decimals: Decimals, drift: Drift, phase: u32, loses_often: Bool }

// A sample is lost this many places from a finish line, which is where it's hardest to tell whose
// it was.
type Nearby = Int where -3 <= it <= 3

fn expect_just_the_losses(rate: Int, logger: Logger, origin: Int, nearby: Nearby?, lost: u16?) {
  interval = second / rate * (1_000_000 + logger.drift) / 1_000_000
  finishes = [1, 4, 7, 10].map(time => origin + time * second)
  all = List.filled_by(11 * rate + 2, i => origin - logger.phase % interval + i * interval)
  on_line = all.partition_point(time => time < finishes[1])
  is_lost = List.filled_by(all.size, i => {
    0 < i < all.size - 1
      and (nearby == i - on_line
        or lost == i
        or (logger.loses_often and rate >= 5 and i % rate == 3))
  })

  kept = List.filled_by(all.size, i => i).filter(i => not is_lost[i]).map(i => all[i])
  found = laps_of(kept, finishes, logger.decimals, _ => "36")
  expect found.map(lap => lap.time()) == [3000, 3000, 3000]

  // A lap is flawed by any part of the wait that a lost sample leaves.
  logged = all.map(time => rounded(time, logger.decimals))
  for k, lap in found {
    has_loss = List.filled_by(all.size, i => i).any(i => {
      is_lost[i] and logged[i + 1] > finishes[k] and logged[i - 1] < finishes[k + 1]
    })

    expect (k, lap.flaw() == :missing_samples) == (k, has_loss)
  }
}

type Rate = Int where 1 <= it <= 1000

test "with fine times, just the laps that lost a sample are missing any" (
  slower: Rate,
  logger: Logger,
  nearby: Nearby?,
  lost: u16?,
) {
  rate = each(1000, 1001 - slower, 1 + slower % 100)
  expect_just_the_losses(rate, logger, origin: 0, nearby, lost)
}

test "a sample that's lost beside the line is missed by the right laps, whatever the clock" {
  (drift, origin) = (each(-300, 300), each(-5 * second, 1_800_000_000 * second))
  for phase in 0..1_000_000 by 199_999 {
    for nearby in -2..=1 {
      logger = Logger { decimals: 6, drift, phase: u32(phase), loses_often: false }
      expect_just_the_losses(1000, logger, origin, nearby, lost: none)
    }
  }
}
