// What a logger recorded in one session: its samples, and when the car crossed each line.

// Milliseconds on the logger's clock, which may count from 1970.
pub type Millis = Int where -10_000_000_000_000 <= it <= 10_000_000_000_000

// Microseconds on the same clock. They're only used to tell whether a sample is missing.
pub type Micros = Int where -10_000_000_000_000_500 <= it < 10_000_000_000_000_500

// A half is rounded up.
pub fn to_millis(time: Micros) -> Millis { (time + 500).floor_div(1000) }

// Speed is in km/h, and the pedals are in percent.
pub data Reading { speed: F64, throttle: F64, brake: F64 }

const braking_threshold = 5.0
const full_throttle_threshold = 95.0

pub fn Reading.is_braking(self) -> Bool { @brake >= braking_threshold }

// There are three ways to be hard on the throttle, and each allows more than the next:
// - *Flat out* allows a gear change and a tap of the brake. See `Lift.is_gear_change`.
// - *Full throttle* allows just a tap.
// - *Throttle only* allows neither.
pub fn Reading.is_full_throttle(self) -> Bool { @throttle >= full_throttle_threshold }
pub fn Reading.is_throttle_only(self) -> Bool { @is_full_throttle() and not @is_braking() }

// Returns the reading that's `done` out of `whole` steps along the way to `next`.
pub fn Reading.toward(self, next: Reading, done: Int, whole: Int) -> Reading {
  require whole > 0

  share = F64(done) / F64(whole)
  Reading {
    speed: @speed + (next.speed - @speed) * share,
    throttle: @throttle + (next.throttle - @throttle) * share,
    brake: @brake + (next.brake - @brake) * share,
  }
}

// Multiplies speeds by `to` over `from`.
pub data SpeedScale { to: Size, from: Size } where to > 0 and from > 0

// It's to a millionth of a km/h, so that 187.2 over 1.04 is 180, and not a hair past a threshold.
pub fn SpeedScale.apply(self, speed: F64) -> F64 {
  (speed * F64(@to) / F64(@from) * 1_000_000.0).round() / 1_000_000.0
}

pub data Sample { time: Millis, reading: Reading }
pub type Line = finish | sector(Int) | pit_in | pit_out
pub data SectorCrossing { time: Millis, line: Int }
pub data PitCrossing { time: Millis, is_entry: Bool }

// A beacon often fires on several samples as the car passes it.
const beacon_echo_ms = 1000

pub type Recording {
  // It has one sample at most for each millisecond.
  pub readonly samples: List<Sample> = [],
  // When every sample was taken, even one that shares its millisecond. It's none unless the logger
  // writes its times more finely than that.
  pub readonly fine_times: List<Micros>? = none,
  // When the logger wrote a sample that lacks a value.
  pub readonly blanks: List<Millis> = [],
  pub readonly finishes: List<Millis> = [],
  pub readonly fine_finishes: List<Micros> = [],
  pub readonly sector_crossings: List<SectorCrossing> = [],
  pub readonly pit_crossings: List<PitCrossing> = [],
}
  // Each list is in order of time, so that a lap can find its part by a binary search.
  claim every i in 0..@samples.size {
    every j in 0..i { @samples[j].time < @samples[i].time }
  }
  claim every i in 0..@blanks.size {
    every j in 0..i { @blanks[j] <= @blanks[i] }
  }
  claim every i in 0..@finishes.size {
    every j in 0..i { @finishes[j] < @finishes[i] }
  }
  claim every i in 0..@sector_crossings.size {
    every j in 0..i { @sector_crossings[j].time <= @sector_crossings[i].time }
  }
  claim every i in 0..@pit_crossings.size {
    every j in 0..i { @pit_crossings[j].time <= @pit_crossings[i].time }
  }
  claim @fine_finishes.size == @finishes.size
    and every i in 0..@finishes.size { to_millis(@fine_finishes[i]) == @finishes[i] }
  claim if @fine_times is some(times) { are_times_of(times, @samples) }

// Whether the times are in order, and round to these samples' milliseconds.
spec fn are_times_of(times: [Micros], samples: [Sample]) -> Bool {
  times.is_empty() == samples.is_empty()
    and (times.is_empty() or to_millis(times[times.size - 1]) == samples[samples.size - 1].time)
    and every i in 0..times.size {
      every j in 0..i { times[j] < times[i] }
    }
    and every k in 1..samples.size {
      any i in 1..times.size {
        to_millis(times[i - 1]) == samples[k - 1].time and to_millis(times[i]) == samples[k].time
      }
    }
}

pub fn Recording.new() -> Recording { Recording {} }

// Any samples that it has so far are taken to be on whole milliseconds.
pub fn Recording.keep_fine_times(edit self) {
  if @fine_times is none { @fine_times = @samples.map(sample => sample.time * 1000) }
}

pub fn Recording.last_sample_time(self) -> Micros? {
  if @fine_times is some(times) { times.last() } else { (try @samples.last()).time * 1000 }
}

// The first sample in a millisecond stands for any other.
pub fn Recording.add_fine_sample(edit self, time: Micros, reading: Reading) {
  require @last_sample_time() is not some(last) or last < time

  if edit @fine_times is some(times) { times.push(time) }
  sample = Sample { time: to_millis(time), reading }
  if @samples.last()?.time != sample.time { @samples.push(sample) }
}

pub fn Recording.add_blank(edit self, time: Millis) {
  require @blanks.is_empty() or @blanks[@blanks.size - 1] <= time

  @blanks.push(time)
}

// Crossings have to be added in order of time.
pub fn Recording.add_fine_crossing(edit self, fine_time: Micros, line: Line) {
  require line is not :sector(_)
    or @sector_crossings.is_empty()
    or @sector_crossings[@sector_crossings.size - 1].time <= to_millis(fine_time)
  require @pit_crossings.is_empty()
    or @pit_crossings[@pit_crossings.size - 1].time <= to_millis(fine_time)

  time = to_millis(fine_time)
  match line {
    :finish => {
      if @finishes.last() is some(last) and time - last < beacon_echo_ms { return }
      @finishes.push(time)
      @fine_finishes.push(fine_time)
    }
    :sector(number) => {
      if @sector_crossings.last() is some(last) {
        if last.line == number and time - last.time < beacon_echo_ms { return }
      }

      @sector_crossings.push(SectorCrossing { time, line: number })
    }
    :pit_in => @pit_crossings.push(PitCrossing { time, is_entry: true })
    :pit_out => @pit_crossings.push(PitCrossing { time, is_entry: false })
  }
}

spec fn is_scaled(sample: Sample, logged: Sample, scale: SpeedScale) -> Bool {
  sample.time == logged.time and identical(sample.reading, Reading {
    ..logged.reading,
    speed: scale.apply(logged.reading.speed),
  })
}

pub fn Recording.scaled(take self, scale: SpeedScale) -> Recording {
  // No time or pedal changes.
  claim result.samples.size == (old @samples).size
    and every i in 0..result.samples.size { is_scaled(result.samples[i], (old @samples)[i], scale) }

  claim result.finishes == old @finishes and result.sector_crossings == old @sector_crossings

  for edit sample in @samples { sample.reading.speed = scale.apply(sample.reading.speed) }
  self
}

// Returns the last sample at or before this time, or the first if there's none.
fn Recording.latest_sample(self, time: Millis) -> Sample {
  require not @samples.is_empty()

  @samples[max(@samples.partition_point(sample => sample.time <= time) - 1, 0)]
}

pub fn Recording.has_sample_at(self, time: Millis) -> Bool {
  not @samples.is_empty() and @latest_sample(time).time == time
}

// Between two samples the speed is interpolated, but the pedals stay as they were, so that a pedal
// only ever moves at a sample. Past either end, it's the nearest sample.
pub fn Recording.reading_at(self, time: Millis) -> Reading {
  require not @samples.is_empty()

  before = @latest_sample(time)
  if time <= before.time { return before.reading }
  after =
    @samples.get(@samples.partition_point(sample => sample.time <= time)) else return before.reading
  between = before.reading.toward(after.reading, time - before.time, after.time - before.time)
  Reading { ..before.reading, speed: between.speed }
}
