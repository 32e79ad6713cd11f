// One lap's readings, laid out along the track.
import ./recording { Reading, Sample }

// `time` is in milliseconds and `position` in millimetres, both from the finish line. A point
// that isn't a sample is an estimate, on a timing line that was crossed between two.
pub data Point { time: Size, position: Size, reading: Reading, is_sample: Bool }

// How far to each side `steady_speed` looks.
pub const steadying_ms = 200

pub type Trace { pub readonly points: List<Point> }
  claim @points.size >= 1 and @points[0].time == 0 and @points[0].position == 0
  // Neither the clock nor the car goes backward.
  claim every i in 0..@points.size {
    every j in 0..i {
      @points[j].time <= @points[i].time and @points[j].position <= @points[i].position
    }
  }

// Whether these are the points of the lap from `start`: every sample, and nothing made up but the
// speed on a timing line.
pub spec fn follows_samples(points: [Point], samples: [Sample], start: Int) -> Bool {
  every point in points { is_read_from(point, samples, start) } and every i in 1..points.size {
    every sample in samples {
      not (points[i - 1].time < sample.time - start < points[i].time)
    }
  }
}

// The last sample at or before this time, or the first if there's none.
pub spec fn latest_index(samples: [Sample], time: Int) -> Int {
  max(samples.partition_point(sample => sample.time <= time) - 1, 0)
}

spec fn is_read_from(point: Point, samples: [Sample], start: Int) -> Bool {
  latest = latest_index(samples, start + point.time)
  latest < samples.size
    and identical(point.reading.throttle, samples[latest].reading.throttle)
    and identical(point.reading.brake, samples[latest].reading.brake)
    and point.is_sample == (samples[latest].time == start + point.time)
    and (not point.is_sample or identical(point.reading.speed, samples[latest].reading.speed))
}

// Whether two traces differ only in their positions.
pub spec fn are_same_points(a: [Point], b: [Point]) -> Bool {
  a.size == b.size and every i in 0..a.size {
    a[i].time == b[i].time
      and a[i].is_sample == b[i].is_sample
      and identical(a[i].reading, b[i].reading)
  }
}

pub fn Trace.new(reading: Reading, is_sample: Bool) -> Trace {
  Trace { points: [Point { time: 0, position: 0, reading, is_sample }] }
}

pub fn Trace.last(self) -> Point { @points[@points.size - 1] }
pub fn Trace.duration(self) -> Size { @last().time }
pub fn Trace.length(self) -> Size { @last().position }

pub fn Trace.add(edit self, point: Point) {
  require point.time >= @duration() and point.position >= @length()
  claim @duration() == point.time and @length() == point.position
  claim identical(@points, old @points + [point])

  @points.push(point)
}

// Returns the index of the first point that's at or past this position.
pub fn Trace.index_at(self, position: Int) -> Size {
  @points.partition_point(point => point.position < position)
}

// Returns when the car reached this position.
pub fn Trace.time_at(self, position: Size) -> Size {
  require position <= @length()
  claim result <= @duration()
  claim if position == 0 { result == 0 }
  claim if 0 < position == @length() { result == @duration() }
  claim every i in 1..@points.size {
    if @points[i].position == position and @points[i - 1].position < position < @length() {
      result == @points[i].time
    }
  }

  if position == 0 { return 0 }
  if position == @length() { return @duration() }
  index = @index_at(position)
  before = @points[index - 1]
  after = @points[index]
  elapsed = (after.time - before.time).mul_div(
    position - before.position,
    after.position - before.position,
    :half_up,
  ) else panic("a share of a time fits in an Int")
  before.time + elapsed
}

pub fn Trace.reading_at(self, position: Size) -> Reading {
  require position <= @length()

  index = @index_at(position)
  after = @points[index]
  if index == 0 { return after.reading }
  before = @points[index - 1]
  before.reading.toward(after.reading, position - before.position, after.position - before.position)
}

// Returns the index of the first point at or after this time.
pub fn Trace.index_at_time(self, time: Int) -> Size {
  @points.partition_point(point => point.time < time)
}

pub fn Trace.point_at_time(self, time: Size) -> Point {
  require time <= @duration()

  @points[@index_at_time(time)]
}

// Returns the last sample at or before this point, or else the first, or none if the lap has none.
pub fn Trace.sample_near(self, index: Size) -> Point? {
  claim if result is some(point) {
    point.is_sample and any each in @points { identical(each, point) }
  }

  claim (result is none) == every point in @points { not point.is_sample }

  found = @points[..=index].find_last_where(point => point.is_sample)
    else @points.find_where(point => point.is_sample)
  @points[try found]
}

pub fn Trace.position_at(self, time: Size) -> Size { @point_at_time(time).position }

// Returns the median of five speeds around this time, which leaves out a wheel's brief lock.
pub fn Trace.steady_speed(self, time: Size) -> F64 {
  require time <= @duration()

  median_speed(@times_around(time).map(each => @point_at_time(each)))
}

// Returns the steady speed at each of the points `first..=last`, without a search for each.
pub fn Trace.steady_speeds(self, first: Size, last: Size) -> List<F64> {
  var indexes = @times_around(@points[first].time).map(time => @index_at_time(time))
  @points[first..=last].map(point => {
    for i, time in @times_around(point.time) {
      while @points[indexes[i]].time < time { indexes[i] += 1 }
    }

    median_speed(indexes.map(index => @points[index]))
  })
}

fn Trace.times_around(self, time: Size) -> [Int; 5] {
  reach = min(min(time, @duration() - time), steadying_ms)
  [time - reach, time - reach / 2, time, time + reach / 2, time + reach]
}

fn median_speed(points: [Point]) -> F64 {
  points.sorted_by(point => point.reading.speed)[points.size / 2].reading.speed
}
