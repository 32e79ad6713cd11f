// Splits a session into laps, and measures each one's distance from its speed.
import ./recording { Millis, Reading, Recording }
import ./trace { Point, Trace }

// The point of a lap's trace at which it crossed a sector line.
pub data Split { line: Int, index: Size }

pub type Lap {
  pub readonly number: Size,
  // Its positions are by the car's own speed sensor, which drifts.
  pub readonly trace: Trace,
  pub readonly splits: List<Split>,
}
  claim @trace.length() > 0

pub fn Lap.time(self) -> Size { @trace.duration() }

// A lap runs from one crossing of the finish line to the next.
pub fn split(session: Recording) -> List<Lap> {
  if session.samples.is_empty() { return [] }
  var laps = List<Lap>()
  for number in 1..session.finishes.size {
    laps.push(cut_lap(session, number, session.finishes[number - 1], session.finishes[number]))
  }

  laps
}

fn cut_lap(session: Recording, number: Size, start: Millis, end: Millis) -> Lap {
  require start < end and not session.samples.is_empty()
  claim result.time() == end - start

  var trace = Trace.new(session.reading_at(start)), splits = List<Split>()
  crossings = session.sector_crossings
  first = crossings.partition_point(crossing => crossing.time <= start)
  for crossing in crossings[first..] {
    if crossing.time >= end { break }
    drive_to_line(edit trace, session, start, crossing.time)
    splits.push(Split { line: crossing.line, index: trace.points.size - 1 })
  }

  drive_to_line(edit trace, session, start, end)
  Lap { number, trace, splits }
}

// Adds the samples up to a timing line, and then a point on the line itself.
fn drive_to_line(edit trace: Trace, session: Recording, start: Millis, crossed: Millis) {
  claim trace.duration() == crossed - start and trace.length() > 0

  from = start + trace.duration()
  first = session.samples.partition_point(sample => sample.time <= from)
  for sample in session.samples[first..] {
    if sample.time >= crossed { break }
    trace.add(next_point(trace.last(), sample.time - start, sample.reading))
  }

  // A car has to move to cross a line, whatever its sensor says. That also gives the line a
  // position that no earlier point has, so the time at that position is the crossing's.
  point = next_point(trace.last(), crossed - start, session.reading_at(crossed))
  trace.add(Point { ..point, position: max(point.position, trace.length() + 1) })
}

fn next_point(last: Point, time: Size, reading: Reading) -> Point {
  metres_per_second = (last.reading.speed + reading.speed) / 2.0 / 3.6
  millimetres = (metres_per_second * F64(time - last.time)).round().to_int()
    else panic("a recording's speeds and times are bounded")
  Point { time, position: last.position + millimetres, reading }
}
