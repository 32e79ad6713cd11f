// Splits a session into laps, and measures each one's distance from its speed.
import ./lap_lengths
import ./lifts { Lift }
import ./missing_samples { Cadence, Gap }
import ./pit_laps
import ./recording { Millis, Reading, Recording, SectorCrossing }
import ./trace { Point, Trace, follows_samples }
import ./wheel_locks

// The point of a lap's trace at which it crossed a sector line.
pub data Split { line: Int, index: Size }

// What makes a lap unfit to be the reference.
pub table Flaw    | description: Str {
  pits            | "through the pits"
  missing_samples | "missing samples"
  not_one_circuit | "not one circuit"
}

// Which file a lap came from.
pub table Source | letter: Str {
  only_file      | ""
  file_a         | "A"
  file_b         | "B"
}

pub type Lap {
  pub readonly source: Source,
  // Each file's laps count from 1.
  pub readonly number: Size,
  // Its positions are by the car's own speed sensor, which drifts.
  pub readonly trace: Trace,
  pub readonly splits: List<Split>,
  // Every time off the throttle, however brief.
  pub readonly lifts: List<Lift>,
  pub readonly gaps: List<Gap>,
  pub readonly is_pit_lap: Bool,
  // This is false if the finish beacon was missed or fired early, or the car left the track.
  pub readonly is_one_circuit: Bool,
}
  claim @trace.length() > 0
  claim lifts.are_in_order(@lifts)
  claim are_in_place(@splits, @trace.points, @trace.length())

// Whether the lines are in order, and each is the first point at its position, short of `end`.
spec fn are_in_place(splits: [Split], points: [Point], end: Int) -> Bool {
  every crossed in splits {
    0 < crossed.index < points.size
      and points[crossed.index - 1].position < points[crossed.index].position < end
  }
    and every i in 0..splits.size {
      every j in 0..i { splits[j].index < splits[i].index }
    }
}

// Whether the lap from `start` has this crossing as this split.
spec fn is_split_of(crossed: Split, crossing: SectorCrossing, points: [Point], start: Int) -> Bool {
  crossed.line == crossing.line
    and crossed.index < points.size
    and start + points[crossed.index].time == crossing.time
}

spec fn has_each_crossing(splits: [Split], trace: Trace, session: Recording, start: Int) -> Bool {
  every crossing in session.sector_crossings {
    not (0 < crossing.time - start < trace.duration())
      or any crossed in splits { is_split_of(crossed, crossing, trace.points, start) }
  }
}

pub fn Lap.name(self) -> Text { "{@source.letter}{@number}" }
pub fn Lap.time(self) -> Size { @trace.duration() }

pub fn Lap.flaw(self) -> Flaw? {
  if @is_pit_lap { return :pits }
  if not @gaps.is_empty() { return :missing_samples }
  if not @is_one_circuit { return :not_one_circuit }
  none
}

pub fn Lap.can_be_reference(self) -> Bool {
  claim result == (not @is_pit_lap and @gaps.is_empty() and @is_one_circuit)

  @flaw() is none
}

// Whether the lap's flaws, and all that's measured of it, are what the recording shows for its lap
// `index`.
spec fn is_true_to(lap: Lap, session: Recording, cadence: Cadence, index: Size) -> Bool {
  (some(start), some(end)) =
    (session.finishes.get(index), session.finishes.get(index + 1)) else return false
  is_measured_from(lap, session, index)
    and lap.is_pit_lap == pit_laps.visits_pits(session.pit_crossings, start, end)
    and lap.gaps.is_empty() == missing_samples.has_every_sample(session, cadence, index)
}

// Whether the lap's time, points, splits and lifts are what the recording shows for its lap
// `index`.
pub spec fn is_measured_from(lap: Lap, session: Recording, index: Size) -> Bool {
  are_measured_from(lap.trace, lap.splits, lap.lifts, session, index)
}

spec fn are_measured_from(
  trace: Trace,
  splits: [Split],
  found: [Lift],
  session: Recording,
  index: Size,
) -> Bool {
  (some(start), some(end)) =
    (session.finishes.get(index), session.finishes.get(index + 1)) else return false
  trace.duration() == end - start
    and follows_samples(trace.points, session.samples, start)
    and has_each_crossing(splits, trace, session, start)
    and lifts.miss_no_sample(found, session.samples, start, end)
    and every lift in found { lifts.is_in_samples(lift, session.samples, start, end) }
    and every lift in found {
      if wheel_locks.around(trace, lift.from, lift.to) returns left_out {
        lifts.is_shed_in(lift, session.samples, start, left_out)
      }
    }
}

// Whether two laps have the same name, time and flaws.
pub spec fn are_judged_alike(a: Lap, b: Lap) -> Bool {
  a.source == b.source
    and a.number == b.number
    and a.time() == b.time()
    and a.gaps == b.gaps
    and a.is_pit_lap == b.is_pit_lap
    and a.is_one_circuit == b.is_one_circuit
}

pub fn has_any(session: Recording) -> Bool {
  not session.samples.is_empty() and session.finishes.size >= 2
}

// A lap runs from one crossing of the finish line to the next.
pub fn split(session: Recording, source: Source = :only_file) -> List<Lap> {
  claim result.size
    == if session.samples.is_empty() { 0 } else { max(session.finishes.size - 1, 0) }
  claim result.is_empty() == not has_any(session)
  claim every i in 0..result.size {
    is_true_to(result[i], session, missing_samples.cadence(session), i)
  }

  claim every i in 0..result.size { result[i].source == source and result[i].number == i + 1 }

  // However the usual interval was found, a lap with no gaps has no long wait for a sample.
  claim every i in 0..result.size {
    every k in 1..session.samples.size {
      (from, to) = (session.samples[k - 1].time, session.samples[k].time)
      if result[i].gaps.is_empty() and session.finishes[i] < to and from < session.finishes[i + 1] {
        to - from <= 1500
      }
    }
  }

  // A sound lap is longer than the one across a small piece from it, so the two laps that the piece
  // may have been cut from are never both sound.
  claim if track_length(result) is some(usual) {
    every i in 1..result.size - 1 {
      (before, after) = (result[i - 1], result[i + 1])
      if 2 * result[i].trace.length() < usual {
        (not before.is_one_circuit or before.trace.length() > after.trace.length())
          and (not after.is_one_circuit or after.trace.length() > before.trace.length())
      }
    }
  }

  if session.samples.is_empty() { return [] }
  cadence = missing_samples.cadence(session)
  var laps = List<Lap>()
  for index in 0..session.finishes.size - 1 { laps.push(cut_lap(session, source, cadence, index)) }

  usual = track_length(laps) else return laps
  lengths = laps.map(lap => lap.trace.length())
  for index, edit lap in laps {
    if not lap_lengths.is_whole_circuit(lengths, index, usual) { lap.is_one_circuit = false }
  }

  laps
}

// Returns the track's length by one file's laps, or none if none of them has a say.
pub fn track_length(laps: [Lap]) -> Size? {
  lap_lengths.usual_length(laps.filter_map(lap => lap.track_length()))
}

// Returns the length of the lap that gives the track's, without rounding each step to a millimetre.
pub fn unrounded_track_length(laps: [Lap]) -> Size? {
  usual = try track_length(laps)
  lap = laps.first_where(each => each.track_length() == usual) else panic("it's some lap's length")
  points = lap.trace.points
  var total = 0.0
  for i in 1..points.size {
    total += millimetres_to(points[i - 1], points[i].time, points[i].reading)
  }

  // As in the lap's trace, a car has to move to cross a line.
  max(total.round().to_int() else panic("a recording's speeds and times are bounded"), 1)
}

// Returns the track's length by this lap, unless the lap itself gives a reason to doubt that.
fn Lap.track_length(self) -> Size? {
  if @is_pit_lap
      or not crosses_each_line_once(@splits)
      or not lap_lengths.are_short(@gaps, @time()) {
    return none
  }

  @trace.length()
}

fn crosses_each_line_once(splits: [Split]) -> Bool {
  Set.of(splits.map(crossed => crossed.line)).size == splits.size
}

// Gives a session's laps the speeds of `scaled`, which is that session on another scale. They keep
// the flaws that they were found to have.
pub fn measure_again(take laps: List<Lap>, scaled: Recording) -> List<Lap> {
  proved require laps.size < scaled.finishes.size and not scaled.samples.is_empty()
  proved require every i in 0..laps.size {
    laps[i].time() == scaled.finishes[i + 1] - scaled.finishes[i]
  }

  claim result.size == (old laps).size
  claim every i in 0..result.size { are_judged_alike(result[i], (old laps)[i]) }
  claim every i in 0..result.size { is_measured_from(result[i], scaled, i) }

  for index, edit lap in laps {
    Measurement { trace, splits, lifts: found } = measure_lap(scaled, index)
    (lap.trace, lap.splits, lap.lifts) = (trace, splits, found)
  }

  laps
}

// Returns the index of the fastest lap that can be the reference, other than `excluded`.
pub fn fastest_sound_lap(laps: [Lap], excluded: Size? = none) -> Size? {
  claim if result is some(best) {
    best < laps.size and result != excluded and laps[best].can_be_reference()
  }

  claim every i in 0..laps.size {
    if laps[i].can_be_reference() and excluded != i {
      result is some(best) and laps[best].time() <= laps[i].time()
    }
  }

  var fastest: Size? = none
  for index, lap in laps {
    if excluded == index or not lap.can_be_reference() { continue }
    if fastest is some(best) and laps[best].time() <= lap.time() { continue }
    fastest = index
  }

  fastest
}

fn cut_lap(session: Recording, source: Source, cadence: Cadence, index: Size) -> Lap {
  require index + 1 < session.finishes.size and not session.samples.is_empty()
  claim is_true_to(result, session, cadence, index)
  claim result.source == source and result.number == index + 1

  Measurement { trace, splits, lifts: found } = measure_lap(session, index)
  is_one_circuit = crosses_each_line_once(splits)
  Lap {
    source,
    number: index + 1,
    trace,
    splits,
    lifts: found,
    gaps: missing_samples.gaps_in_lap(session, cadence, index),
    is_pit_lap: pit_laps.is_pit_lap(session, session.finishes[index], session.finishes[index + 1]),
    is_one_circuit,
  }
}

// The parts of a lap that depend on the scale of its speeds.
type Measurement { trace: Trace, splits: List<Split>, lifts: List<Lift> }

fn measure_lap(session: Recording, index: Size) -> Measurement {
  require index + 1 < session.finishes.size and not session.samples.is_empty()
  claim are_measured_from(result.trace, result.splits, result.lifts, session, index)
  claim result.trace.length() > 0 and lifts.are_in_order(result.lifts)
  claim are_in_place(result.splits, result.trace.points, result.trace.length())

  (start, end) = (session.finishes[index], session.finishes[index + 1])
  var trace = Trace.new(session.reading_at(start), session.has_sample_at(start))
  var splits = List<Split>()
  crossings = session.sector_crossings
  first = crossings.partition_point(crossing => crossing.time <= start)
  for at, crossing in crossings[first..] {
    invariant splits.size == at and every i in 0..at {
      is_split_of(splits[i], crossings[first + i], trace.points, start)
    }

    if crossing.time >= end { break }
    drive_to_line(edit trace, session, start, crossing.time)
    splits.push(Split { line: crossing.line, index: trace.points.size - 1 })
  }

  drive_to_line(edit trace, session, start, end)
  found = lifts.find(session, start, end, trace)
  Measurement { trace, splits, lifts: found }
}

// Adds the samples up to a timing line, and then a point on the line itself.
fn drive_to_line(edit trace: Trace, session: Recording, start: Millis, crossed: Millis) {
  claim trace.duration() == crossed - start and trace.length() > 0
  claim trace.points.size > (old trace).points.size
  claim identical(trace.points[..(old trace).points.size], (old trace).points)
  claim trace.points[trace.points.size - 2].position < trace.length()
  claim if follows_samples((old trace).points, session.samples, start) {
    follows_samples(trace.points, session.samples, start)
  }

  spec done = trace.points
  spec did_follow = follows_samples(trace.points, session.samples, start)
  from = start + trace.duration()
  first = session.samples.partition_point(sample => sample.time <= from)
  for at, sample in session.samples[first..] {
    invariant start + trace.duration()
      == if at == 0 { from } else { session.samples[first + at - 1].time }
    invariant trace.points.size >= done.size and identical(trace.points[..done.size], done)
    invariant if did_follow { follows_samples(trace.points, session.samples, start) }

    if sample.time >= crossed { break }
    trace.add(next_point(trace.last(), sample.time - start, sample.reading, is_sample: true))
  }

  // A car has to move to cross a line, whatever its sensor says. That also gives the line a
  // position that no earlier point has, so the time at that position is the crossing's.
  (reading, is_sample) = (session.reading_at(crossed), session.has_sample_at(crossed))
  point = next_point(trace.last(), crossed - start, reading, is_sample)
  trace.add(Point { ..point, position: max(point.position, trace.length() + 1) })
}

fn millimetres_to(last: Point, time: Size, reading: Reading) -> F64 {
  metres_per_second = (last.reading.speed + reading.speed) / 2.0 / 3.6
  metres_per_second * F64(time - last.time)
}

fn next_point(last: Point, time: Size, reading: Reading, is_sample: Bool) -> Point {
  millimetres = millimetres_to(last, time, reading).round().to_int()
    else panic("a recording's speeds and times are bounded")
  Point { time, position: last.position + millimetres, reading, is_sample }
}
