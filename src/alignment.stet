// Lays a lap along the reference's track, correcting its drift at each timing line that both laps
// crossed. The reference's own distances define track position.
import ./laps { Lap }
import ./trace { Point, Trace, are_same_points }

// A sector line that both laps crossed: its number, its track position, and its point in the lap.
pub data Anchor { line: Int, position: Size, index: Size }

// A line that either lap missed, or that's out of order, is left out.
pub fn shared_lines(reference: Lap, lap: Lap) -> List<Anchor> {
  var anchors = List<Anchor>(), last_index = 0
  for crossed in reference.splits {
    same = lap.splits.first_where(other => other.line == crossed.line and other.index > last_index)
      else continue
    position = reference.trace.points[crossed.index].position
    anchors.push(Anchor { line: crossed.line, position, index: same.index })
    last_index = same.index
  }

  anchors
}

pub fn align(reference: Lap, lap: Lap) -> Trace {
  claim result.length() == reference.trace.length() and result.duration() == lap.time()
  claim are_same_points(result.points, lap.trace.points)

  points = lap.trace.points
  var aligned = Trace.new(points[0].reading, points[0].is_sample), from = 0
  for anchor in shared_lines(reference, lap) {
    invariant from < points.size and are_same_points(aligned.points, points[..from + 1])

    stretch(edit aligned, points[from..=anchor.index], anchor.position)
    from = anchor.index
  }

  stretch(edit aligned, points[from..], reference.trace.length())
  aligned
}

// Adds the points from one timing line to the next, scaled so that they end at `line_position`.
// The first of them has already been added.
fn stretch(edit aligned: Trace, points: [Point], line_position: Size) {
  require points.size >= 2
  claim aligned.length() == line_position and aligned.duration() == points[points.size - 1].time
  claim aligned.points.size == (old aligned).points.size + points.size - 1
  claim identical(aligned.points[..(old aligned).points.size], (old aligned).points)
  claim are_same_points(aligned.points[(old aligned).points.size..], points[1..])

  start = aligned.length()
  on_line = points[points.size - 1]
  measured = on_line.position - points[0].position
  spec done = aligned.points
  for at, point in points[1..points.size - 1] {
    invariant aligned.points.size == done.size + at and identical(aligned.points[..done.size], done)
    invariant are_same_points(aligned.points[done.size..], points[1..at + 1])

    // Rounding down keeps every point that's before the line short of it.
    offset = (line_position - start).mul_div(point.position - points[0].position, measured, :floor)
      else panic("a lap always moves between two lines")
    aligned.add(Point { ..point, position: start + offset })
  }

  aligned.add(Point { ..on_line, position: line_position })
}
