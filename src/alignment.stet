// Lays a lap along the reference's track, correcting its drift at each timing line that both laps
// crossed. The reference's own distances define track position.
import ./laps { Lap, Split }
import ./trace { Point, Trace, are_same_points }

// A sector line that both laps crossed: its number, its track position, and its point in the lap.
pub data Anchor { line: Int, position: Size, index: Size }

// Whether the lines that both laps crossed come once each, and in the same order.
pub spec fn are_in_same_order(a: [Split], b: [Split]) -> Bool {
  every first in a {
    every same in b {
      first.line != same.line or every second in a {
        every other in b {
          second.line != other.line or (first.index < second.index) == (same.index < other.index)
        }
      }
    }
  }
}

spec fn is_anchor_of(anchor: Anchor, crossed: Split, same: Split, reference: Lap) -> Bool {
  anchor.line == crossed.line == same.line
    and anchor.index == same.index
    and crossed.index < reference.trace.points.size
    and anchor.position == reference.trace.points[crossed.index].position
}

// A line that either lap missed, or that's out of order, is left out.
pub fn shared_lines(reference: Lap, lap: Lap) -> List<Anchor> {
  claim every anchor in result {
    any crossed in reference.splits {
      any same in lap.splits { is_anchor_of(anchor, crossed, same, reference) }
    }
  }

  claim every i in 1..result.size { result[i - 1].position < result[i].position }
  claim if are_in_same_order(reference.splits, lap.splits) {
    every crossed in reference.splits {
      every same in lap.splits {
        if crossed.line == same.line {
          any anchor in result { is_anchor_of(anchor, crossed, same, reference) }
        }
      }
    }
  }

  var anchors = List<Anchor>(), last_index = 0
  for at, crossed in reference.splits {
    invariant every anchor in anchors {
      any i in 0..at {
        any same in lap.splits { is_anchor_of(anchor, reference.splits[i], same, reference) }
      }
    }

    invariant last_index == if anchors.is_empty() { 0 } else { anchors[anchors.size - 1].index }

    same = lap.splits.first_where(other => other.line == crossed.line and other.index > last_index)
      else continue
    position = reference.trace.points[crossed.index].position
    anchors.push(Anchor { line: crossed.line, position, index: same.index })
    last_index = same.index
  }

  anchors
}

// Whether the aligned lap reaches this line's track position just when the lap crossed it.
spec fn is_pinned(anchor: Anchor, points: [Point]) -> Bool {
  0 < anchor.index < points.size
    and points[anchor.index - 1].position < anchor.position == points[anchor.index].position
}

// Whether both traces give the timed times, at each sector line that both laps crossed.
pub spec fn agrees_with_timing(aligned: Trace, reference: Lap, lap: Lap) -> Bool {
  every crossed in reference.splits {
    every same in lap.splits {
      on_line = reference.trace.points[crossed.index]
      crossed.line != same.line
        or (on_line.position <= aligned.length()
          and reference.trace.time_at(on_line.position) == on_line.time
          and aligned.time_at(on_line.position) == lap.trace.points[same.index].time)
    }
  }
}

pub fn align(reference: Lap, lap: Lap) -> Trace {
  claim result.length() == reference.trace.length() and result.duration() == lap.time()
  claim are_same_points(result.points, lap.trace.points)
  claim if are_in_same_order(reference.splits, lap.splits) {
    agrees_with_timing(result, reference, lap)
  }

  points = lap.trace.points
  var aligned = Trace.new(points[0].reading, points[0].is_sample), from = 0
  anchors = shared_lines(reference, lap)
  for at, anchor in anchors {
    invariant aligned.length() == if at == 0 { 0 } else { anchors[at - 1].position }
    invariant every i in 0..at { is_pinned(anchors[i], aligned.points) }
    invariant from < points.size and are_same_points(aligned.points, points[..from + 1])

    stretch(edit aligned, points[from..=anchor.index], anchor.position)
    from = anchor.index
  }

  stretch(edit aligned, points[from..], reference.trace.length())
  prove every anchor in anchors { is_pinned(anchor, aligned.points) }
  aligned
}

// Adds the points from one timing line to the next, scaled so that they end at `line_position`.
// The first of them has already been added.
fn stretch(edit aligned: Trace, points: [Point], line_position: Size) {
  require points.size >= 2
  claim aligned.length() == line_position and aligned.duration() == points[points.size - 1].time
  claim aligned.points.size == (old aligned).points.size + points.size - 1
  claim identical(aligned.points[..(old aligned).points.size], (old aligned).points)
  claim are_same_points(aligned.points[(old aligned).points.size..], points[1..])
  claim if (old aligned).length() < line_position
      and points[0].position
        <= points[points.size - 2].position
        < points[points.size - 1].position {
    aligned.points[aligned.points.size - 2].position < line_position
  }

  start = aligned.length()
  on_line = points[points.size - 1]
  measured = on_line.position - points[0].position
  for at, point in points[1..points.size - 1] {
    invariant if start < line_position
        and points[0].position <= points[at].position < on_line.position {
      aligned.length() < line_position
    }

    // Rounding down keeps every point that's before the line short of it.
    offset = (line_position - start).mul_div(point.position - points[0].position, measured, :floor)
      else panic("a lap always moves between two lines")
    aligned.add(Point { ..point, position: start + offset })
  }

  aligned.add(Point { ..on_line, position: line_position })
}

// How far a stretch's length may be from the reference's. A speed sensor drifts by much less.
const stretch_tolerance_percent = 3

// A timing line that the laps are aligned on, and how far each has come there by its own speed.
// `sector` is none for the finish line.
pub data AlignedLine { sector: Int?, reference: Size, lap: Size }

// The part of the track from one of those lines to the next.
pub data Stretch { from: AlignedLine, to: AlignedLine }

// By how many millimetres the laps disagree about its length.
pub fn Stretch.difference(self) -> Size {
  ((@to.lap - @from.lap) - (@to.reference - @from.reference)).abs()
}

spec fn is_off(from: AlignedLine, to: AlignedLine) -> Bool {
  (usual, actual) = (to.reference - from.reference, to.lap - from.lap)
  100 * actual > 103 * usual or 100 * actual < 97 * usual
}

// Returns the first stretch that the laps disagree about, as they do if a beacon is out of place.
pub fn first_doubtful_stretch(reference: Lap, lap: Lap) -> Stretch? {
  claim {
    lines = aligned_lines(reference, lap)
    match result {
      none => every i in 1..lines.size { not is_off(lines[i - 1], lines[i]) }
      some(found) => is_off(found.from, found.to) and any i in 1..lines.size {
        found.from == lines[i - 1]
          and found.to == lines[i]
          and every j in 1..i { not is_off(lines[j - 1], lines[j]) }
      }
    }
  }

  lines = aligned_lines(reference, lap)
  for i in 1..lines.size {
    found = Stretch { from: lines[i - 1], to: lines[i] }
    usual = found.to.reference - found.from.reference
    if found.difference() * 100 > usual * stretch_tolerance_percent { return found }
  }

  none
}

fn aligned_lines(reference: Lap, lap: Lap) -> List<AlignedLine> {
  sectors = shared_lines(reference, lap).map(anchor => AlignedLine {
    sector: anchor.line,
    reference: anchor.position,
    lap: lap.trace.points[anchor.index].position,
  })

  start = AlignedLine { sector: none, reference: 0, lap: 0 }
  end = AlignedLine { sector: none, reference: reference.trace.length(), lap: lap.trace.length() }
  [start] + sectors + [end]
}
