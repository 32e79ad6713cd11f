// Finds the track's length from the laps' lengths, and which laps aren't one whole circuit of it.
import ./missing_samples { Gap }

// How far a lap's length may be from the usual one. A speed sensor drifts by much less.
const length_tolerance_percent = 5

// Whether a lap's length is still about right with these gaps, across which it's only an estimate.
pub fn are_short(gaps: [Gap], lap_time: Size) -> Bool {
  gaps.all(gap => (gap.to - gap.from) * 100 <= lap_time * length_tolerance_percent)
}

pub fn is_near_length(length: Size, usual: Size) -> Bool {
  (length - usual).abs() * 100 <= usual * length_tolerance_percent
}

// `lengths` has each of the session's laps. A false beacon near the line cuts only a small piece
// off a lap, so that lap is known by being nearer the usual length with the piece put back. That
// misses a lap that was long to begin with, so the shorter lap beside a piece is doubted too.
pub fn is_whole_circuit(lengths: [Size], index: Size, usual: Size) -> Bool {
  length = lengths[index]
  is_cut_short = [index - 1, index + 1].any(beside => {
    lengths.get(beside) is some(piece) and (length + piece - usual).abs() < (length - usual).abs()
  })

  is_shorter_beside_piece = [-1, 1].any(step => {
    (some(piece), some(other)) =
      (lengths.get(index + step), lengths.get(index + 2 * step)) else return false
    2 * piece < usual and length <= other
  })

  is_near_length(length, usual) and not is_cut_short and not is_shorter_beside_piece
}

// Returns the median of the largest group of lengths that agree. A tie goes to the longer, because
// a piece of a lap, cut off by a false beacon, would otherwise become the fastest lap.
pub fn usual_length(lengths: [Size]) -> Size? {
  sorted = lengths.sorted()
  center = try sorted.max_by(length => (lengths_near(sorted, length).size, length))
  group = lengths_near(sorted, center)
  group[group.size / 2]
}

fn lengths_near(sorted: [Size], center: Size) -> [Size] {
  first = sorted.partition_point(length => length < center and not is_near_length(length, center))
  rest = sorted[first..]
  rest[..rest.partition_point(length => is_near_length(length, center))]
}
