// The charts that the overview and the corner screen share.
import extra/tui { Color, Frame, Style }
import ./alignment
import ./chart { Dot, Scale, Span }
import ./comparison { Comparison }
import ./recording { Reading }

pub const reference_color = Color.cyan
pub const lap_color = Color.yellow

pub fn loss_color(ms: Int) -> Color {
  if ms > 0 { :red } else if ms < 0 { :green } else { :usual }
}

// Leaves out the dots, one for each position, where the lap has no samples. A failing logger can
// leave far more gaps than there are dots, so this goes through the gaps just once.
fn break_at_gaps(edit line: List<Dot?>, both: Comparison, positions: [Size]) {
  times = positions.map(position => both.aligned.time_at(position))
  for gap in both.lap.gaps {
    for i in times.partition_point(time => time <= gap.from)..times.size {
      if times[i] >= gap.to { break }
      line[i] = none
    }
  }
}

// Returns the reference's line and the lap's, for one value of their readings.
pub fn channel(both: Comparison, positions: [Size], value: fn(Reading) -> F64) -> [List<Dot?>; 2] {
  reference: List<Dot?> = positions.map(position => {
    some(Dot { value: value(both.reference.trace.reading_at(position)), color: reference_color })
  })

  var lap: List<Dot?> = positions.map(position => {
    some(Dot { value: value(both.aligned.reading_at(position)), color: lap_color })
  })

  break_at_gaps(edit lap, both, positions)
  [reference, lap]
}

pub fn draw_speed(edit frame: Frame, both: Comparison, span: Span) {
  lines = channel(both, span.positions(frame), reading => reading.speed)
  chart.draw(edit frame, chart.fit_scale("km/h", lines, 10.0), lines)
}

// Plots the time lost since `origin`. It's red where it's rising and green where it's falling.
pub fn draw_loss(edit frame: Frame, both: Comparison, span: Span, origin: Size) {
  positions = span.positions(frame)
  losses = positions.map(position => both.loss_at(position) - both.loss_at(origin))
  var line: List<Dot?> = List.filled_by(positions.size, i => {
    some(Dot { value: F64(losses[i]) / 1000.0, color: trend_color(losses, i) })
  })

  break_at_gaps(edit line, both, positions)
  zero: List<Dot?> = [Dot { value: 0.0, color: :usual }]
  scale = chart.fit_scale("lost, s", [line, zero], 0.05, decimals: 2)
  chart.level_line(edit frame, scale, 0.0)
  chart.draw(edit frame, scale, [line])
}

// Looks across the dot's cell and one dot to each side, so that both of a cell's dots agree.
fn trend_color(losses: [Int], dot: Size) -> Color {
  rounding_ms = 3
  first = dot - dot % 2
  change = losses[min(first + 2, losses.size - 1)] - losses[max(first - 1, 0)]
  if change.abs() <= rounding_ms { :usual } else { loss_color(change) }
}

// Marks the timing lines at which the lap's drift was corrected.
pub fn draw_timing_lines(edit frame: Frame, both: Comparison, span: Span) {
  for anchor in alignment.shared_lines(both.reference, both.lap) {
    column = span.column(frame, anchor.position) else continue
    frame.put(column, 0, "▾s{anchor.line}", chart.faint)
  }
}
