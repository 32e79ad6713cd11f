// Line charts of a stretch of track, drawn in braille, which has two by four dots in each cell.
import extra/tui { Color, Frame, Style }

// The columns at the left of a chart, for its title and scale.
const gutter = 10

pub const faint = Style { dim: true }

// A stretch of track. Charts and rulers of the same span and width line up.
pub data Span { start: Size, end: Size } where start < end

pub fn plot_width(frame: Frame) -> Size { max(frame.columns - gutter, 0) }

// Returns the frame's column for a position, or none if that's out of sight.
pub fn Span.column(self, frame: Frame, position: Int) -> Size? {
  width = plot_width(frame)
  if width == 0 or not (@start <= position <= @end) { return none }
  dot = (position - @start).mul_div(2 * width - 1, @end - @start, :half_up)
    else panic("a share of the width fits in an Int")
  gutter + dot / 2
}

// Returns the position under each column of dots. The first and last are the span's own ends.
pub fn Span.positions(self, frame: Frame) -> List<Size> {
  dots = 2 * plot_width(frame)
  List.filled_by(dots, dot => {
    offset = (@end - @start).mul_div(dot, dots - 1, :half_up) else panic("it's within the span")
    @start + offset
  })
}

// A line has one of these for each column of dots, or none where it's broken.
pub data Dot { value: F64, color: Color }

pub data Scale { title: Str, low: F64, high: F64, decimals: Size = 0 }

// Returns a scale that covers these lines, in whole steps.
pub fn fit_scale(title: Str, lines: [List<Dot?>], step: F64, decimals: Size = 0) -> Scale {
  values = lines.flat_map(line => line.filter_map(dot => dot?.value))
  (some(least), some(most)) = (values.min_by(value => value), values.max_by(value => value))
    else return Scale { title, low: 0.0, high: step, decimals }

  low = (least / step).floor() * step
  Scale { title, low, high: max((most / step).ceil() * step, low + step), decimals }
}

// Counts rows of dots from the top. A value that's off the scale is drawn at its edge.
fn Scale.dot_row(self, frame: Frame, value: F64) -> Int {
  last = 4 * frame.rows - 1
  ((@high - value) / (@high - @low) * F64(last)).round().to_int_clamped(0, last)
}

data Cell { dots: u8 = 0, color: Color = :usual }

// Unicode's bit for each dot of a braille cell, by column and row.
const dot_bits: [[u8; 4]; 2] = [[0x01, 0x02, 0x04, 0x40], [0x08, 0x10, 0x20, 0x80]]

// A cell has only one color, so where two lines share it, it has neither's.
fn Cell.add(edit self, x: Int, y: Int, color: Color) {
  @color = if @dots == 0 or @color == color { color } else { :usual }
  @dots |= dot_bits[x % 2][y % 4]
}

// Draws over whatever the frame has, but leaves the cells that no line passes through.
pub fn draw(edit frame: Frame, scale: Scale, lines: [List<Dot?>]) {
  width = plot_width(frame)
  if width == 0 or frame.rows == 0 { return }
  var cells = List.filled(width * frame.rows, Cell {})
  for line in lines {
    for x, each in line {
      dot = each else continue
      y = scale.dot_row(frame, dot.value)
      from = if x > 0 and line[x - 1] is some(before) {
        scale.dot_row(frame, before.value)
      } else {
        y
      }

      // A steep line is filled in, from just past the last dot.
      first = from + (y - from).sign()
      for filled in min(first, y)..=max(first, y) {
        cells[filled / 4 * width + x / 2].add(x, filled, dot.color)
      }
    }
  }

  for index, cell in cells {
    if cell.dots == 0 { continue }
    glyph = Char.of(0x2800 + u32(cell.dots)) else panic("every braille pattern is a character")
    frame.put(gutter + index % width, index / width, "{glyph}", Style { color: cell.color })
  }

  draw_scale(edit frame, scale)
}

fn draw_scale(edit frame: Frame, scale: Scale) {
  for row in 0..frame.rows {
    if row == (frame.rows - 1) / 2 {
      label(edit frame, row, scale.title, Style { bold: true })
    } else if row == 0 or row == frame.rows - 1 {
      value = if row == 0 { scale.high } else { scale.low }
      label(edit frame, row, value.to_fixed(scale.decimals), faint)
    }

    frame.put(gutter - 1, row, if row == frame.rows - 1 { "└" } else { "│" }, faint)
  }
}

// Writes in the gutter, against the chart.
pub fn label(edit frame: Frame, row: Int, text: Str, style: Style) {
  frame.put(0, row, text.pad_start(gutter - 2), style)
}

pub fn level_line(edit frame: Frame, scale: Scale, value: F64) {
  if frame.rows == 0 { return }
  frame.put(gutter, scale.dot_row(frame, value) / 4, "┈".repeat(plot_width(frame)), faint)
}

pub fn upright_line(edit frame: Frame, span: Span, position: Size, style: Style) {
  column = span.column(frame, position) else return
  for row in 0..frame.rows { frame.put(column, row, "┊", style) }
}

// Labels round distances, as closely as there's room for.
pub fn distance_axis(edit frame: Frame, span: Span) {
  columns_for_a_label = 8
  labels = plot_width(frame) / columns_for_a_label
  if labels == 0 { return }
  step = round_step((span.end - span.start) / labels)
  label(edit frame, 0, "metres", faint)
  for position in span.start.round_up(step)..=span.end by step {
    text = "╵{position / 1000}"
    column = span.column(frame, position) else panic("it's within the span")
    if column + text.char_count() <= frame.columns { frame.put(column, 0, text, faint) }
  }
}

// Returns the first of 1 m, 2 m, 5 m, 10 m, 20 m and so on that's at least `least`.
fn round_step(least: Size) -> Size {
  var power = 1000
  loop {
    for multiple in [1, 2, 5] {
      if multiple * power >= least { return multiple * power }
    }

    power *= 10
  }
}
