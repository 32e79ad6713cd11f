fn line_of(values: [F64?], color: Color = :usual) -> List<Dot?> {
  values.map(each => each.map(value => Dot { value, color }))
}

fn rows_of(frame: Frame) -> List<Text> { frame.text().lines().map(row => "{row.trim_end()}") }

const zero_to_seven = Scale { title: "y", low: 0.0, high: 7.0 }

test "a line is drawn dot by dot, filled where it's steep and broken where it has no value" {
  var frame = Frame.new((14, 2))
  draw(edit frame, zero_to_seven, [line_of([0.0, 1.0, 2.0, 3.0, 7.0, 7.0, none, 0.0])])
  expect rows_of(frame) == ["       y │  ⡏", "       0 └⡠⠊ ⢀"]
}

test "a cell that two lines share has neither's color" {
  var frame = Frame.new((12, 2))
  red = line_of([0.0, 0.0, 0.0, 0.0], :red)
  draw(edit frame, zero_to_seven, [red, line_of([1.0, 1.0, none, 7.0], :blue)])
  expect frame.runs()[1].last_items(2).map(run => run.style.color) == [:usual, :red]
}

test "a scale covers its lines in whole steps, even if they're flat" {
  expect fit_scale("", [line_of([61.0, 239.0])], 10.0) is Scale { low, high, .. }
    and (low, high) == (60.0, 240.0)
  expect fit_scale("", [line_of([0.0, 0.0])], 10.0).high == 10.0
}

test "a mark is in the column where its position is plotted" (columns: u8) {
  frame = Frame.new((Int(columns), 1))
  span = Span { start: 12_345, end: 987_654 }
  for dot, position in span.positions(frame) {
    expect span.column(frame, position) == gutter + dot / 2
  }

  expect span.column(frame, 12_344) is none and span.column(frame, 987_655) is none
}

test "the axis has round distances" {
  var frame = Frame.new((50, 1))
  distance_axis(edit frame, Span { start: 90_000, end: 490_000 })
  expect rows_of(frame) == ["  metres   ╵100      ╵200     ╵300      ╵400"]
}
