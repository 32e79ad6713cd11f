// One section up close: speed, pedals and time lost, with each lap's marks.
import extra/term_ui as ui
import extra/tui { Color, Frame, Run, Style }
import ./chart { Scale, Span }
import ./comparison { Comparison }
import ./marks { Marks, Onset }
import ./plots
import ./recording { Reading }
import ./sections { Section }
import ./wording

// One lap's part of the screen. It has no marks if it's missing samples here.
type Side { name: Text, color: Color, marks: Marks? }

// A mark's letter, and its track position.
type Pin { letter: Str, position: Size }

pub fn show(both: Comparison, index: Size) {
  section = both.layout.sections[index]
  sides = sides_of(both, index)
  span = visible_span(section, sides, both.has_notable_lift(index))
  summary(both, index)
  ui.canvas(height: :weighted(3), (edit frame) => {
    for side in sides {
      for pin in side.pins() {
        chart.upright_line(edit frame, span, pin.position, Style { color: side.color, dim: true })
      }
    }

    plots.draw_speed(edit frame, both, span)
  })

  for side in sides {
    ui.canvas(height: :fixed(1), (edit frame) => draw_pins(edit frame, span, side))
  }

  pedal_chart(both, span, "throttle", reading => reading.throttle)
  pedal_chart(both, span, "brake", reading => reading.brake)
  ui.canvas(height: :weighted(2), (edit frame) => {
    plots.draw_loss(edit frame, both, span, origin: section.start)
  })

  ui.canvas(height: :fixed(1), (edit frame) => chart.distance_axis(edit frame, span))
  if not sides.is_empty() { marks_table(sides) }
}

// A straight has none.
fn sides_of(both: Comparison, index: Size) -> List<Side> {
  corner = both.marks[index] else return []
  [
    Side {
      name: "Lap {both.reference.name()}",
      color: plots.reference_color,
      marks: corner.reference,
    },
    Side { name: "Lap {both.lap.name()}", color: plots.lap_color, marks: corner.lap },
  ]
}

fn Side.pins(self) -> List<Pin> {
  found = @marks else return []
  all: List<(Str, Size?)> = [
    ("B", found.braking.position()),
    ("L", found.lowest_at),
    ("T", found.full_throttle.position()),
  ]
  all.filter_map(((letter, position)) => Pin { letter, position: try position })
}

// Covers every mark, but leaves out most of a long straight after the corner, unless the section
// has a notable lift.
fn visible_span(section: Section, sides: [Side], has_notable_lift: Bool) -> Span {
  positions = sides.flat_map(side => side.pins().map(pin => pin.position))
  (some(first), some(last)) = (positions.min(), positions.max())
    else return Span { start: section.start, end: section.end }

  start = min(section.start, first)
  if has_notable_lift { return Span { start, end: max(last, section.end) } }
  run_out = max((last - start) / 2, 50_000)
  Span { start, end: max(min(last + run_out, section.end), max(last, section.start + 1)) }
}

fn summary(both: Comparison, index: Size) {
  section = both.layout.sections[index]
  loss = both.timings[index].loss()
  var phases = ""
  if section.part is :corner(corner) {
    way_in = both.loss_at(corner.apex) - both.loss_at(section.start)
    phases = ": {wording.loss(way_in)} to the apex, {wording.loss(loss - way_in)} after it"
  }

  runs: List<Run> = [
    Run { text: " {section.name()}  ", style: Style { bold: true } },
    Run {
      text: "{wording.loss(loss)} s",
      style: Style { color: plots.loss_color(loss), bold: true },
    },
    Run { text: phases },
    Run {
      text: "   {wording.metres(section.start)} to {wording.metres(section.end)}",
      style: chart.faint,
    },
  ]
  ui.styled_text(runs, wraps: false)
  how = wording.how(both, index)
  if how.is_empty() { return }
  if both.has_notable_lift(index) {
    ui.column(padding: (1, 0), () => ui.text(how))
  } else {
    ui.label(" {how}")
  }
}

// Marks that fall in one column are put side by side, so that none hides another.
fn draw_pins(edit frame: Frame, span: Span, side: Side) {
  chart.label(edit frame, 0, side.name, Style { color: side.color })
  pins = side.pins().sorted_by(pin => pin.position)
  var next_free = 0
  for index, pin in pins {
    wanted = span.column(frame, pin.position) else continue
    column = max(min(wanted, frame.columns - (pins.size - index)), next_free)
    frame.put(column, 0, pin.letter, Style { color: side.color, bold: true, reverse: true })
    next_free = column + 1
  }
}

fn pedal_chart(both: Comparison, span: Span, title: Str, value: fn(Reading) -> F64) {
  ui.canvas(height: :weighted(1), (edit frame) => {
    lines = plots.channel(both, span.positions(frame), value)
    chart.draw(edit frame, Scale { title, low: 0.0, high: 100.0 }, lines)
  })
}

fn marks_table(sides: [Side]) {
  ui.label(table_row("", "B braking point", "L lowest speed", "T full throttle"), style: Style {
    bold: true,
  })

  for side in sides {
    ui.label(marks_row(side), style: Style { color: side.color })
  }
}

fn marks_row(side: Side) -> Text {
  found = side.marks else return table_row(side.name, "samples are missing here", "", "")
  table_row(
    side.name,
    onset_text(found.braking, already: "already braking", absent: "no braking"),
    "{found.lowest_speed.to_fixed(1)} km/h at {wording.metres(found.lowest_at)}",
    onset_text(found.full_throttle, already: "no lift", absent: "not reached"),
  )
}

fn onset_text(onset: Onset, already: Str, absent: Str) -> Text {
  match onset {
    :at(position) => wording.metres(position)
    :already => already
    :absent => absent
  }
}

fn table_row(name: Str, braking: Str, lowest: Str, throttle: Str) -> Text {
  "{name.pad_start(8)}  {braking.pad_end(20)}{lowest.pad_end(26)}{throttle}"
}
