// The whole lap: the running time difference, both speeds, and a table of the sections.
import extra/term_ui as ui
import extra/tui { Frame, Style }
import ./app { App }
import ./chart { Span }
import ./comparison { Comparison }
import ./plots
import ./wording

// A narrower screen leaves out each lap's own time for a section.
const columns_for_times = 100

const name_width = 7
const time_width = 8

pub fn show(edit app: App, columns: Size, rows: Size, is_table_alone: Bool) {
  if not is_table_alone { show_plots(app.comparison, app.section) }

  // The heading and Total take a row each.
  section_rows = if is_table_alone { rows - 2 } else { rows / 3 }
  show_table(edit app, columns, max(section_rows, 1))
}

fn show_plots(both: Comparison, selected: Size) {
  span = Span { start: 0, end: both.layout.length }
  ui.canvas(height: :fixed(1), (edit frame) => plots.draw_timing_lines(edit frame, both, span))
  ui.canvas(height: :weighted(3), (edit frame) => {
    draw_boundaries(edit frame, both, span, selected)
    plots.draw_loss(edit frame, both, span, origin: 0)
  })

  ui.canvas(height: :fixed(1), (edit frame) => draw_names(edit frame, both, span, selected))
  ui.canvas(height: :weighted(2), (edit frame) => {
    draw_boundaries(edit frame, both, span, selected)
    plots.draw_speed(edit frame, both, span)
  })

  ui.canvas(height: :fixed(1), (edit frame) => chart.distance_axis(edit frame, span))
}

fn show_table(edit app: App, columns: Size, section_rows: Size) {
  both = app.comparison
  shows_times = columns >= columns_for_times
  count = both.timings.size
  heading_row(both, shows_times)
  app.select(ui.list("sections", count, app.section, height: :at_most(section_rows), index => {
    section_row(both, index, shows_times)
  }))

  total_row(both, shows_times)
}

fn draw_boundaries(edit frame: Frame, both: Comparison, span: Span, selected: Size) {
  section = both.layout.sections[selected]
  for position in [section.start, section.end] {
    chart.upright_line(edit frame, span, position, chart.faint)
  }
}

// A strip with each section's name at its start, colored by whether it lost or gained time.
fn draw_names(edit frame: Frame, both: Comparison, span: Span, selected: Size) {
  for index, section in both.layout.sections {
    (some(from), some(to)) =
      (span.column(frame, section.start), span.column(frame, section.end)) else return
    name = if section.part is :corner(corner) { "T{corner.number}" } else { "" }
    color = plots.loss_color(both.timings[index].loss())
    style = Style { color, reverse: index == selected }
    frame.put(from, 0, "▏{name}".pad_end(to - from + 1), style)
  }
}

fn times_text(name: Str, reference: Str, lap: Str, shows_times: Bool) -> Text {
  times = "{reference.pad_start(time_width)}  {lap.pad_start(time_width)}  "
  " {name.pad_end(name_width)} {if shows_times { times } else { "" }}"
}

fn heading_row(both: Comparison, shows_times: Bool) {
  start = times_text("Section", "Lap {both.reference.name()}", "Lap {both.lap.name()}", shows_times)
  ui.label("{start}{"Lost".pad_start(time_width)}  How", style: Style { bold: true })
}

fn timing_row(start: Str, loss: Int, how: Str, style: Style) {
  runs: List<tui.Run> = [
    tui.Run { text: start, style },
    tui.Run {
      text: wording.loss(loss).pad_start(time_width),
      style: Style { ..style, color: plots.loss_color(loss) },
    },
    tui.Run { text: "  {how}", style },
  ]
  ui.styled_text(runs, wraps: false)
}

fn section_row(both: Comparison, index: Size, shows_times: Bool) {
  timing = both.timings[index]
  name = both.layout.sections[index].name()
  start =
    times_text(name, wording.seconds(timing.reference), wording.seconds(timing.lap), shows_times)
  how = wording.how(both, index)
  if not both.has_notable_lift(index) { return timing_row(start, timing.loss(), how, Style {}) }

  // Lifts come last, so on one row they'd be the first thing to be cut off.
  ui.row(() => {
    timing_row(start, timing.loss(), "", Style {})
    ui.text(how, width: :fill)
  })
}

fn total_row(both: Comparison, shows_times: Bool) {
  (reference, lap) = (wording.lap_time(both.reference.time()), wording.lap_time(both.lap.time()))
  start = times_text("Total", reference, lap, shows_times)
  timing_row(start, both.total_loss(), "", Style { bold: true })
}
