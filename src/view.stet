// What the screen shows, and what each key does.
import extra/term_ui as ui
import extra/tui { Run, Style }
import unicode/wrapping
import ./alignment
import ./app { App }
import ./comparison { Comparison }
import ./lap_picker { Picker }
import ./laps { Lap }
import ./overview
import ./plots
import ./wording
import ./zoom

pub type Viewer {
  app: App,
  is_zoomed: Bool = false,
  is_table_alone: Bool = false,
  picker: Picker? = none,
}

pub fn Viewer.new(take app: App) -> Viewer { Viewer { app } }

pub fn show(edit viewer: Viewer) {
  ui.with_size((columns, _) => show_laps(edit viewer, columns))
  if ui.is_pressed(:enter) { viewer.is_zoomed = not viewer.is_zoomed }
  choice_keys(edit viewer.app)
  if ui.is_pressed(:char('q')) { ui.quit() }
  if ui.is_pressed(:char('l')) { viewer.picker = Picker.new(viewer.app) }
  if edit viewer.picker is some(picker) {
    if lap_picker.show(edit picker, edit viewer.app) { viewer.picker = none }
  }
}

fn show_laps(edit viewer: Viewer, columns: Size) {
  title(viewer.app.comparison, columns)
  shows_plots = viewer.is_zoomed or not viewer.is_table_alone
  if shows_plots and viewer.app.files is some(files) {
    // The last column is kept free, since a screen that's too short ends in an ellipsis.
    ui.label(" {wording.files(files.names.a, files.names.b, files.scale, columns - 2)}")
  }

  if viewer.is_zoomed {
    zoom.show(viewer.app.comparison, viewer.app.section)
    hint("←→ section  Esc whole lap  w worst  [ ] next lap  l laps  q quit")
    if ui.is_pressed(:escape) { viewer.is_zoomed = false }
  } else {
    ui.with_size((_, rows) => overview.show(edit viewer.app, columns, rows, viewer.is_table_alone))
    other = if viewer.is_table_alone { "plots" } else { "table" }
    hint("↑↓ section  Enter zoom  w worst  [ ] next lap  l laps  t {other}  q quit")
    if ui.is_pressed(:char('t')) { viewer.is_table_alone = not viewer.is_table_alone }
  }
}

// In the overview, the table takes Up and Down first.
fn choice_keys(edit app: App) {
  if ui.is_pressed(:left) or ui.is_pressed(:up) { app.select(app.section - 1) }
  if ui.is_pressed(:right) or ui.is_pressed(:down) { app.select(app.section + 1) }
  if ui.is_pressed(:char('w')) { app.select(app.comparison.worst_section()) }
  if ui.is_pressed(:char('[')) { app.compare_next(is_forward: false) }
  if ui.is_pressed(:char(']')) { app.compare_next(is_forward: true) }
}

fn hint(keys: Str) { ui.label(" {keys}", style: Style { dim: true }) }

fn lap_title(lap: Lap) -> Text { "{lap.name()}  {wording.lap_time(lap.time())}" }

fn title(both: Comparison, columns: Size) {
  loss = both.total_loss()
  runs: List<Run> = [
    Run { text: " Lap {lap_title(both.lap)}", style: Style { color: plots.lap_color, bold: true } },
    Run { text: "   against   " },
    Run {
      text: "reference lap {lap_title(both.reference)}",
      style: Style { color: plots.reference_color, bold: true },
    },
    Run {
      text: "   {wording.loss(loss)} s",
      style: Style { color: plots.loss_color(loss), bold: true },
    },
  ]
  ui.styled_text(runs, wraps: false)

  style = Style { color: :magenta, bold: true }
  if both.lap.flaw() is some(flaw) {
    warning =
      " Lap {both.lap.name()}: {flaw.description}. Its total is exact, but its sections may not be."
    ui.label(warning, style: style)
  } else if alignment.first_doubtful_stretch(both.reference, both.lap) is some(stretch) {
    whole_text(wording.doubt(stretch), style, columns)
  }
}

// On a short screen, a `ui.text` would give up its rows to what's under it.
fn whole_text(text: Str, style: Style, columns: Size) {
  rows = wrapping.at_spaces(text, F64(columns - 1), word => F64(word.char_count()))
  ui.column(height: :fixed(rows.size), () => {
    for row in rows { ui.label(" {row}", style: style) }
  })
}
