// What the screen shows, and what each key does.
import extra/term_ui as ui
import extra/tui { Run, Style }
import ./app { App }
import ./comparison { Comparison }
import ./laps { Lap }
import ./overview
import ./plots
import ./wording

pub fn show(edit app: App) {
  title(app.comparison)
  ui.with_size((columns, rows) => overview.show(edit app, columns, rows))
  ui.label(" ↑↓ section  w worst  [ ] lap  q quit", style: Style { dim: true })

  if ui.is_pressed(:left) { app.select(app.section - 1) }
  if ui.is_pressed(:right) { app.select(app.section + 1) }
  if ui.is_pressed(:char('w')) { app.select(app.comparison.worst_section()) }
  if ui.is_pressed(:char('[')) { app.compare_next(is_forward: false) }
  if ui.is_pressed(:char(']')) { app.compare_next(is_forward: true) }
  if ui.is_pressed(:char('q')) { ui.quit() }
}

fn lap_title(lap: Lap) -> Text { "{lap.number}  {wording.lap_time(lap.time())}" }

fn title(both: Comparison) {
  loss = both.total_loss()
  runs: List<Run> = [
    Run { text: " Lap {lap_title(both.lap)}", style: Style { color: plots.lap_color, bold: true } },
    Run { text: "   against   " },
    Run {
      text: "reference lap {lap_title(both.reference)}",
      style: Style { color: plots.reference_color, bold: true },
    },
    Run {
      text: "   {wording.loss(loss)} s",
      style: Style { color: plots.loss_color(loss), bold: true },
    },
  ]
  ui.styled_text(runs, wraps: false)

  if both.lap.flaw() is some(flaw) {
    warning =
      " Lap {both.lap.number}: {flaw.description}. Its total is exact, but its sections may not be."
    ui.label(warning, style: Style { color: :magenta, bold: true })
  }
}
