// A list of the session's laps, for choosing the lap to compare and the reference.
import extra/term_ui as ui
import extra/tui { Style }
import ./app { App }
import ./plots
import ./wording

// `refusal` says why the last choice wasn't taken.
pub type Picker { cursor: Size, refusal: Text = "" }

pub fn Picker.new(app: App) -> Picker { Picker { cursor: app.compared } }

// Returns true when it should close.
pub fn show(edit picker: Picker, edit app: App) -> Bool {
  var is_done = false

  // The border and the two lines under the list take four rows. On a short screen, the list
  // shrinks.
  height = min(app.laps.size, 14) + 4
  ui.dialog("laps", "Laps", width: :fixed(64), height: :at_most(height), () => {
    cursor = ui.list("list", app.laps.size, picker.cursor, i => lap_row(app, i))
    if cursor != picker.cursor { picker = Picker { cursor } }

    ui.label(" {picker.refusal}", style: Style { color: :red })
    ui.label(" Enter compare  r make the reference  Esc close", style: Style { dim: true })
    if ui.is_pressed(:enter) { is_done = picker.compare(edit app) }
    if ui.is_pressed(:char('r')) { is_done = picker.set_reference(edit app) }
    if ui.is_pressed(:escape) or ui.is_pressed(:char('l')) { is_done = true }
    if ui.is_pressed(:char('q')) { ui.quit() }
  })

  is_done
}

fn Picker.compare(edit self, edit app: App) -> Bool {
  if @cursor == app.reference {
    @refusal = "That's the reference. Choose another lap."
    return false
  }

  app.compare(@cursor)
  true
}

fn Picker.set_reference(edit self, edit app: App) -> Bool {
  app.set_reference(@cursor) catch flaw {
    @refusal = "It can't be the reference: {flaw.description}."
    return false
  }

  true
}

fn lap_row(app: App, index: Size) {
  lap = app.laps[index]
  (role, style) = if index == app.reference {
    ("reference", Style { color: plots.reference_color })
  } else if index == app.compared {
    ("compared", Style { color: plots.lap_color })
  } else {
    ("", Style { dim: not lap.can_be_reference() })
  }

  name = "Lap {lap.name()}".pad_end(8)
  time = wording.lap_time(lap.time()).pad_start(9)
  loss = wording.loss(lap.time() - app.comparison.reference.time()).pad_start(9)
  ui.label(" {name}{time}{loss}  {role.pad_end(11)}{lap.flaw()?.description else ""}", style: style)
}
