// What the screen shows, and what each key does.
import extra/term_ui as ui
import extra/tui { Style }
import ./app { App }
import ./board
import ./clock

const page_step = 10

// This runs again after every key, so the state changes only inside `if ui.is_pressed(…)`.
pub fn show(edit app: App) {
  meeting = app.day.agenda.meeting
  ui.row(gap: 2, padding: (1, 0), () => {
    ui.label(meeting.title, style: Style { bold: true }, width: :fill)
    ui.label(clock.range_text(meeting.start, meeting.end))
  })

  ui.canvas((edit frame) => board.draw(edit frame, app.day, app.selected))
  ui.label(" ↑↓ select  q quit", style: board.muted)

  selection_keys(edit app)
  if is_typed('q') { ui.quit() }
}

fn is_typed(char: Char) -> Bool { ui.is_pressed(:char(char)) }

fn selection_keys(edit app: App) {
  if ui.is_pressed(:up) or is_typed('k') { app.select(app.selected - 1) }
  if ui.is_pressed(:down) or is_typed('j') { app.select(app.selected + 1) }
  if ui.is_pressed(:page_up) { app.select(app.selected - page_step) }
  if ui.is_pressed(:page_down) { app.select(app.selected + page_step) }
  if ui.is_pressed(:home) { app.select(0) }
  if ui.is_pressed(:end) { app.select(app.day.agenda.items.size) }
}
