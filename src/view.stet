// What the screen shows, and what each key does.
import extra/term_ui as ui
import ./app { App }
import ./clock

pub fn show(edit app: App) {
  meeting = app.agenda.meeting
  ui.label("{meeting.title}  {clock.range_text(meeting.start, meeting.end)}")
  if ui.is_pressed(:char('q'), help: "quit") { ui.quit() }
  ui.key_help()
}
