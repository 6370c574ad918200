// The state of the interface, and what the organizer can do to it. It knows nothing of the screen.
import ./agenda { Agenda }
import ./timetable { Timetable }

pub type App {
  pub readonly day: Frozen<Timetable>,
  // The position of an item, or 0 if there are none.
  pub readonly selected: Size = 0,
}

pub fn App.new(take plan: Agenda) -> App { App { day: Frozen.of(Timetable(plan)) } }

// Selects the nearest item to this position.
pub fn App.select(edit self, at: Int) {
  @selected = at.clamp(0, max(@day.agenda.items.size - 1, 0))
}
