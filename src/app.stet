// The state of the interface, and what the organizer can do to it. It knows nothing of the screen.
import ./agenda { Agenda }

pub type App { pub readonly agenda: Agenda }

pub fn App.new(take agenda: Agenda) -> App { App { agenda } }
