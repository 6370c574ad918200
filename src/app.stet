// The state of the interface, and what the organizer can do to it. It knows nothing of the screen.
import ./agenda { Agenda, Meeting }
import ./outline { Arranged, Direction }
import ./timetable { Timetable }

// The whole state is copied for each key, which is why the large parts are frozen.
pub type App {
  pub readonly day: Frozen<Timetable>,
  // The position of an item, or 0 if there are none.
  pub readonly selected: Size = 0,
  // What came of the last key.
  pub notice: Text = "",
  // Why the latest changes aren't in the file.
  pub warning: Text = "",
  past: List<Version> = [],
  undone: List<Version> = [],
}

data Version { agenda: Frozen<Agenda>, selected: Size }

pub fn App.new(take plan: Agenda) -> App { App { day: Frozen.of(Timetable(plan)) } }

// Selects the nearest item to this position.
pub fn App.select(edit self, at: Int) {
  @selected = at.clamp(0, max(@day.agenda.items.size - 1, 0))
}

pub fn App.move(edit self, direction: Direction) {
  items = @day.agenda.items
  if items.is_empty() { return }
  moved = outline.move(items, @selected, direction) else {
    if direction is :inward {
      @notice = agenda.Problem.no_session(items[@selected].title).message()
    }

    return
  }

  @rearrange(moved)
}

pub fn App.undo(edit self) {
  earlier = @past.pop() else return @notice.add("There's nothing to undo.")
  @undone.push(@version())
  @show(earlier.agenda.value, earlier.selected)
}

pub fn App.redo(edit self) {
  later = @undone.pop() else return @notice.add("There's nothing to redo.")
  @past.push(@version())
  @show(later.agenda.value, later.selected)
}

fn App.rearrange(edit self, take arranged: Arranged) {
  @change(@day.agenda.meeting, arranged) catch problem { @notice = problem.message() }
}

// Makes a change that can be undone, or fails with its `agenda.Problem` and changes nothing.
fn App.change(edit self, take meeting: Meeting, take arranged: Arranged) {
  changed = Agenda(meeting, arranged.items)
  if changed == @day.agenda { return }
  @past.push(@version())
  @undone.clear()
  @show(changed, arranged.at)
}

fn App.version(self) -> Version {
  Version { agenda: Frozen.of(@day.agenda), selected: @selected }
}

fn App.show(edit self, take plan: Agenda, selected: Size) {
  @day = Frozen.of(Timetable(plan))
  @select(selected)
}
