// Helpers for the tests that run the view in a Session, with no terminal and no files.
import extra/term_ui as ui
import extra/tui
import ./agenda { Agenda, Item }
import ./app { App }
import ./handout
import ./keystrokes { home }
import ./samples { morning }
import ./view

// An organizer at her terminal.
pub data Desk { app: App, terminal: ui.Session }

pub fn Desk.new(take items: List<Item>, size: (Int, Int) = (80, 24)) -> Desk {
  Desk.of(morning(items), size)
}

pub fn Desk.of(take plan: Agenda, size: (Int, Int) = (80, 24)) -> Desk {
  Desk { app: App(plan), terminal: ui.Session.new(size) }
}

pub fn Desk.press(edit self, keys: Str) -> tui.Frame {
  @terminal.send_keys(keys)
  edit state = @app
  @terminal.render((edit provider) => with ui.View = edit provider {
    view.show(edit state, _ => "Written.")
  })
}

pub fn Desk.resize(edit self, size: (Int, Int)) -> tui.Frame {
  @terminal.resize(size)
  @press("")
}

pub fn Desk.select(edit self, title: Str) {
  position = @items().find_where(item => item.title == title) else panic("there's no {title}")
  _ = @press("{home}{"j".repeat(position)}")
}

pub fn Desk.items(self) -> List<Item> { @app.day.agenda.items }

pub fn Desk.selected_title(self) -> Text { @items()[@app.selected].title }

// Returns the board's row for this item, with one space between its columns.
pub fn Desk.row(edit self, title: Str) -> Text {
  @select(title)
  single_spaced(ui.highlighted_text(@press("")))
}

pub fn single_spaced(text: Str) -> Text { text.words().list().join(" ") }

// Whether the agenda to send around has these lines, one after another.
pub fn Desk.sends(self, lines: Str) -> Bool { handout.text(@app.day).contains("\n{lines}\n") }

// Returns the lines of the list that are on the screen. A star marks the one that's chosen.
pub fn listed(frame: tui.Frame) -> List<Text> {
  shown = frame.text().replace("┃", "")  // This is the scroll bar.
  boxed = shown.lines().filter_map(line => line.split_text("│").get(1))
  boxed.filter(line => not line.is_blank() and not line.contains("Esc cancel")).map(line => {
    is_chosen = ui.highlighted_text(frame).contains(line.trim())
    "{if is_chosen { "*" } else { "" }}{line.trim()}"
  })
}
