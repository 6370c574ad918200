// Short ways to write an agenda in a test.
import ./agenda { Agenda, Fixed, Item, Meeting, Priority, Title, Topic }
import ./clock { Length, Time }

pub fn at(hour: Int, minute: Int = 0) -> Time { hour * 60 + minute }

pub fn topic(
  take title: Title,
  shortest: Length = 10,
  ideal: Length = 20,
  priority: Priority = 3,
  depth: Size = 0,
  is_parked: Bool = false,
) -> Item {
  Item { title, kind: :topic(Topic { shortest, ideal, priority, is_parked }), depth }
}

pub fn fixed(take title: Title, start: Time, minutes: Length, depth: Size = 0) -> Item {
  Item { title, kind: :fixed(Fixed { start, minutes }), depth }
}

pub fn session(take title: Title, depth: Size = 0) -> Item { Item { title, kind: :session, depth } }

// A meeting from 09:00 to 12:00.
pub fn morning(take items: List<Item>) -> Agenda {
  Agenda(Meeting { title: "Morning", start: at(9), end: at(12) }, items)
}
