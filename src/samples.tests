// Short ways to write an agenda in a test.
import ./agenda { Agenda, Fixed, Item, Meeting, Priority, Title, Topic }
import ./clock { Length, Time }
import ./sharing { Minutes, Need }
import ./storage

// The sample day's file.
pub const offsite: [u8] = embed "../examples/offsite.json"

pub fn sample_day() -> Agenda { storage.decode(offsite) }

pub fn at(hour: Int, minute: Int = 0) -> Time { hour * 60 + minute }

pub fn topic(
  take title: Title,
  shortest: Length = 10,
  ideal: Length = 20,
  priority: Priority = 3,
  depth: Size = 0,
  is_parked: Bool = false,
) -> Item {
  Item { title, kind: :topic(Topic { shortest, ideal, priority, is_parked }), depth }
}

pub fn fixed(take title: Title, start: Time, minutes: Length, depth: Size = 0) -> Item {
  Item { title, kind: :fixed(Fixed { start, minutes }), depth }
}

pub fn session(take title: Title, depth: Size = 0) -> Item { Item { title, kind: :session, depth } }

pub fn need(shortest: Minutes, ideal: Minutes, priority: Priority = 3) -> Need {
  Need { shortest, ideal, priority }
}

// A meeting from 09:00 to 12:00.
pub fn morning(take items: List<Item>) -> Agenda { until(at(12), items) }

// A meeting that starts at 09:00.
pub fn until(end: Time, take items: List<Item>) -> Agenda {
  Agenda(Meeting { title: "Morning", start: at(9), end }, items)
}

// A morning of these has an item in every state: ideal, cut, shortest, left out and parked.
pub fn crowded() -> List<Item> {
  [
    topic("Welcome", 5, 10, 1),
    session("Strategy"),
    topic("Market", 20, 60, 2, depth: 1),
    topic("Pricing", 40, 40, 4, depth: 1),
    topic("Questions", 5, 20, 5, depth: 1),
    fixed("Call", at(10), 30),
    topic("Hiring", 30, 60),
    topic("Office", is_parked: true),
  ]
}

// Returns an outline whose second item is a session that holds this topic at three depths.
pub fn nested(inside: Item) -> List<Item> {
  [
    topic("Before"),
    session("Outer"),
    session("Middle", 1),
    session("Inner", 2),
    Item { ..inside, depth: 3 },
    fixed("Call", at(10), 30, depth: 3),
    Item { ..inside, depth: 2 },
    Item { ..inside, depth: 1 },
    session("Next"),
    topic("After", depth: 1),
  ]
}

pub fn three_equals() -> List<Item> {
  [topic("Budget", 10, 30), topic("Legal", 10, 30), topic("Hiring", 10, 30)]
}

// A generated item. Its numbers are folded into ranges that make a morning crowded.
pub data Sketch { shape: Shape, first: u8, second: u8, priority: Priority, depth: u8 }
pub type Shape = short_topic | long_topic | parked_topic | session | fixed

// Returns a morning with an item for each sketch, whose titles are all different.
pub fn sketched(sketches: [Sketch]) -> Agenda {
  var items = List<Item>(), deepest = 0, earliest = at(9)
  for number, sketch in sketches {
    depth = deepest - Int(sketch.depth) % (deepest + 1)
    shortest = 1 + Int(sketch.first) % 40 + if sketch.shape is :long_topic { 40 } else { 0 }
    slack = Int(sketch.second) % 50
    deepest = depth
    if sketch.shape is :session {
      items.push(session("Session{number}", depth))
      deepest += 1
    } else if sketch.shape is :fixed and earliest + slack + shortest <= at(12) {
      items.push(fixed("Fixed{number}", earliest + slack, shortest, depth))
      earliest += slack + shortest
    } else {
      is_parked = sketch.shape is :parked_topic
      items.push(
        topic("Topic{number}", shortest, shortest + slack, sketch.priority, depth, is_parked)
      )
    }
  }

  morning(items)
}
