import ./samples { at, fixed, morning, session, topic }

// Returns each item's start and minutes in a meeting from 09:00 to 12:00.
fn times(take items: List<Item>) -> List<(Int, Int)> {
  plan(morning(items)).slots.map(slot => (slot.start, slot.minutes))
}

fn free_minutes(take items: List<Item>) -> List<Int> {
  plan(morning(items)).stretches.map(stretch => stretch.free)
}

test "each stretch is shared out by itself" {
  items: List<Item> = [
    topic("A", 20, 40, 1),
    topic("B", 10, 40, 2),
    fixed("Call", at(10), 30),
    topic("C", 10, 45, 5),
  ]

  expect times(items) == [(at(9), 40), (at(9, 40), 20), (at(10), 30), (at(10, 30), 45)]
  expect free_minutes(items) == [0, 45]
}

test "a fixed item inside a session still cuts the day" {
  expect times([session("S"), topic("A", 10, 90, depth: 1), fixed("Call", at(10), 30, depth: 1)])
    == [(at(9), 0), (at(9), 60), (at(10), 30)]
}

test "a parked topic takes no time" {
  expect times([topic("A", is_parked: true), topic("B")]) == [(at(9), 0), (at(9), 20)]
}

test "a topic between two fixed items that touch gets no time" {
  expect times([fixed("A", at(9), 60), topic("T", 1, 1, 1), fixed("B", at(10), 120)])
    == [(at(9), 60), (at(10), 0), (at(10), 120)]
}

test "an empty meeting is all free time" { expect free_minutes([]) == [180] }
