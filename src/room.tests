import ./agenda { Item }
import ./samples { at, fixed, morning, topic }

// Returns what would happen to the topic X in each other stretch, and the number of the best one.
fn weighed(take items: List<Item>) -> (List<Outcome>, Size?) {
  x = items.find_where(item => item.title == "X") else panic("there's no X")
  day = Timetable(morning(items))
  (offers(day, x).map(offer => offer.outcome), best_stretch(day, x))
}

// These cut the morning into 09:00–09:30, 10:00–10:30 and 11:00–12:00.
fn call() -> Item { fixed("Call", at(9, 30), 30) }

fn tour() -> Item { fixed("Tour", at(10, 30), 30) }

test "a stretch has room up to the last minute that its topics can spare" {
  others: List<Item> = [call(), topic("A", 10, 25, 5), tour(), topic("B", 60, 60, 1)]
  expect weighed([topic("X", 20, 20)] + others) == ([:has_room(20, 15), :does_not_fit], 1)
  expect weighed([topic("X", 21, 21)] + others) == ([:displaces(21, [2]), :does_not_fit], none)
}

test "a topic that has no time there has nothing to lose" {
  idle = each(topic("A", 31, 31, 1), topic("A", is_parked: true))
  expect weighed([topic("X"), call(), idle, fixed("Rest", at(10, 30), 90)])
    == ([:has_room(20, 0)], 1)
}

test "between equals, what a topic would get depends on the side that it comes from" {
  (x, twin) = (topic("X", 20, 20), topic("Twin", 20, 20))
  expect weighed([x, call(), twin, tour()]).0[0] == :displaces(20, [2])
  expect weighed([call(), twin, tour(), x]).0[1] == :does_not_fit
}

test "a parked topic is weighed as if it weren't" {
  expect weighed([topic("X", 10, 45, is_parked: true), call(), tour()])
    == ([:has_room(30, 0), :has_room(45, 0)], 2)
}

test "one minute of a higher priority outweighs any number of a lower one" {
  expect weighed([topic("X"), call(), topic("A", 10, 21, 1), tour(), topic("B", 5, 60, 4)])
    == ([:has_room(10, 1), :has_room(20, 20)], 2)
}

test "of equal stretches, the best is the fewest fixed items away, and then the later" {
  expect weighed([topic("X"), call(), tour()]).1 == 1
  expect weighed([call(), tour(), topic("X")]).1 == 1
  expect weighed([call(), topic("X"), tour()]).1 == 2

  // A stretch of no minutes isn't offered, but the fixed items around it both count.
  expect weighed([call(), topic("X"), tour(), fixed("Photo", at(11), 5)])
    == ([:has_room(20, 0), :has_room(20, 0)], 0)
}
