import random
import ./agenda { Agenda, Item }
import ./app { App }
import ./samples { at, fixed, morning, session, topic, until }

// Returns what would happen to the topic X in each other stretch, and the number of the best one.
fn weighed(take items: List<Item>) -> (List<Outcome>, Size?) {
  x = items.find_where(item => item.title == "X") else panic("there's no X")
  day = Timetable(morning(items))
  (offers(day, x).map(offer => offer.outcome), best_stretch(day, x))
}

// These cut the morning into 09:00–09:30, 10:00–10:30 and 11:00–12:00.
fn call() -> Item { fixed("Call", at(9, 30), 30) }

fn tour() -> Item { fixed("Tour", at(10, 30), 30) }

test "a stretch has room up to the last minute that its topics can spare" {
  others: List<Item> = [call(), topic("A", 10, 25, 5), tour(), topic("B", 60, 60, 1)]
  expect weighed([topic("X", 20, 20)] + others) == ([:has_room(20, 15), :does_not_fit], 1)
  expect weighed([topic("X", 21, 21)] + others) == ([:displaces(21, [2]), :does_not_fit], none)
}

test "a topic that has no time there has nothing to lose" {
  idle = each(topic("A", 31, 31, 1), topic("A", is_parked: true))
  expect weighed([topic("X"), call(), idle, fixed("Rest", at(10, 30), 90)])
    == ([:has_room(20, 0)], 1)
}

test "between equals, what a topic would get depends on the side that it comes from" {
  (x, twin) = (topic("X", 20, 20), topic("Twin", 20, 20))
  expect weighed([x, call(), twin, tour()]).0[0] == :displaces(20, [2])
  expect weighed([call(), twin, tour(), x]).0[1] == :does_not_fit
}

test "a parked topic is weighed as if it weren't" {
  expect weighed([topic("X", 10, 45, is_parked: true), call(), tour()])
    == ([:has_room(30, 0), :has_room(45, 0)], 2)
}

test "one minute of a higher priority outweighs any number of a lower one" {
  expect weighed([topic("X"), call(), topic("A", 10, 21, 1), tour(), topic("B", 5, 60, 4)])
    == ([:has_room(10, 1), :has_room(20, 20)], 2)
}

test "of equal stretches, the best is the fewest fixed items away, and then the later" {
  expect weighed([topic("X"), call(), tour()]).1 == 1
  expect weighed([call(), tour(), topic("X")]).1 == 1
  expect weighed([call(), topic("X"), tour()]).1 == 2

  // A stretch of no minutes isn't offered, but the fixed items around it both count.
  expect weighed([call(), topic("X"), tour(), fixed("Photo", at(11), 5)])
    == ([:has_room(20, 0), :has_room(20, 0)], 0)
}

// A day of a few minutes, so that ties, exact fits and stretches of no minutes are all common.
fn tiny_day(seed: u64) -> Agenda {
  var rng = random.new(seed), items = List<Item>(), deepest = 0, now = at(9)
  for number in 0..rng.below(20) {
    depth = if rng.below(3) == 0 { rng.below(deepest + 1) } else { deepest }
    deepest = depth
    match rng.below(5) {
      0 => {
        items.push(session("S{number}", depth))
        deepest += 1
      }
      1 => {
        now += rng.below(4) * rng.below(5) + 1
        items.push(fixed("F{number}", now - 1, 1, depth))
      }
      else => {
        (shortest, priority) = (1 + rng.below(3), 1 + rng.below(5))
        ideal = shortest + rng.below(4)
        items.push(topic("T{number}", shortest, ideal, priority, depth, rng.below(8) == 0))
      }
    }
  }

  until(max(now + rng.below(10), at(9, 1)), items)
}

// The tests below check this many days for each seed.
const days_per_seed = 10

fn tiny_days(seed: u32) -> List<Agenda> {
  List.filled_by(days_per_seed, number => tiny_day(u64(Int(seed) * days_per_seed + number)))
}

// What follows is a plain version of `t` and `T`, written from the rules in README.md and NOTES.md.
// It knows items by their titles, tries every place, and plans the whole day again to see what
// happens.

fn position_of(plan: Agenda, title: Str) -> Size {
  plan.items.find_where(item => item.title == title) else panic("{title} is lost")
}

fn topic_titles(plan: Agenda) -> List<Text> {
  plan.items.filter(item => item.kind is :topic(_)).map(item => item.title)
}

fn fixed_before(plan: Agenda, title: Str) -> Size {
  plan.items[..position_of(plan, title)].count(item => item.kind is :fixed(_))
}

fn sessions_of(plan: Agenda, title: Str) -> List<Text> {
  var open = List<Text>()
  for item in plan.items {
    open.truncate(item.depth)
    if item.title == title { break }
    open.push(item.title)
  }

  open
}

fn minutes_of(plan: Agenda) -> Map<Text, Int> {
  day = Timetable(plan)
  Map.of(
    topic_titles(plan),
    title => (title, day.spans[position_of(plan, title)]?.minutes() else 0),
  )
}

fn priority_of(plan: Agenda, title: Str) -> Int {
  plan.items[position_of(plan, title)].topic()?.priority else panic("{title} isn't a topic")
}

fn other_stretches(plan: Agenda, title: Str) -> List<Size> {
  calls = plan.items.filter_map(item => item.fixed())
  List.filled_by(calls.size + 1, number => Size(number)).filter(number => {
    start = calls.get(number - 1)?.end() else plan.meeting.start
    number != fixed_before(plan, title) and start < (calls.get(number)?.start else plan.meeting.end)
  })
}

fn plainly_moved(plan: Agenda, title: Str, stretch: Size) -> Agenda {
  from = position_of(plan, title)
  own = sessions_of(plan, title)
  asked = plan.items[from].topic() else panic("{title} isn't a topic")
  others = plan.items[..from] + plan.items[from + 1..]
  var ways = List<((Int, Int, Int), Agenda)>()
  for position in 0..=others.size {
    if others[..position].count(item => item.kind is :fixed(_)) != stretch { continue }
    for depth in 0..=position {
      item = Item { title, kind: :topic(Topic { ..asked, is_parked: false }), depth }
      way = Agenda(plan.meeting, others[..position] + [item] + others[position..]) catch _ {
        continue  // It can't be nested that deeply here.
      }

      sessions = sessions_of(way, title)
      kept = sessions.count(name => own.has(name))
      ways.push(((sessions.size - kept, (position - from).abs(), -kept), way))
    }
  }

  ways.min_by(way => way.0)?.1 else panic("there's no place")
}

fn what_happened(before: Agenda, after: Agenda, title: Str) -> Outcome {
  (had, has) = (minutes_of(before), minutes_of(after))
  if has[title] == 0 { return :does_not_fit }
  there = topic_titles(before)
    .filter(other => fixed_before(before, other) == fixed_before(after, title) and had[other] > 0)
  displaced = there.filter(other => has[other] == 0).map(other => position_of(before, other))
  if not displaced.is_empty() { return :displaces(has[title], displaced) }
  :has_room(has[title], there.sum(other => had[other] - has[other]))
}

fn plainly_best(plan: Agenda, title: Str) -> Size? {
  with_room = other_stretches(plan, title).filter(stretch => {
    what_happened(plan, plainly_moved(plan, title, stretch), title) is :has_room(_, _)
  })

  try with_room.max_by(stretch => {
    var totals = List.filled(5, 0)
    for other, minutes in minutes_of(plainly_moved(plan, title, stretch)) {
      totals[priority_of(plan, other) - 1] += minutes
    }

    (totals, -(stretch - fixed_before(plan, title)).abs(), stretch)
  })
}

fn proposed_titles(plan: Agenda) -> List<Text> {
  Timetable(plan).proposals().map(position => plan.items[position].title)
}

fn plainly_with_room_found(start: Agenda) -> Agenda {
  var plan = copy start, moved = List<Text>()
  for title in proposed_titles(start).sorted_by(title => priority_of(start, title)) {
    plan = plainly_moved(plan, title, plainly_best(plan, title) else continue)
    moved.push(title)

    // Those that have landed in this stretch and session trade places, to be in their old order.
    mates = topic_titles(plan).filter(other => {
      moved.has(other)
        and fixed_before(plan, other) == fixed_before(plan, title)
        and sessions_of(plan, other) == sessions_of(plan, title)
    })

    var items = copy plan.items
    for rank, mate in mates.sorted_by(mate => position_of(start, mate)) {
      items[position_of(plan, mates[rank])] = plan.items[position_of(plan, mate)]
    }

    plan = Agenda(plan.meeting, items)
  }

  plan
}

test "t lists what really happens, and opens and lands as the plain version does" (seed: u32) {
  set_time_limit(120s)
  for plan in tiny_days(seed) {
    for title in topic_titles(plan) {
      var app = App(plan)
      app.select(position_of(plan, title))
      app.offer_stretches()
      stretches = other_stretches(plan, title)
      expect (app.choice is none) == stretches.is_empty()
      choice = app.choice else continue
      expect choice.offers.map(offer => offer.stretch) == stretches
      expect stretches[choice.line] == (plainly_best(plan, title) else stretches[0])

      for offer in choice.offers.value {
        app.take_to(offer.stretch)
        expect app.day.agenda == plainly_moved(plan, title, offer.stretch)
        expect app.selected == position_of(app.day.agenda, title)
        expect offer.outcome == what_happened(plan, app.day.agenda, title)
        app.undo()
      }
    }
  }
}

test "T does what the plain version does, and keeps the selection" (seed: u32, pick: u8) {
  set_time_limit(120s)
  for plan in tiny_days(seed) {
    if plan.items.is_empty() { continue }
    var app = App(plan)
    app.select(Int(pick) % plan.items.size)
    selected = plan.items[app.selected].title
    app.find_room()
    expect app.day.agenda == plainly_with_room_found(plan)
    expect app.day.agenda.items[app.selected].title == selected
  }
}

test "T costs no topic its place, and leaves no proposal that has room" (seed: u32) {
  set_time_limit(120s)
  for plan in tiny_days(seed) {
    var app = App(plan)
    promised = app.destinations.count(stretch => stretch is not none)
    app.find_room()
    after = app.day.agenda
    (had, has) = (minutes_of(plan), minutes_of(after))
    moved =
      topic_titles(plan).filter(title => fixed_before(plan, title) != fixed_before(after, title))
    expect moved.size == promised
    for title, minutes in had {
      if minutes > 0 { expect has[title] > 0 and not moved.has(title) }
    }

    for title in moved { expect has[title] > 0 }
    for title in proposed_titles(after) { expect plainly_best(after, title) is none }
    for item in plan.items {
      expect moved.has(item.title)
        or sessions_of(after, item.title) == sessions_of(plan, item.title)
    }
  }
}
