import ./samples { Sketch, at, fixed, morning, session, sketched, topic, until }

fn handout(take items: List<Item>) -> Text { text(Timetable(morning(items))) }

test "the handout has times, sessions, free time and what was left out" {
  expect handout([
    topic("Welcome", 5, 10, 2),
    session("Strategy"),
    topic("Market", 20, 40, 1, depth: 1),
    topic("Pricing", 40, 40, 4, depth: 1),
    topic("Questions", 5, 20, 5, depth: 1),
    fixed("Call", at(10), 30),
    topic("Hiring", 30, 60),
    topic("Office", is_parked: true),
  ]) == """
    Morning
    09:00–12:00

    09:00–09:10  Welcome (10 min)
    09:10–10:00  Strategy (50 min)
    09:10–09:50    Market (40 min)
    09:50–10:00    Questions (10 min)
    10:00–10:30  Call (30 min)
    10:30–11:30  Hiring (60 min)
    11:30–12:00  Free time (30 min)

    No time for:
    - Pricing (Strategy)

    Parked:
    - Office

    """
}

test "free time comes before a session that opens with a fixed item, and inside one that doesn't" {
  expect handout([
    session("Guests"),
    fixed("First", at(10), 30, depth: 1),
    fixed("Second", at(11), 60, depth: 1),
    session("Empty"),
  ]) == """
    Morning
    09:00–12:00

    09:00–10:00  Free time (60 min)
    10:00–12:00  Guests (120 min)
    10:00–10:30    First (30 min)
    10:30–11:00    Free time (30 min)
    11:00–12:00    Second (60 min)

    """
}

test "a session's time takes in what its nested sessions hold" {
  expect handout([
    session("Day"),
    session("Plans", 1),
    topic("Skipped", depth: 2, is_parked: true),
    topic("Goals", depth: 2),
    session("Guests", 2),
    fixed("Call", at(10), 30, depth: 3),
    topic("Review", depth: 1),
    topic("Close", 70, 70),
  ]) == """
    Morning
    09:00–12:00

    09:00–10:50  Day (110 min)
    09:00–10:30    Plans (90 min)
    09:00–09:20      Goals (20 min)
    09:20–10:00      Free time (40 min)
    10:00–10:30      Guests (30 min)
    10:00–10:30        Call (30 min)
    10:30–10:50    Review (20 min)
    10:50–12:00  Close (70 min)

    Parked:
    - Skipped (Plans)

    """
}

test "a topic at its ideal or its shortest length moves whole, and free time stays" {
  expect handout([
    topic("Budget", 10, 40, 3),
    topic("Vision", 20, 30, 1),
    topic("Social", 5, 20, 5),
    topic("Legal", 10, 30, 3),
    fixed("Lunch", at(10, 30), 60),
    topic("Close", 10, 15, 2),
  ]) == """
    Morning
    09:00–12:00

    09:00–09:30  Budget (30 min)
    09:30–10:00  Vision (30 min)
    10:00–10:05  Social (5 min)
    10:05–10:30  Legal (25 min)
    10:30–11:30  Lunch (60 min)
    11:30–11:45  Close (15 min)
    11:45–12:00  Free time (15 min)

    """
}

test "a handover is rounded across headings and topics with no time, and sessions follow it" {
  plan = until(at(10), [
    session("Plans"),
    topic("Budget", 20, 45, 2, depth: 1),
    topic("Brand", 10, 20, 1, depth: 1, is_parked: true),
    session("People"),
    topic("Audit", 40, 40, 5, depth: 1),
    session("Teams", 1),
    topic("Hiring", 20, 35, 2, depth: 2),
  ])

  expect text(Timetable(plan)) == """
    Morning
    09:00–10:00

    09:00–09:35  Plans (35 min)
    09:00–09:35    Budget (35 min)
    09:35–10:00  People (25 min)
    09:35–10:00    Teams (25 min)
    09:35–10:00      Hiring (25 min)

    No time for:
    - Audit (People)

    Parked:
    - Brand (Plans)

    """
}

test "fixed items at odd times keep them, and the handover between them is rounded" {
  plan = until(at(10, 10), [
    fixed("Call", at(9), 7),
    topic("Budget", 15, 40),
    topic("Legal", 15, 40),
    fixed("Photo", at(9, 58), 12),
  ])

  expect text(Timetable(plan)) == """
    Morning
    09:00–10:10

    09:00–09:07  Call (7 min)
    09:07–09:35  Budget (28 min)
    09:35–09:58  Legal (23 min)
    09:58–10:10  Photo (12 min)

    """
}

// One line of a handout, as its reader takes it.
data Entry { start: Int, end: Int, title: Text }

fn read_entry(line: Str) -> Entry? {
  (times, rest) = line.cut(' ')
  (start, end) = times.cut_text("–")
  title = try (try rest).words().first()
  Entry { start: try read_time(start), end: try read_time(try end), title }
}

fn read_time(time: Str) -> Int? {
  (hour, minute) = time.cut(':')
  (try hour.to_int()) * 60 + (try (try minute).to_int())
}

test "any handout fills the day, keeps every limit and names every topic once" (
  sketches: List<Sketch>,
) {
  meeting = sketched(sketches)
  lines = text(Timetable(meeting)).lines()
  entries = lines.filter_map(line => read_entry(line))

  // Each line starts where the last one ended, and a session's heading takes no time itself.
  var now = at(9)
  for entry in entries {
    expect entry.start == now and entry.end > entry.start
    if not entry.title.starts_with("Session") { now = entry.end }
  }

  expect now == at(12)

  for item in meeting.items {
    found = entries.filter(entry => entry.title == item.title)
    match item.kind {
      :fixed(set) => expect found == [Entry { start: set.start, end: set.end(), title: item.title }]
      :topic(asked) => {
        expect lines.count(line => line.words().has(item.title)) == 1
        for entry in found {
          expect not asked.is_parked and asked.shortest <= entry.end - entry.start <= asked.ideal
        }
      }
      :session => {}
    }
  }
}

// Returns this item with its numbers in fives. A fixed item only shrinks, and may be gone.
fn in_fives(item: Item) -> Item? {
  match item.kind {
    :session => item
    :topic(asked) => {
      (shortest, ideal) = (asked.shortest.round_up(5), asked.ideal.round_up(5))
      topic(item.title, shortest, ideal, asked.priority, item.depth, asked.is_parked)
    }
    :fixed(set) => {
      (start, end) = (set.start.round_up(5), set.end() / 5 * 5)
      if start < end { fixed(item.title, start, end - start, item.depth) } else { none }
    }
  }
}

test "on a day in fives, every line starts and ends on the five minutes" (sketches: List<Sketch>) {
  page = handout(sketched(sketches).items.filter_map(item => in_fives(item)))
  entries = page.lines().filter_map(line => read_entry(line))
  expect not entries.is_empty()
  for entry in entries { expect entry.start % 5 == 0 and entry.end % 5 == 0 }
}

fn indent(line: Str) -> Int {
  rest = line.cut(' ').1 else ""
  (rest.size - rest.trim_start().size - 1) / 2
}

test "in any handout, a session lasts as long as the lines that are indented under it" (
  sketches: List<Sketch>,
) {
  meeting = sketched(sketches)
  lines = text(Timetable(meeting)).lines().filter(line => read_entry(line) is not none)
  entries = lines.filter_map(line => read_entry(line))
  for number, entry in entries {
    expect lines[number].ends_with(" ({entry.end - entry.start} min)")
    if meeting.items.first_where(item => item.title == entry.title) is some(item) {
      expect indent(lines[number]) == item.depth
    }

    below = lines[number + 1..]
    held = below.find_where(line => indent(line) <= indent(lines[number])) else below.size
    expect (held > 0) == entry.title.starts_with("Session")
    expect entries[number + held].end == entry.end
  }
}

test "in any handout, a topic without a time is listed under the right heading, with its session" (
  sketches: List<Sketch>,
) {
  meeting = sketched(sketches)
  page = text(Timetable(meeting))
  (above, parked) = page.cut_text("\nParked:\n")
  (timed, misfits) = above.cut_text("\nNo time for:\n")

  // The sessions that are open at each item, outermost first.
  var open = List<Text>(), expected_parked = "", expected_misfits = ""
  for item in meeting.items {
    open.truncate(item.depth)
    if item.topic() is some(asked) and not timed.contains(" {item.title} ") {
      line = if open.last() is some(name) {
        "- {item.title} ({name})\n"
      } else {
        "- {item.title}\n"
      }

      if asked.is_parked { expected_parked.add(line) } else { expected_misfits.add(line) }
    }

    open.push(item.title)
  }

  expect (parked else "") == expected_parked and (misfits else "") == expected_misfits
}
