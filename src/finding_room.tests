// The keys t and T, on the screen. room.tests compares them with a plain version.
import extra/tui
import ./agenda { Agenda, Item }
import ./clock
import ./desk { Desk, listed, single_spaced }
import ./handout
import ./keystrokes { ctrl_u, down, end, escape, right, up }
import ./samples { at, crowded, fixed, sample_day, session, three_equals, topic, until }

// Taking one topic to another stretch with t.

test "t is only for a topic" {
  var desk = Desk.of(sample_day()), blank = Desk([])
  desk.select(each("Lunch", "Strategy"))
  expect desk.press("t").text().contains(" Select a topic to move.\n") and desk.app.choice is none
  expect blank.press("t").text().contains(" Select a topic to move.\n")
  expect blank.press("T").text().contains("\n Everything fits.\n")
}

test "t weighs a parked topic as if it weren't parked, and Enter brings it back" {
  var desk = Desk.of(sample_day())
  _ = desk.press("P")
  parked = desk.items()
  expect desk.press("T").text().contains("\n Everything fits.\n") and desk.items() == parked
  desk.select("Support backlog")
  expect listed(desk.press("t"))
    == ["09:00–12:30  gets 25 min, others lose 25", "*15:30–17:00  gets 25 min, others lose 5"]

  expect listed(desk.press("k\r")).is_empty()
  expect desk.items()[desk.app.selected] == topic("Support backlog", 25, 30, 5)
  expect desk.sends("09:10–09:30    Last year in review (20 min)")
  expect desk.sends("11:45–12:05  Hiring plan (20 min)\n12:05–12:30  Support backlog (25 min)")

  _ = desk.press("u")
  expect desk.items() == parked and desk.sends("Parked:\n- Support backlog (Product)")
}

test "t can take a topic where another loses its place, and Esc changes nothing" {
  var desk = Desk.of(sample_day())
  desk.select("Next year's goals")
  expect listed(desk.press("t"))
    == ["13:30–15:00  gets 50 min, no time for Demos", "*15:30–17:00  gets 50 min, others lose 30"]
  expect listed(desk.press(escape)).is_empty() and desk.app.day.agenda == sample_day()
  expect desk.press("u").text().contains(" There's nothing to undo.\n")

  _ = desk.press("tk\r")
  expect desk.selected_title() == "Next year's goals"
  expect desk.sends("""
    13:30–14:20  Next year's goals (50 min)
    14:20–15:00  Product (40 min)
    14:20–15:00    Roadmap (40 min)
    """)
  expect desk.sends("No time for:\n- Demos (Product)\n- Support backlog (Product)")
}

test "t opens on the nearest of equal stretches, and lists none that has no minutes" {
  var desk = Desk.of(until(at(13, 15), [
    fixed("Call", at(9, 30), 30),
    fixed("Photo", at(10, 30), 15),
    topic("Legal", 20, 20, 3),
    fixed("Lunch", at(10, 45), 60),
    fixed("Tour", at(12, 15), 30),
  ]))

  desk.select("Legal")
  expect listed(desk.press("t"))
    == ["09:00–09:30", "10:00–10:30", "*11:45–12:15", "12:45–13:15"].map(
      hours => "{hours}  gets 20 min, others lose 0"
    )

  _ = desk.press("\r")
  expect desk.sends("11:45–12:05  Legal (20 min)")
  expect listed(desk.press("t")) == ["09:00–09:30", "10:00–10:30", "*12:45–13:15"].map(
    hours => "{hours}  gets 20 min, others lose 0"
  )
}

test "with no room anywhere, t opens on its first line, and any line can be chosen" {
  var desk = Desk([
    topic("Demos", 15, 15, 5),
    topic("Legal", 15, 15, 4),
    fixed("Call", at(9, 30), 30),
    topic("Vision", 30, 30, 1, is_parked: true),
    fixed("Lunch", at(11), 45),
  ])

  expect listed(desk.press("jjjt"))
    == ["*09:00–09:30  gets 30 min, no time for Demos, Legal", "11:45–12:00  doesn't fit"]
  expect desk.press("j\r").text().contains("P parks 1 topic that doesn't fit: Vision")
  expect desk.app.selected == 4 and desk.items()[4] == topic("Vision", 30, 30, 1)
}

test "a long list scrolls, and its choice stops at each end" {
  (previous, next) = each(("k", "j"), (up, down))
  calls = List.filled_by(30, number => fixed("Call", at(9, 5) + 5 * number, 1))
  var desk = Desk(calls + [topic("A", 1, 1)], (80, 12))
  (first, last) = ("09:00–09:05", "11:26–11:30")
  expect listed(desk.press("{end}t")).has("*{last}  gets 1 min, others lose 0")
  expect not desk.press(next).text().contains("│ {first}")
  expect listed(desk.press(previous.repeat(40)))[0] == "*{first}  gets 1 min, others lose 0"
  _ = desk.press("{next}\r")
  expect desk.sends("09:06–09:07  A (1 min)")
}

test "keys in the list don't reach the board behind it" {
  var desk = Desk(crowded())
  before = desk.press("jjt").runs()
  expect desk.press(each("J", "d", "p", "1", "a", "t", "T", "u", "v", "?", "w", right)).runs()
    == before
}

// What t and T have in common.

test "the best stretch spares the higher priorities" {
  var desk = Desk.of(until(at(12, 55), [
    topic("Vision", 20, 50, 1),
    fixed("Call", at(10), 30),
    topic("Budget", 45, 45, 2),
    topic("Legal", 20, 30, 3),
    fixed("Lunch", at(11, 15), 60),
    topic("Social", 10, 40, 5),
  ]))

  desk.select("Legal")
  expect listed(desk.press("t"))
    == ["09:00–10:00  gets 20 min, others lose 10", "*12:15–12:55  gets 30 min, others lose 30"]

  _ = desk.press(escape)
  _ = desk.press("T")
  expect desk.sends("12:15–12:45  Legal (30 min)\n12:45–12:55  Social (10 min)")
  expect desk.selected_title() == "Legal"
}

test "a day of one stretch has no room elsewhere" {
  var desk = Desk.of(until(at(11), [
    topic("Budget", 60, 60, 1),
    topic("Legal", 20, 20, 3),
    fixed("Lunch", at(10), 60),
  ]))

  expect desk.press("").text().contains("\n P parks 1 topic that doesn't fit: Legal\n")
  expect desk.press("jt").text().contains(" There's no other stretch.\n")
  expect desk.app.choice is none
  expect desk.press("T").text().contains("\n No room for 1 topic.\n")
  expect desk.press("u").text().contains(" There's nothing to undo.\n")
}

test "t and T give rounded figures, and what one topic gains counts against what the others lose" {
  var desk =
    Desk.of(until(at(10, 50), [topic("Thanks", 3, 3), fixed("Call", at(9), 60)] + three_equals()))

  expect desk.sends("10:00–10:15  Budget (15 min)\n10:15–10:35  Legal (20 min)")
  expect listed(desk.press("t")) == ["*10:00–10:50  gets 3 min, others lose 3"]
  _ = desk.press("\r")
  expect desk.sends("10:03–10:20  Budget (17 min)\n10:20–10:35  Legal (15 min)")

  var other = Desk([
    topic("Budget", 10, 30),
    topic("Legal", 10, 30),
    fixed("Call", at(9, 50), 130),
    topic("Hiring", 10, 30),
  ])

  expect other.press("T").text().contains("\n Moved Hiring to 09:35.\n")
}

test "the key hints and the help give t and T" {
  var desk = Desk.of(sample_day())
  hints = desk.press("").text()
  expect hints.contains(" t take to another stretch  T find room for what doesn't fit")
  page = desk.press("?").text()
  expect page.contains(" t           take a topic") and page.contains(" T           find room")
}

// Finding room for every proposal with T.

test "T finds room on the sample day, and one u undoes it" {
  var desk = Desk.of(sample_day())
  before = handout.text(desk.app.day)
  desk.select("Guest call: Dr. Okafor")
  expect desk.press("T").text().contains("\n Moved Support backlog to 15:30.\n")
  expect desk.selected_title() == "Guest call: Dr. Okafor"
  expect handout.text(desk.app.day) == before.cut_text("\n15:30–").0 + """

    15:30–15:55  Support backlog (25 min)
    15:55–16:20  Office move (25 min)
    16:20–17:00  Decisions and owners (40 min)

    """

  expect desk.press("T").text().contains("\n Everything fits.\n")
  _ = desk.press("u")
  expect desk.app.day.agenda == sample_day()
}

test "T serves the highest priorities first, and the topics keep their order" {
  items: List<Item> = [
    topic("Budget", 60, 60, 1),
    topic("Audit", 20, 20, 2),
    topic("Brand", 15, 15, 4),
    topic("Cloud", 20, 20, 4),
    topic("Data", 20, 20, 3),
    fixed("Lunch", at(10), 60),
    topic("Close", 5, 10, 1),
  ]

  var desk = Desk(items)
  expect desk.press("").text().contains("\n T finds room for 3. P parks 4 topics that don't fit: ")
  expect desk.press("T")
    .text()
    .contains("\n Moved Audit to 11:00, Brand to 11:20, Data to 11:35. No room for 1 topic.\n")
  expect desk.sends("11:55–12:00  Close (5 min)")
  expect desk.press("j").text().contains("\n P parks 1 topic that doesn't fit: Cloud\n")

  expect desk.selected_title() == "Cloud"
  expect listed(desk.press("t")) == ["*11:00–12:00  doesn't fit"]
  _ = desk.press(escape)
  expect desk.press("T").text().contains("\n No room for 1 topic.\n")
  _ = desk.press("u")
  expect desk.items() == items
}

test "T keeps a topic out of a session that it wasn't in" {
  var desk = Desk([
    session("Plans"),
    topic("Budget", 60, 60, 1, depth: 1),
    topic("Legal", 20, 20, 3, depth: 1),
    session("Guest"),
    fixed("Call", at(10), 30, depth: 1),
    topic("Debrief", 10, 10, 2, depth: 1),
    topic("Close", 10, 10, 1),
  ])

  _ = desk.press("T")
  expect desk.sends("""
    10:30–10:40    Debrief (10 min)
    10:40–11:00  Legal (20 min)
    11:00–11:10  Close (10 min)
    """)
}

test "T leaves a topic in its session, if that reaches the new stretch" {
  var desk = Desk([
    session("Plans"),
    topic("Budget", 60, 60, 1, depth: 1),
    topic("Legal", 20, 20, 3, depth: 1),
    fixed("Call", at(10), 30, depth: 1),
    topic("Close", 10, 10, 1),
  ])

  _ = desk.press("T")
  expect desk.sends("10:30–10:50    Legal (20 min)\n10:50–11:00  Close (10 min)")
}

test "T puts a topic in a session that holds the whole stretch" {
  var desk = Desk([
    topic("Budget", 60, 60, 1),
    topic("Legal", 20, 20, 3),
    session("Guest"),
    fixed("Call", at(10), 30, depth: 1),
    fixed("Lunch", at(11), 60, depth: 1),
  ])

  _ = desk.press("T")
  expect desk.sends("10:00–10:30    Call (30 min)\n10:30–10:50    Legal (20 min)")
}

// What the screen says before and after T.

test "the status line says when T would find room, after every kind of change" {
  var desk = Desk.of(sample_day())
  proposal = "P parks 1 topic that doesn't fit: Support backlog\n"
  expect desk.press("").text().contains("\n T finds room for 1. {proposal}")

  // At 100 minutes it's too long for any stretch.
  desk.select("Support backlog")
  expect desk.press("e\t{ctrl_u}100\t{ctrl_u}100\r").text().contains("\n {proposal}")
  expect desk.press("u").text().contains("\n T finds room for 1. {proposal}")
  expect desk.press("r").text().contains("\n {proposal}")
}

// T finds room for every report, and for no workshop.
fn day_of_reports(
  reports: Size,
  workshops: Size,
  name: Str = "Report from regional office",
) -> Agenda {
  var items: List<Item> = [topic("Keynote", 30, 30, 1)]
  for number in 1..=reports { items.push(topic("{name} {number}", 5, 5)) }
  items.grow_by(workshops, topic("Workshop", 900, 900))
  until(at(20), items + [fixed("Call", at(9, 30), 30)])
}

test "T counts the topics that it moved if the screen can't name them all" {
  var forty = Desk.of(day_of_reports(40, 1)), all_fit = Desk.of(day_of_reports(40, 0))
  expect forty.press("T").text().contains("\n Moved 40 topics. No room for 1 topic.\n")
  expect forty.press("").text().contains("09:00–09:30   30   Keynote")
  expect all_fit.press("T").text().contains("\n Moved 40 topics.\n")

  var twenty = Desk.of(day_of_reports(20, 1))
  shown = single_spaced(twenty.press("T").text())
  expect shown.contains("Moved Report from regional office 1 to 10:00, ")
  expect shown.contains("office 20 to 11:35. No room for 1 topic.")
}

// Whether all of this text is on the screen, wherever its lines are broken.
fn shows(frame: tui.Frame, text: Str) -> Bool {
  frame.text().words().list().join("").contains(text.words().list().join(""))
}

test "at any size, T's report is whole if it could be, and otherwise it's counted" {
  set_time_limit(120s)
  name = each("Report from regional office", "地域事務所からの報告", "W".repeat(70))
  var desk = Desk.of(day_of_reports(4, 1, name))
  desk.app.warning = each("", "Not saved: full", "Not saved: {"folder/".repeat(20)}day.json")
  _ = desk.press("T")
  moves =
    List.filled_by(4, number => "{name} {number + 1} to {clock.time_text(at(10, 5 * number))}")
  whole = "Moved {moves.join(", ")}. No room for 1 topic."

  // These show each wording as an ordinary notice, which is cut off if it's too long.
  var named = Desk.of(desk.app.day.agenda), counted = Desk.of(desk.app.day.agenda)
  named.app.notify(whole)
  counted.app.notify("Moved 4 topics. No room for 1 topic.")
  (named.app.warning, counted.app.warning) = (desk.app.warning, desk.app.warning)
  for columns in [20, 39, 40, 41, 79, 80, 110, 200] {
    for rows in 1..=24 {
      size = (columns, rows)
      in_full = named.resize(size)
      expected = if shows(in_full, whole) { in_full } else { counted.resize(size) }
      expect (size, desk.resize(size).text()) == (size, expected.text())
    }
  }
}

test "T's count never stands in for a later notice" {
  var desk = Desk.of(day_of_reports(1, 0), (30, 5))
  expect desk.press("T").text().contains("\n Moved 1 topic.\n")
  expect desk.press("d").text().contains("\n Deleted “Keynote”.")
}
