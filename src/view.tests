// A Session runs the view with no terminal.
import ./agenda { Agenda, Item }
import ./desk { Desk, listed }
import ./keystrokes {
  backspace, ctrl_u, delete, down, end, escape, home, left, page_down, page_up, right, shift_down,
  shift_tab, shift_up, up,
}
import ./samples {
  Sketch, at, crowded, fixed, nested, sample_day, session, sketched, three_equals, topic, until,
}

test "the board shows what each item gets, and why" {
  var desk = Desk(crowded())
  expect desk.press("").text().contains("""
     Time         Min   Item                       Pri  Length
    ─────────────────── 09:00–10:00: 60 min, but needs at least 70 ─────────────────
     09:00–09:10   10   Welcome                    P1    5 ━━━━━━● 10    ideal
     09:10–10:00   50   ▾ Strategy
     09:10–09:55   45     Market                   P2   20 ━━━━●── 60    cut by 15
                          Pricing                  P4   40 ······· 40    doesn't fit
     09:55–10:00    5     Questions                P5    5 ●────── 20    shortest
     10:00–10:30   30   ◆ Call                                           fixed
    ─────────────────── 10:30–12:00: 90 min, 30 to spare ───────────────────────────
     10:30–11:30   60   Hiring                     P3   30 ━━━━━━● 60    ideal
                        Office                     P3   10 ······· 20    parked
     11:30–12:00   30   Free time
    """)
}

test "the selection stays in the list, and on the screen" {
  var desk = Desk(List.filled_by(40, number => topic("Topic {number}.", 1, 2)), (80, 12))
  expect ui.highlighted_text(desk.press(up)).contains("Topic 0.")
  expect ui.highlighted_text(desk.press("jj{down}k")).contains("Topic 2.")
  expect ui.highlighted_text(desk.press("{end}{down}")).contains("Topic 39.")
  expect ui.highlighted_text(desk.press(page_up)).contains("Topic 29.")
  expect ui.highlighted_text(desk.press("{home}{page_down}")).contains("Topic 10.")
}

test "any agenda can be drawn at any size" (sketches: List<Sketch>, columns: u8, rows: u8) {
  var desk = Desk(sketched(sketches).items, (Int(columns), Int(rows) % 40))
  _ = desk.press("j")
  _ = desk.press("tj")
}

test "a topic that's moved past a fixed item is timed in its new stretch" {
  var desk = Desk(crowded())
  expect ui.highlighted_text(desk.press("jjj")).contains("doesn't fit")
  expect ui.highlighted_text(desk.press("JJ{shift_down}")).contains("10:30–11:10   40   Pricing")
}

test "each arrow and editing key does what its letter does" {
  (letter, other) = each(
    ("k", up),
    ("j", down),
    ("K", shift_up),
    ("J", shift_down),
    ("l", right),
    ("h", left),
    ("d", delete),
    ("e", "\r"),
    ("+", "="),
  )

  items: List<Item> = [session("S"), session("T", 1), topic("A", depth: 1), topic("B", depth: 1)]
  var first = Desk(items), second = Desk(items)
  before = first.press("jj").runs()
  after = first.press(letter).runs()
  expect after != before and second.press("jj{other}").runs() == after
}

test "→ nests an item, and ← takes it out" {
  var desk = Desk([session("S"), topic("A"), topic("B")])
  _ = desk.press("jljl")
  expect desk.items() == [session("S"), topic("A", depth: 1), topic("B", depth: 1)]
  _ = desk.press("kh")
  expect desk.items() == [session("S"), topic("B", depth: 1), topic("A")]
}

test "a topic can be moved past its twin" {
  var desk = Desk([topic("Break"), topic("Break"), topic("Demos")])
  _ = desk.press("JJ")
  expect desk.items() == [topic("Break"), topic("Demos"), topic("Break")]
  expect desk.press("uu").text().contains("nothing to undo")
}

test "fixed items can't pass each other, and the reason is shown until the next key" {
  items: List<Item> = [fixed("Call", at(10), 30), fixed("Lunch", at(11), 60)]
  var desk = Desk(items)
  expect desk.press("J").text().contains("“Lunch” can't come before “Call”")
  expect desk.items() == items and not desk.press("j").text().contains("can't")
  expect desk.press("l").text().contains("There's no session above “Lunch”")
}

test "changes are undone and redone in order, until a new one is made" {
  var desk = Desk([topic("A"), topic("B"), topic("C")])
  _ = desk.press("JJu")
  expect desk.items() == [topic("B"), topic("A"), topic("C")] and desk.app.selected == 1
  expect desk.press("uu").text().contains("nothing to undo")
  _ = desk.press("rr")
  expect desk.items() == [topic("B"), topic("C"), topic("A")] and desk.app.selected == 2
  expect desk.press("uKr").text().contains("nothing to redo")
}

test "a higher priority changes which topic is proposed" {
  var desk = Desk(crowded())
  expect desk.press("").text().contains("P parks 1 topic that doesn't fit: Pricing")
  expect desk.press("jjj1").text().contains("P parks 1 topic that doesn't fit: Market")
}

test "every proposal is named, and P parks just those" {
  var desk = Desk([topic("A", 170, 170), topic("B", 20), topic("C"), topic("D", 5)])
  expect desk.press("").text().contains("P parks 2 topics that don't fit: B, D\n")
  expect desk.press("P").text().contains("Parked 2 topics.")
  expect desk.items().map(item => item.topic()?.is_parked == true) == [false, true, false, true]
  expect desk.press("P").text().contains("there's nothing to park")
}

test "parking the proposals makes any agenda fit, and changes no time" (sketches: List<Sketch>) {
  var desk = Desk(sketched(sketches).items)
  before = copy desk.app.day.spans
  _ = desk.press("P")
  expect desk.app.day.spans == before
  expect desk.press("k")
    .text()
    .contains(if sketches.is_empty() { "Press a" } else { "Everything fits." })
}

test "p parks a topic or a whole session, and brings it back" {
  var desk = Desk(crowded())
  expect ui.highlighted_text(desk.press("jjp")).contains("parked")
  expect desk.press("kp").text().count("parked") == 4
  _ = desk.press("p")
  expect desk.items() == crowded()
  expect desk.press("jjjjp").text().contains("That key is for a topic")
}

test "on a session, the keys for topics reach into its nested sessions, and no further" {
  var desk = Desk(nested(topic("Inside")))
  for (keys, changed) in [
    ("j1", topic("Inside", priority: 1)),
    ("5==-", topic("Inside", 10, 25, 5)),
    ("2]][", topic("Inside", 15, 25, 2)),
    ("4p", topic("Inside", 15, 25, 4, is_parked: true)),
    ("3p", topic("Inside", 15, 25, 3)),
  ] {
    _ = desk.press(keys)
    expect desk.items() == nested(changed)
  }
}

test "the lengths change by five minutes, and stop at each other" {
  var desk = Desk([topic("A", 7, 20)])
  _ = desk.press("++]")
  expect desk.items() == [topic("A", 12, 30)]
  _ = desk.press("----]")
  expect desk.items() == [topic("A", 12, 12)]
  _ = desk.press("[[[[")
  expect desk.items() == [topic("A", 5, 12)]
}

test "sessions and topics are typed in, with defaults for what's left blank" {
  var desk = Desk([])
  _ = desk.press("s  Big   plans \raquit?\t1h\t20\t1\raNext\t25\raLast\r")
  expect desk.items() == [
    session("Big plans"),
    topic("quit?", 20, 60, 1, depth: 1),
    topic("Next", 15, 25, depth: 1),
    topic("Last", 15, 30, depth: 1),
  ]
}

test "the form says in full what a blank Shortest gives" {
  var desk = Desk([])
  expect desk.press("a").text().contains("minutes (blank: half ideal, rounded up to fives)")
}

test "items are added and deleted at the selection" {
  var desk = Desk([topic("A"), topic("B"), topic("C"), topic("D")])
  _ = desk.press("jaNew\r")
  expect desk.items().map(item => item.title) == ["A", "B", "New", "C", "D"]
  expect ui.highlighted_text(desk.press(delete)).contains("  C  ")
}

test "a mistake keeps the form open at its field, and Esc drops the form" {
  var desk = Desk([])
  expect desk.press("a\r").text().contains("It needs a title.")
  expect desk.press("A\t10\t11\t6\r").text().contains("more than the ideal 10")
  expect desk.terminal.focused_name() == "shortest"
  expect desk.press("{backspace}\r").text().contains("A priority is 1 to 5.")
  expect not desk.press(escape).text().contains("New topic") and desk.items().is_empty()
}

test "editing a topic leaves it nested and parked" {
  var desk = Desk([session("S"), topic("A", depth: 1, is_parked: true)])
  _ = desk.press("j\rB\t0\r")
  expect desk.items() == [session("S"), topic("AB", 10, 200, depth: 1, is_parked: true)]
}

test "retitling an item changes nothing else about it" {
  items = nested(topic("Inside", 7, 95, 1))
  position = each(0..items.size)
  var desk = Desk(items), expected = copy items
  expected[position].title = "{items[position].title}!"
  _ = desk.press("{"j".repeat(position)}e!\r")
  expect desk.items() == expected and desk.app.form is none
}

test "a nested fixed item keeps its session, unless its new time takes it past another" {
  items: List<Item> = [session("S"), fixed("Call", at(10), 30, depth: 1), topic("A", depth: 1)]
  var desk = Desk(items + [fixed("Lunch", at(11), 30)])
  _ = desk.press("je\t{ctrl_u}9:45\r")
  expect desk.items()[1] == fixed("Call", at(9, 45), 30, depth: 1)
  _ = desk.press("{end}e\t{ctrl_u}9\r")
  expect desk.items()[1] == fixed("Lunch", at(9), 30, depth: 1) and desk.app.selected == 1
  _ = desk.press("e\t{ctrl_u}11\r")
  expect desk.items()[2] == fixed("Lunch", at(11), 30, depth: 1) and desk.app.selected == 2
}

test "keys in a form don't reach the board behind it" {
  var desk = Desk([topic("A"), session("S"), topic("B")])
  _ = desk.press("je")
  _ = desk.press(each(up, down, end, home, page_up, page_down, delete, shift_down, right))
  expect desk.app.selected == 1 and desk.items() == [topic("A"), session("S"), topic("B")]
}

test "a deletion can be undone" {
  var desk = Desk([topic("A"), topic("B")])
  expect desk.press("jd").text().contains("Deleted “B”") and desk.app.selected == 0
  _ = desk.press("dd")
  expect desk.items().is_empty()
  _ = desk.press("uu")
  expect desk.items() == [topic("A"), topic("B")]
}

test "a fixed item takes its place among the others by its time" {
  var desk = Desk([topic("A"), fixed("Call", at(10), 30), topic("B")])
  _ = desk.press("{end}fCoffee\t9:30\t10\r")
  expect desk.items().map(item => item.title) == ["A", "Coffee", "Call", "B"]
  expect ui.highlighted_text(desk.press("e\t{ctrl_u}11am\r"))
    .contains("11:00–11:10   10   ◆ Coffee")
  expect desk.items().map(item => item.title) == ["A", "Call", "Coffee", "B"]
}

test "a fixed item that clashes is refused, and can be corrected" {
  var desk = Desk([fixed("Call", at(10), 30)])
  expect desk.press("fLunch\t10:15\t2h\r").text().contains("“Lunch” would be outside")
  expect desk.press("{ctrl_u}60\r").text().contains("“Call” and “Lunch” would overlap.")
  expect desk.items().size == 1
  _ = desk.press("{shift_tab}{ctrl_u}11\r")
  expect desk.items() == [fixed("Call", at(10), 30), fixed("Lunch", at(11), 60)]
}

test "the meeting's hours can change, but can't leave a fixed item out" {
  var desk = Desk([fixed("Call", at(10), 30)])
  expect desk.press("m\t\t{ctrl_u}9\r").text().contains("It has to end after it starts.")
  expect desk.press("{ctrl_u}10:29\r").text().contains("“Call” would be outside")
  expect desk.press("{ctrl_u}24:00\r").text().contains("10:30–24:00  810   Free time")
}

test "the handout and the help can be read, and keys there don't change the agenda" {
  var desk = Desk(crowded())
  expect desk.press("vdJ").text().contains("10:30–11:30  Hiring (60 min)")
  expect desk.press("w").text().contains("Written.")
  expect desk.press("?d").text().contains("changes are saved as you go")
  expect desk.press(escape).text().contains("doesn't fit") and desk.items() == crowded()
}

test "the key that opens a page closes it again" {
  var desk = Desk(crowded())
  key = each("v", "?")
  before = desk.press("").runs()
  expect desk.press(key).runs() != before and desk.press(key).runs() == before
}

test "a blank agenda says how to begin" {
  var desk = Desk([])
  expect desk.press("").text().contains("Press a to add a topic")
}

// What can be pressed on the board, with whole forms among the single keys.
const gestures: List<Text> = [
  "j",
  "j",
  "k",
  end,
  "J",
  "J",
  "K",
  "K",
  "h",
  "l",
  "d",
  "p",
  "P",
  "t\r",
  "tj\r",
  "T",
  "1",
  "5",
  "+",
  "-",
  "[",
  "]",
  "u",
  "r",
  "aNew\t50\r",
  "sGroup\r",
  "fEarly\t9:15\t20\r",
  "fLate\t11:30\t30\r",
  "e!\r",
  "e\t{ctrl_u}11\r",
  "m\t\t{ctrl_u}11:45\r",
]

// Each key draws the screen, so these are kept short enough for the test to be quick.
type FewSketches = List<Sketch> where it.size <= 30
type FewChoices = List<u8> where it.size <= 50

test "no keys cause a panic, and undo always leads back to the start" (
  sketches: FewSketches,
  choices: FewChoices,
) {
  set_time_limit(120s)
  start = sketched(sketches)
  var desk = Desk(start.items)
  for choice in choices {
    _ = desk.press(gestures[Int(choice) % gestures.size])
    _ = desk.press(escape)  // This closes a form that was refused.
    expect desk.app.selected < max(desk.items().size, 1)
  }

  _ = desk.press("u".repeat(choices.size))
  expect desk.app.day.agenda == start
}

test "titles stay readable on a narrow screen, and near their lengths on a wide one" {
  var narrow = Desk(crowded(), (50, 20)), wide = Desk(crowded(), (200, 20))
  expect narrow.press("").text().contains(" 09:10–09:55   45     Market           cut by 15\n")
  expect narrow.press("").text().contains("60 min, but needs at least 70")
  expect wide.press("").text().lines().all(line => line.char_count() <= max_board_width)
}

test "t weighs a parked topic as if it weren't parked, and Enter brings it back" {
  var desk = Desk.of(sample_day())
  _ = desk.press("P")
  parked = desk.items()
  expect desk.press("T").text().contains("\n Everything fits.\n") and desk.items() == parked
  desk.select("Support backlog")
  expect listed(desk.press("t"))
    == ["09:00–12:30  gets 25 min, others lose 25", "*15:30–17:00  gets 25 min, others lose 5"]

  expect listed(desk.press("k\r")).is_empty()
  expect desk.items()[desk.app.selected] == topic("Support backlog", 25, 30, 5)
  expect desk.sends("09:10–09:30    Last year in review (20 min)")
  expect desk.sends("11:45–12:05  Hiring plan (20 min)\n12:05–12:30  Support backlog (25 min)")

  _ = desk.press("u")
  expect desk.items() == parked and desk.sends("Parked:\n- Support backlog (Product)")
}

test "t can take a topic where another loses its place, and Esc changes nothing" {
  var desk = Desk.of(sample_day())
  desk.select("Next year's goals")
  expect listed(desk.press("t"))
    == ["13:30–15:00  gets 50 min, no time for Demos", "*15:30–17:00  gets 50 min, others lose 30"]
  expect listed(desk.press(escape)).is_empty() and desk.app.day.agenda == sample_day()
  expect desk.press("u").text().contains(" There's nothing to undo.\n")

  _ = desk.press("tk\r")
  expect desk.selected_title() == "Next year's goals"
  expect desk.sends("""
    13:30–14:20  Next year's goals (50 min)
    14:20–15:00  Product (40 min)
    14:20–15:00    Roadmap (40 min)
    """)
  expect desk.sends("No time for:\n- Demos (Product)\n- Support backlog (Product)")
}

test "t is only for a topic" {
  var desk = Desk.of(sample_day()), blank = Desk([])
  desk.select(each("Lunch", "Strategy"))
  expect desk.press("t").text().contains(" Select a topic to move.\n") and desk.app.choice is none
  expect blank.press("t").text().contains(" Select a topic to move.\n")
  expect blank.press("T").text().contains("\n Everything fits.\n")
}

test "the best stretch spares the higher priorities" {
  var desk = Desk.of(until(at(12, 55), [
    topic("Vision", 20, 50, 1),
    fixed("Call", at(10), 30),
    topic("Budget", 45, 45, 2),
    topic("Legal", 20, 30, 3),
    fixed("Lunch", at(11, 15), 60),
    topic("Social", 10, 40, 5),
  ]))

  desk.select("Legal")
  expect listed(desk.press("t"))
    == ["09:00–10:00  gets 20 min, others lose 10", "*12:15–12:55  gets 30 min, others lose 30"]

  _ = desk.press(escape)
  _ = desk.press("T")
  expect desk.sends("12:15–12:45  Legal (30 min)\n12:45–12:55  Social (10 min)")
  expect desk.selected_title() == "Legal"
}

test "t opens on the nearest of equal stretches, and lists none that has no minutes" {
  var desk = Desk.of(until(at(13, 15), [
    fixed("Call", at(9, 30), 30),
    fixed("Photo", at(10, 30), 15),
    topic("Legal", 20, 20, 3),
    fixed("Lunch", at(10, 45), 60),
    fixed("Tour", at(12, 15), 30),
  ]))

  desk.select("Legal")
  expect listed(desk.press("t"))
    == ["09:00–09:30", "10:00–10:30", "*11:45–12:15", "12:45–13:15"].map(
      hours => "{hours}  gets 20 min, others lose 0"
    )

  _ = desk.press("\r")
  expect desk.sends("11:45–12:05  Legal (20 min)")
  expect listed(desk.press("t")) == ["09:00–09:30", "10:00–10:30", "*12:45–13:15"].map(
    hours => "{hours}  gets 20 min, others lose 0"
  )
}

test "a day of one stretch has no room elsewhere" {
  var desk = Desk.of(until(at(11), [
    topic("Budget", 60, 60, 1),
    topic("Legal", 20, 20, 3),
    fixed("Lunch", at(10), 60),
  ]))

  expect desk.press("").text().contains("\n P parks 1 topic that doesn't fit: Legal\n")
  expect desk.press("jt").text().contains(" There's no other stretch.\n")
  expect desk.app.choice is none
  expect desk.press("T").text().contains("\n No room for 1 topic.\n")
  expect desk.press("u").text().contains(" There's nothing to undo.\n")
}

test "with no room anywhere, t opens on its first line, and any line can be chosen" {
  var desk = Desk([
    topic("Demos", 15, 15, 5),
    topic("Legal", 15, 15, 4),
    fixed("Call", at(9, 30), 30),
    topic("Vision", 30, 30, 1, is_parked: true),
    fixed("Lunch", at(11), 45),
  ])

  expect listed(desk.press("jjjt"))
    == ["*09:00–09:30  gets 30 min, no time for Demos, Legal", "11:45–12:00  doesn't fit"]
  expect desk.press("j\r").text().contains("P parks 1 topic that doesn't fit: Vision")
  expect desk.app.selected == 4 and desk.items()[4] == topic("Vision", 30, 30, 1)
}

test "a long list scrolls, and its choice stops at each end" {
  (previous, next) = each(("k", "j"), (up, down))
  calls = List.filled_by(30, number => fixed("Call", at(9, 5) + 5 * number, 1))
  var desk = Desk(calls + [topic("A", 1, 1)], (80, 12))
  (first, last) = ("09:00–09:05", "11:26–11:30")
  expect listed(desk.press("{end}t")).has("*{last}  gets 1 min, others lose 0")
  expect not desk.press(next).text().contains("│ {first}")
  expect listed(desk.press(previous.repeat(40)))[0] == "*{first}  gets 1 min, others lose 0"
  _ = desk.press("{next}\r")
  expect desk.sends("09:06–09:07  A (1 min)")
}

test "keys in the list don't reach the board behind it" {
  var desk = Desk(crowded())
  before = desk.press("jjt").runs()
  expect desk.press(each("J", "d", "p", "1", "a", "t", "T", "u", "v", "?", "w", right)).runs()
    == before
}

test "T finds room on the sample day, and one u undoes it" {
  var desk = Desk.of(sample_day())
  before = handout.text(desk.app.day)
  desk.select("Guest call: Dr. Okafor")
  expect desk.press("T").text().contains("\n Moved Support backlog to 15:30.\n")
  expect desk.selected_title() == "Guest call: Dr. Okafor"
  expect handout.text(desk.app.day) == before.cut_text("\n15:30–").0 + """

    15:30–15:55  Support backlog (25 min)
    15:55–16:20  Office move (25 min)
    16:20–17:00  Decisions and owners (40 min)

    """

  expect desk.press("T").text().contains("\n Everything fits.\n")
  _ = desk.press("u")
  expect desk.app.day.agenda == sample_day()
}

test "T serves the highest priorities first, and the topics keep their order" {
  items: List<Item> = [
    topic("Budget", 60, 60, 1),
    topic("Audit", 20, 20, 2),
    topic("Brand", 15, 15, 4),
    topic("Cloud", 20, 20, 4),
    topic("Data", 20, 20, 3),
    fixed("Lunch", at(10), 60),
    topic("Close", 5, 10, 1),
  ]

  var desk = Desk(items)
  expect desk.press("").text().contains("\n T finds room for 3. P parks 4 topics that don't fit: ")
  expect desk.press("T")
    .text()
    .contains("\n Moved Audit to 11:00, Brand to 11:20, Data to 11:35. No room for 1 topic.\n")
  expect desk.sends("11:55–12:00  Close (5 min)")
  expect desk.press("j").text().contains("\n P parks 1 topic that doesn't fit: Cloud\n")

  expect desk.selected_title() == "Cloud"
  expect listed(desk.press("t")) == ["*11:00–12:00  doesn't fit"]
  _ = desk.press(escape)
  expect desk.press("T").text().contains("\n No room for 1 topic.\n")
  _ = desk.press("u")
  expect desk.items() == items
}

test "T keeps a topic out of a session that it wasn't in" {
  var desk = Desk([
    session("Plans"),
    topic("Budget", 60, 60, 1, depth: 1),
    topic("Legal", 20, 20, 3, depth: 1),
    session("Guest"),
    fixed("Call", at(10), 30, depth: 1),
    topic("Debrief", 10, 10, 2, depth: 1),
    topic("Close", 10, 10, 1),
  ])

  _ = desk.press("T")
  expect desk.sends("""
    10:30–10:40    Debrief (10 min)
    10:40–11:00  Legal (20 min)
    11:00–11:10  Close (10 min)
    """)
}

test "T leaves a topic in its session, if that reaches the new stretch" {
  var desk = Desk([
    session("Plans"),
    topic("Budget", 60, 60, 1, depth: 1),
    topic("Legal", 20, 20, 3, depth: 1),
    fixed("Call", at(10), 30, depth: 1),
    topic("Close", 10, 10, 1),
  ])

  _ = desk.press("T")
  expect desk.sends("10:30–10:50    Legal (20 min)\n10:50–11:00  Close (10 min)")
}

test "T puts a topic in a session that holds the whole stretch" {
  var desk = Desk([
    topic("Budget", 60, 60, 1),
    topic("Legal", 20, 20, 3),
    session("Guest"),
    fixed("Call", at(10), 30, depth: 1),
    fixed("Lunch", at(11), 60, depth: 1),
  ])

  _ = desk.press("T")
  expect desk.sends("10:00–10:30    Call (30 min)\n10:30–10:50    Legal (20 min)")
}

test "the status line says when T would find room, after every kind of change" {
  var desk = Desk.of(sample_day())
  proposal = "P parks 1 topic that doesn't fit: Support backlog\n"
  expect desk.press("").text().contains("\n T finds room for 1. {proposal}")

  // At 100 minutes it's too long for any stretch.
  desk.select("Support backlog")
  expect desk.press("e\t{ctrl_u}100\t{ctrl_u}100\r").text().contains("\n {proposal}")
  expect desk.press("u").text().contains("\n T finds room for 1. {proposal}")
  expect desk.press("r").text().contains("\n {proposal}")
}

test "the key hints and the help give t and T" {
  var desk = Desk.of(sample_day())
  hints = desk.press("").text()
  expect hints.contains(" t take to another stretch  T find room for what doesn't fit")
  page = desk.press("?").text()
  expect page.contains(" t           take a topic") and page.contains(" T           find room")
}

test "the board gives the rounded times, and the lengths that follow from them" {
  var desk = Desk.of(sample_day())
  desk.select("Next year's goals")
  _ = desk.press("tk\r")
  expect desk.row("Next year's goals")
    == "13:30–14:20 50 Next year's goals P1 45 ━●───── 75 cut by 25"
  expect desk.row("Product") == "14:20–15:00 40 ▾ Product"
  expect desk.row("Roadmap") == "14:20–15:00 40 Roadmap P1 40 ●────── 60 shortest"
  expect desk.row(each("Demos", "Support backlog")).ends_with("doesn't fit")
}

test "the times are rounded again after a change, and one u gives back those before" {
  var desk = Desk.of(until(at(9, 50), three_equals()))
  before = """
    09:00–09:15  Budget (15 min)
    09:15–09:35  Legal (20 min)
    09:35–09:50  Hiring (15 min)
    """

  expect desk.sends(before)
  _ = desk.press("+")
  expect desk.sends("""
    09:00–09:20  Budget (20 min)
    09:20–09:35  Legal (15 min)
    09:35–09:50  Hiring (15 min)
    """)

  _ = desk.press("u")
  expect desk.sends(before)
}

test "t and T give rounded figures, and what one topic gains counts against what the others lose" {
  var desk =
    Desk.of(until(at(10, 50), [topic("Thanks", 3, 3), fixed("Call", at(9), 60)] + three_equals()))

  expect desk.sends("10:00–10:15  Budget (15 min)\n10:15–10:35  Legal (20 min)")
  expect listed(desk.press("t")) == ["*10:00–10:50  gets 3 min, others lose 3"]
  _ = desk.press("\r")
  expect desk.sends("10:03–10:20  Budget (17 min)\n10:20–10:35  Legal (15 min)")

  var other = Desk([
    topic("Budget", 10, 30),
    topic("Legal", 10, 30),
    fixed("Call", at(9, 50), 130),
    topic("Hiring", 10, 30),
  ])

  expect other.press("T").text().contains("\n Moved Hiring to 09:35.\n")
}

test "entries in fives give times in fives, with Shortest blank and after [ and ]" {
  var desk = Desk.of(until(at(9, 50), []))
  _ = desk.press("aBudget\t45\t\t1\raLegal\t15\r")
  entered: List<Item> = [topic("Budget", 25, 45, 1), topic("Legal", 10, 15)]
  expect desk.sends("09:00–09:40  Budget (40 min)\n09:40–09:50  Legal (10 min)")
  expect desk.items() == entered

  _ = desk.press("[[")
  expect desk.items()[1] == topic("Legal", 5, 15) and desk.sends("09:45–09:50  Legal (5 min)")
  _ = desk.press("]")
  expect desk.items() == entered and desk.sends("09:40–09:50  Legal (10 min)")
}

test "a typed Shortest is kept, and [ stops at 5 and leaves less alone" {
  var desk = Desk([])
  for (keys, shortest) in [
    ("aA\t\t13\r", 13),
    ("[", 8),
    ("[", 5),
    ("[", 5),
    ("aA\t\t2\r", 2),
    ("[", 2),
    ("]", 7),
  ] {
    _ = desk.press(keys)
    expect desk.items()[desk.app.selected] == topic("A", shortest, 30)
  }
}

// A key, and what to type in each field if it opens a form. The numbers are folded into range.
data Turn { key: u8, answers: [u8?; 3] }
type FewTurns = List<Turn> where it.size <= 40

fn answer_in_fives(field: form.Field, number: Int) -> Text {
  match field {
    :title => "Item"
    :priority => "{1 + number % 5}"
    :ideal | :shortest | :length => "{5 + number % 12 * 5}"
    :start | :end => clock.time_text(at(9) + number % 24 * 5)
  }
}

// The keys are all those that the screen listens for, so one that's added later is tried too.
fn expect_to_stay_in_fives(turns: [Turn]) {
  var desk = Desk.of(
    until(at(10, 30), three_equals() + [fixed("Call", at(9, 50), 10), topic("Close", 5, 45)])
  )
  _ = desk.press("")
  for turn in turns {
    keys = desk.terminal.active_events().filter(event => event is not :key(:char('q'), _))
    desk.terminal.send_event(keys[Int(turn.key) % keys.size])
    _ = desk.press("")
    if desk.app.form?.answers.keys() is some(fields) {
      var typed = "Item"
      for index, field in fields[1..] {
        typed.add("\t{ctrl_u}")
        if turn.answers[index] is some(number) { typed.add(answer_in_fives(field, number)) }
      }

      _ = desk.press("{typed}\r{escape}")  // Esc closes a form that was refused.
    }

    for asked in desk.items().filter_map(item => item.topic()) {
      expect asked.shortest % 5 == 0 and asked.ideal % 5 == 0
    }

    for span in desk.app.day.spans {
      if span is some(timed) { expect timed.start % 5 == 0 and timed.end % 5 == 0 }
    }
  }
}

test "a day in fives stays in fives after any one key, with any fields left blank" {
  answers: [u8?; 3] = [each(none, some(0)), each(none, some(0)), none]
  expect_to_stay_in_fives([Turn { key: u8(each(0..64)), answers }; 3])
}

test "a day in fives stays in fives, whichever keys follow each other" (turns: FewTurns) {
  set_time_limit(120s)
  expect_to_stay_in_fives(turns)
}

// T finds room for every report, and for no workshop.
fn day_of_reports(
  reports: Size,
  workshops: Size,
  name: Str = "Report from regional office",
) -> Agenda {
  var items: List<Item> = [topic("Keynote", 30, 30, 1)]
  for number in 1..=reports { items.push(topic("{name} {number}", 5, 5)) }
  items.grow_by(workshops, topic("Workshop", 900, 900))
  until(at(20), items + [fixed("Call", at(9, 30), 30)])
}

test "T counts the topics that it moved if the screen can't name them all" {
  var forty = Desk.of(day_of_reports(40, 1)), all_fit = Desk.of(day_of_reports(40, 0))
  expect forty.press("T").text().contains("\n Moved 40 topics. No room for 1 topic.\n")
  expect forty.press("").text().contains("09:00–09:30   30   Keynote")
  expect all_fit.press("T").text().contains("\n Moved 40 topics.\n")

  var twenty = Desk.of(day_of_reports(20, 1))
  shown = twenty.press("T").text().words().list().join(" ")
  expect shown.contains("Moved Report from regional office 1 to 10:00, ")
  expect shown.contains("office 20 to 11:35. No room for 1 topic.")
}

// Whether all of this text is on the screen, wherever its lines are broken.
fn shows(frame: tui.Frame, text: Str) -> Bool {
  frame.text().words().list().join("").contains(text.words().list().join(""))
}

test "at any size, T's report is whole if it could be, and otherwise it's counted" {
  set_time_limit(120s)
  name = each("Report from regional office", "地域事務所からの報告", "W".repeat(70))
  var desk = Desk.of(day_of_reports(4, 1, name))
  desk.app.warning = each("", "Not saved: full", "Not saved: {"folder/".repeat(20)}day.json")
  _ = desk.press("T")
  moves =
    List.filled_by(4, number => "{name} {number + 1} to {clock.time_text(at(10, 5 * number))}")
  whole = "Moved {moves.join(", ")}. No room for 1 topic."

  // These show each wording as an ordinary notice, which is cut off if it's too long.
  var named = Desk.of(desk.app.day.agenda), counted = Desk.of(desk.app.day.agenda)
  (named.app.notice, counted.app.notice) = (whole, "Moved 4 topics. No room for 1 topic.")
  (named.app.warning, counted.app.warning) = (desk.app.warning, desk.app.warning)
  for columns in [20, 39, 40, 41, 79, 80, 110, 200] {
    for rows in 1..=24 {
      size = (columns, rows)
      in_full = named.resize(size)
      expected = if shows(in_full, whole) { in_full } else { counted.resize(size) }
      expect (size, desk.resize(size).text()) == (size, expected.text())
    }
  }
}

test "T's count never stands in for a later notice" {
  var desk = Desk.of(day_of_reports(1, 0), (30, 5))
  expect desk.press("T").text().contains("\n Moved 1 topic.\n")
  expect desk.press("d").text().contains("\n Deleted “Keynote”.")
}

test "a meeting can end at midnight, but not after it" {
  var desk = Desk.of(Agenda.blank())
  _ = desk.press("m\t{ctrl_u}6pm\t{ctrl_u}{each("12am", "12:00 AM", "0:00", "24:00")}\r")
  expect desk.sends("18:00–24:00")
  expect desk.press("m\t\t{ctrl_u}12:30am\r").text().contains("It has to end after it starts.")
  _ = desk.press(escape)
  _ = desk.press("m\t{ctrl_u}12am\t{ctrl_u}12am\r")
  expect desk.sends("00:00–24:00")
}
