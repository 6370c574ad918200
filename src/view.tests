// The board, the other pages and the keys that act at once. entering.tests has the forms,
// lengths.tests the lengths, and finding_room.tests t and T.
import ./agenda { Item }
import ./desk { Desk }
import ./keystrokes {
  ctrl_u, delete, down, end, escape, home, left, page_down, page_up, right, shift_down, shift_up,
  up,
}
import ./samples { Sketch, at, crowded, fixed, nested, sample_day, session, sketched, topic }

// The board.

test "the board shows what each item gets, and why" {
  var desk = Desk(crowded())
  expect desk.press("").text().contains("""
     Time         Min   Item                       Pri  Length
    ─────────────────── 09:00–10:00: 60 min, but needs at least 70 ─────────────────
     09:00–09:10   10   Welcome                    P1    5 ━━━━━━● 10    ideal
     09:10–10:00   50   ▾ Strategy
     09:10–09:55   45     Market                   P2   20 ━━━━●── 60    cut by 15
                          Pricing                  P4   40 ······· 40    doesn't fit
     09:55–10:00    5     Questions                P5    5 ●────── 20    shortest
     10:00–10:30   30   ◆ Call                                           fixed
    ─────────────────── 10:30–12:00: 90 min, 30 to spare ───────────────────────────
     10:30–11:30   60   Hiring                     P3   30 ━━━━━━● 60    ideal
                        Office                     P3   10 ······· 20    parked
     11:30–12:00   30   Free time
    """)
}

test "a blank agenda says how to begin" {
  var desk = Desk([])
  expect desk.press("").text().contains("Press a to add a topic")
}

test "titles stay readable on a narrow screen, and near their lengths on a wide one" {
  var narrow = Desk(crowded(), (50, 20)), wide = Desk(crowded(), (200, 20))
  expect narrow.press("").text().contains(" 09:10–09:55   45     Market           cut by 15\n")
  expect narrow.press("").text().contains("60 min, but needs at least 70")
  expect wide.press("").text().lines().all(line => line.char_count() <= max_board_width)
}

test "a row gives its priority and lengths only on a screen of 72 columns or more" {
  var wide = Desk.of(sample_day(), (72, 24)), narrow = Desk.of(sample_day(), (71, 24))
  expect wide.row("Hiring plan") == "12:05–12:30 25 Hiring plan P4 20 ━●───── 45 cut by 20"
  expect narrow.row("Hiring plan") == "12:05–12:30 25 Hiring plan cut by 20"
}

test "any agenda can be drawn at any size" (sketches: List<Sketch>, columns: u8, rows: u8) {
  var desk = Desk(sketched(sketches).items, (Int(columns), Int(rows) % 40))
  _ = desk.press("j")
  _ = desk.press("tj")
}

test "the selection stays in the list, and on the screen" {
  var desk = Desk(List.filled_by(40, number => topic("Topic {number}.", 1, 2)), (80, 12))
  expect ui.highlighted_text(desk.press(up)).contains("Topic 0.")
  expect ui.highlighted_text(desk.press("jj{down}k")).contains("Topic 2.")
  expect ui.highlighted_text(desk.press("{end}{down}")).contains("Topic 39.")
  expect ui.highlighted_text(desk.press(page_up)).contains("Topic 29.")
  expect ui.highlighted_text(desk.press("{home}{page_down}")).contains("Topic 10.")
}

// The other pages.

test "the handout and the help can be read, and keys there don't change the agenda" {
  var desk = Desk(crowded())
  expect desk.press("vdJ").text().contains("10:30–11:30  Hiring (60 min)")
  expect desk.press("w").text().contains("Written.")
  expect desk.press("?d").text().contains("changes are saved as you go")
  expect desk.press(escape).text().contains("doesn't fit") and desk.items() == crowded()
}

test "the key that opens a page closes it again" {
  var desk = Desk(crowded())
  key = each("v", "?")
  before = desk.press("").runs()
  expect desk.press(key).runs() != before and desk.press(key).runs() == before
}

// Moving, adding and deleting.

test "each arrow and editing key does what its letter does" {
  (letter, other) = each(
    ("k", up),
    ("j", down),
    ("K", shift_up),
    ("J", shift_down),
    ("l", right),
    ("h", left),
    ("d", delete),
    ("e", "\r"),
    ("+", "="),
  )

  items: List<Item> = [session("S"), session("T", 1), topic("A", depth: 1), topic("B", depth: 1)]
  var first = Desk(items), second = Desk(items)
  before = first.press("jj").runs()
  after = first.press(letter).runs()
  expect after != before and second.press("jj{other}").runs() == after
}

test "a topic that's moved past a fixed item is timed in its new stretch" {
  var desk = Desk(crowded())
  expect ui.highlighted_text(desk.press("jjj")).contains("doesn't fit")
  expect ui.highlighted_text(desk.press("JJ{shift_down}")).contains("10:30–11:10   40   Pricing")
}

test "a topic can be moved past its twin" {
  var desk = Desk([topic("Break"), topic("Break"), topic("Demos")])
  _ = desk.press("JJ")
  expect desk.items() == [topic("Break"), topic("Demos"), topic("Break")]
  expect desk.press("uu").text().contains("nothing to undo")
}

test "fixed items can't pass each other, and the reason is shown until the next key" {
  items: List<Item> = [fixed("Call", at(10), 30), fixed("Lunch", at(11), 60)]
  var desk = Desk(items)
  expect desk.press("J").text().contains("“Lunch” can't come before “Call”")
  expect desk.items() == items and not desk.press("j").text().contains("can't")
  expect desk.press("l").text().contains("There's no session above “Lunch”")
}

test "→ nests an item, and ← takes it out" {
  var desk = Desk([session("S"), topic("A"), topic("B")])
  _ = desk.press("jljl")
  expect desk.items() == [session("S"), topic("A", depth: 1), topic("B", depth: 1)]
  _ = desk.press("kh")
  expect desk.items() == [session("S"), topic("B", depth: 1), topic("A")]
}

test "items are added and deleted at the selection" {
  var desk = Desk([topic("A"), topic("B"), topic("C"), topic("D")])
  _ = desk.press("jaNew\r")
  expect desk.items().map(item => item.title) == ["A", "B", "New", "C", "D"]
  expect ui.highlighted_text(desk.press(delete)).contains("  C  ")
}

// Priorities and parking.

test "a higher priority changes which topic is proposed" {
  var desk = Desk(crowded())
  expect desk.press("").text().contains("P parks 1 topic that doesn't fit: Pricing")
  expect desk.press("jjj1").text().contains("P parks 1 topic that doesn't fit: Market")
}

test "every proposal is named, and P parks just those" {
  var desk = Desk([topic("A", 170, 170), topic("B", 20), topic("C"), topic("D", 5)])
  expect desk.press("").text().contains("P parks 2 topics that don't fit: B, D\n")
  expect desk.press("P").text().contains("Parked 2 topics.")
  expect desk.items().map(item => item.topic()?.is_parked == true) == [false, true, false, true]
  expect desk.press("P").text().contains("there's nothing to park")
}

test "parking the proposals makes any agenda fit, and changes no time" (sketches: List<Sketch>) {
  var desk = Desk(sketched(sketches).items)
  before = copy desk.app.day.spans
  _ = desk.press("P")
  expect desk.app.day.spans == before
  expect desk.press("k")
    .text()
    .contains(if sketches.is_empty() { "Press a" } else { "Everything fits." })
}

test "p parks a topic or a whole session, and brings it back" {
  var desk = Desk(crowded())
  expect ui.highlighted_text(desk.press("jjp")).contains("parked")
  expect desk.press("kp").text().count("parked") == 4
  _ = desk.press("p")
  expect desk.items() == crowded()
  expect desk.press("jjjjp").text().contains("That key is for a topic")
}

test "on a session, the keys for topics reach into its nested sessions, and no further" {
  var desk = Desk(nested(topic("Inside")))
  for (keys, changed) in [
    ("j1", topic("Inside", priority: 1)),
    ("5==-", topic("Inside", 10, 25, 5)),
    ("2]][", topic("Inside", 15, 25, 2)),
    ("4p", topic("Inside", 15, 25, 4, is_parked: true)),
    ("3p", topic("Inside", 15, 25, 3)),
  ] {
    _ = desk.press(keys)
    expect desk.items() == nested(changed)
  }
}

// Undo.

test "changes are undone and redone in order, until a new one is made" {
  var desk = Desk([topic("A"), topic("B"), topic("C")])
  _ = desk.press("JJu")
  expect desk.items() == [topic("B"), topic("A"), topic("C")] and desk.app.selected == 1
  expect desk.press("uu").text().contains("nothing to undo")
  _ = desk.press("rr")
  expect desk.items() == [topic("B"), topic("C"), topic("A")] and desk.app.selected == 2
  expect desk.press("uKr").text().contains("nothing to redo")
}

test "a key that changes nothing adds nothing to undo, and leaves what can be redone" {
  var desk = Desk.of(sample_day())
  expect desk.row("Welcome").contains(" P2 ")
  _ = desk.press("1u2r")
  expect desk.row("Welcome").contains(" P1 ")
  _ = desk.press("u")
  expect desk.row("Welcome").contains(" P2 ")
  expect desk.press("u").text().contains(" There's nothing to undo.\n")
}

test "a deletion can be undone" {
  var desk = Desk([topic("A"), topic("B")])
  expect desk.press("jd").text().contains("Deleted “B”") and desk.app.selected == 0
  _ = desk.press("dd")
  expect desk.items().is_empty()
  _ = desk.press("uu")
  expect desk.items() == [topic("A"), topic("B")]
}

// What can be pressed on the board, with whole forms among the single keys.
const gestures: List<Text> = [
  "j",
  "j",
  "k",
  end,
  "J",
  "J",
  "K",
  "K",
  "h",
  "l",
  "d",
  "p",
  "P",
  "t\r",
  "tj\r",
  "T",
  "1",
  "5",
  "+",
  "-",
  "[",
  "]",
  "u",
  "r",
  "aNew\t50\r",
  "sGroup\r",
  "fEarly\t9:15\t20\r",
  "fLate\t11:30\t30\r",
  "e!\r",
  "e\t{ctrl_u}11\r",
  "m\t\t{ctrl_u}11:45\r",
]

// Each key draws the screen, so these are kept short enough for the test to be quick.
type FewSketches = List<Sketch> where it.size <= 30
type FewChoices = List<u8> where it.size <= 50

test "no keys cause a panic, and undo always leads back to the start" (
  sketches: FewSketches,
  choices: FewChoices,
) {
  set_time_limit(120s)
  start = sketched(sketches)
  var desk = Desk(start.items)
  for choice in choices {
    _ = desk.press(gestures[Int(choice) % gestures.size])
    _ = desk.press(escape)  // This closes a form that was refused.
    expect desk.app.selected < max(desk.items().size, 1)
  }

  _ = desk.press("u".repeat(choices.size))
  expect desk.app.day.agenda == start
}
