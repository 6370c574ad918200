// Filling in the forms on the screen. form.tests has how their answers are read.
import extra/term_ui as ui
import ./agenda { Agenda, Item, Meeting }
import ./desk { Desk }
import ./keystrokes {
  backspace, ctrl_u, delete, down, end, escape, home, page_down, page_up, right, shift_down,
  shift_tab, up,
}
import ./samples { at, fixed, nested, session, topic }

// Any form.

test "sessions and topics are typed in, with defaults for what's left blank" {
  var desk = Desk([])
  _ = desk.press("s  Big   plans \raquit?\t1h\t20\t1\raNext\t25\raLast\r")
  expect desk.items() == [
    session("Big plans"),
    topic("quit?", 20, 60, 1, depth: 1),
    topic("Next", 15, 25, depth: 1),
    topic("Last", 15, 30, depth: 1),
  ]
}

test "a mistake keeps the form open at its field, and Esc drops the form" {
  var desk = Desk([])
  expect desk.press("a\r").text().contains("It needs a title.")
  expect desk.press("A\t10\t11\t6\r").text().contains("more than the ideal 10")
  expect desk.terminal.focused_name() == "shortest"
  expect desk.press("{backspace}\r").text().contains("A priority is 1 to 5.")
  expect not desk.press(escape).text().contains("New topic") and desk.items().is_empty()
}

test "keys in a form don't reach the board behind it" {
  var desk = Desk([topic("A"), session("S"), topic("B")])
  _ = desk.press("je")
  _ = desk.press(each(up, down, end, home, page_up, page_down, delete, shift_down, right))
  expect desk.app.selected == 1 and desk.items() == [topic("A"), session("S"), topic("B")]
}

test "editing a topic leaves it nested and parked" {
  var desk = Desk([session("S"), topic("A", depth: 1, is_parked: true)])
  _ = desk.press("j\rB\t0\r")
  expect desk.items() == [session("S"), topic("AB", 10, 200, depth: 1, is_parked: true)]
}

test "retitling an item changes nothing else about it" {
  items = nested(topic("Inside", 7, 95, 1))
  position = each(0..items.size)
  var desk = Desk(items), expected = copy items
  expected[position].title = "{items[position].title}!"
  _ = desk.press("{"j".repeat(position)}e!\r")
  expect desk.items() == expected and desk.app.form is none
}

// A fixed item's time.

test "a fixed item takes its place among the others by its time" {
  var desk = Desk([topic("A"), fixed("Call", at(10), 30), topic("B")])
  _ = desk.press("{end}fCoffee\t9:30\t10\r")
  expect desk.items().map(item => item.title) == ["A", "Coffee", "Call", "B"]
  expect ui.highlighted_text(desk.press("e\t{ctrl_u}11am\r"))
    .contains("11:00–11:10   10   ◆ Coffee")
  expect desk.items().map(item => item.title) == ["A", "Call", "Coffee", "B"]
}

test "a nested fixed item keeps its session, unless its new time takes it past another" {
  items: List<Item> = [session("S"), fixed("Call", at(10), 30, depth: 1), topic("A", depth: 1)]
  var desk = Desk(items + [fixed("Lunch", at(11), 30)])
  _ = desk.press("je\t{ctrl_u}9:45\r")
  expect desk.items()[1] == fixed("Call", at(9, 45), 30, depth: 1)
  _ = desk.press("{end}e\t{ctrl_u}9\r")
  expect desk.items()[1] == fixed("Lunch", at(9), 30, depth: 1) and desk.app.selected == 1
  _ = desk.press("e\t{ctrl_u}11\r")
  expect desk.items()[2] == fixed("Lunch", at(11), 30, depth: 1) and desk.app.selected == 2
}

test "a fixed item that clashes is refused, and can be corrected" {
  var desk = Desk([fixed("Call", at(10), 30)])
  expect desk.press("fLunch\t10:15\t2h\r").text().contains("“Lunch” would be outside")
  expect desk.press("{ctrl_u}60\r").text().contains("“Call” and “Lunch” would overlap.")
  expect desk.items().size == 1
  _ = desk.press("{shift_tab}{ctrl_u}11\r")
  expect desk.items() == [fixed("Call", at(10), 30), fixed("Lunch", at(11), 60)]
}

test "as a fixed item's start, 12am is the midnight that begins the day" {
  var desk = Desk.of(Agenda(Meeting { title: "Party", start: at(18), end: at(24) }, []))
  refused = desk.press("fToast\t12am\t1h\r").text()
  expect refused.contains("“Toast” would be outside the meeting's hours.")
  expect refused.contains("New fixed item") and desk.items().is_empty()
  _ = desk.press("{shift_tab}{ctrl_u}11pm\r")
  expect desk.row("Toast") == "23:00–24:00 60 ◆ Toast fixed"
}

// The meeting's hours.

test "the meeting's hours can change, but can't leave a fixed item out" {
  var desk = Desk([fixed("Call", at(10), 30)])
  expect desk.press("m\t\t{ctrl_u}9\r").text().contains("It has to end after it starts.")
  expect desk.press("{ctrl_u}10:29\r").text().contains("“Call” would be outside")
  expect desk.press("{ctrl_u}24:00\r").text().contains("10:30–24:00  810   Free time")
}

test "a meeting can end at midnight, but not after it" {
  var desk = Desk.of(Agenda.blank())
  _ = desk.press("m\t{ctrl_u}6pm\t{ctrl_u}{each("12am", "12:00 AM", "0:00", "24:00")}\r")
  expect desk.sends("18:00–24:00")
  expect desk.press("m\t\t{ctrl_u}12:30am\r").text().contains("It has to end after it starts.")
  _ = desk.press(escape)
  _ = desk.press("m\t{ctrl_u}12am\t{ctrl_u}12am\r")
  expect desk.sends("00:00–24:00")
}
