// The lengths that the keys and the forms give a topic, and the rounded times that follow.
import ./agenda { Agenda, Item, Meeting }
import ./clock
import ./desk { Desk, single_spaced }
import ./form
import ./keystrokes { ctrl_u, escape }
import ./samples { at, fixed, sample_day, three_equals, topic, until }

// Changing a length.

test "the lengths change by five minutes, and stop at each other" {
  var desk = Desk([topic("A", 7, 20)])
  _ = desk.press("++]")
  expect desk.items() == [topic("A", 12, 30)]
  _ = desk.press("----]")
  expect desk.items() == [topic("A", 12, 12)]
  _ = desk.press("[[[[")
  expect desk.items() == [topic("A", 5, 12)]
}

test "+ stops at a whole day, and one u undoes the step that got there" {
  whole_day = Meeting { title: "Marathon", start: at(0), end: at(24) }
  var desk = Desk.of(Agenda(whole_day, [topic("Workshop", 60, 1438, 3)]))
  _ = desk.press("++")
  expect desk.row("Workshop") == "00:00–24:00 1440 Workshop P3 60 ━━━━━━● 1440 ideal"
  board = desk.press("u").text().cut_text("\n\n").0
  expect single_spaced(board.cut_last('\n').1 else "") == "23:58–24:00 2 Free time"
}

test "a typed Shortest is kept, and [ stops at 5 and leaves less alone" {
  var desk = Desk([])
  for (keys, shortest) in [
    ("aA\t\t13\r", 13),
    ("[", 8),
    ("[", 5),
    ("[", 5),
    ("aA\t\t2\r", 2),
    ("[", 2),
    ("]", 7),
  ] {
    _ = desk.press(keys)
    expect desk.items()[desk.app.selected] == topic("A", shortest, 30)
  }
}

test "the form says in full what a blank Shortest gives" {
  var desk = Desk([])
  expect desk.press("a").text().contains("minutes (blank: half ideal, rounded up to fives)")
}

// Rounded times.

test "the board gives the rounded times, and the lengths that follow from them" {
  var desk = Desk.of(sample_day())
  desk.select("Next year's goals")
  _ = desk.press("tk\r")
  expect desk.row("Next year's goals")
    == "13:30–14:20 50 Next year's goals P1 45 ━●───── 75 cut by 25"
  expect desk.row("Product") == "14:20–15:00 40 ▾ Product"
  expect desk.row("Roadmap") == "14:20–15:00 40 Roadmap P1 40 ●────── 60 shortest"
  expect desk.row(each("Demos", "Support backlog")).ends_with("doesn't fit")
}

test "the times are rounded again after a change, and one u gives back those before" {
  var desk = Desk.of(until(at(9, 50), three_equals()))
  before = """
    09:00–09:15  Budget (15 min)
    09:15–09:35  Legal (20 min)
    09:35–09:50  Hiring (15 min)
    """

  expect desk.sends(before)
  _ = desk.press("+")
  expect desk.sends("""
    09:00–09:20  Budget (20 min)
    09:20–09:35  Legal (15 min)
    09:35–09:50  Hiring (15 min)
    """)

  _ = desk.press("u")
  expect desk.sends(before)
}

// A day in fives stays in fives.

test "entries in fives give times in fives, with Shortest blank and after [ and ]" {
  var desk = Desk.of(until(at(9, 50), []))
  _ = desk.press("aBudget\t45\t\t1\raLegal\t15\r")
  entered: List<Item> = [topic("Budget", 25, 45, 1), topic("Legal", 10, 15)]
  expect desk.sends("09:00–09:40  Budget (40 min)\n09:40–09:50  Legal (10 min)")
  expect desk.items() == entered

  _ = desk.press("[[")
  expect desk.items()[1] == topic("Legal", 5, 15) and desk.sends("09:45–09:50  Legal (5 min)")
  _ = desk.press("]")
  expect desk.items() == entered and desk.sends("09:40–09:50  Legal (10 min)")
}

// A key, and what to type in each field if it opens a form. The numbers are folded into range.
data Turn { key: u8, answers: [u8?; 3] }
type FewTurns = List<Turn> where it.size <= 40

fn answer_in_fives(field: form.Field, number: Int) -> Text {
  match field {
    :title => "Item"
    :priority => "{1 + number % 5}"
    :ideal | :shortest | :length => "{5 + number % 12 * 5}"
    :start | :end => clock.time_text(at(9) + number % 24 * 5)
  }
}

// The keys are all those that the screen listens for, so one that's added later is tried too.
fn expect_to_stay_in_fives(turns: [Turn]) {
  var desk = Desk.of(
    until(at(10, 30), three_equals() + [fixed("Call", at(9, 50), 10), topic("Close", 5, 45)])
  )
  _ = desk.press("")
  for turn in turns {
    keys = desk.terminal.active_events().filter(event => event is not :key(:char('q'), _))
    desk.terminal.send_event(keys[Int(turn.key) % keys.size])
    _ = desk.press("")
    if desk.app.form?.answers.keys() is some(fields) {
      var typed = "Item"
      for index, field in fields[1..] {
        typed.add("\t{ctrl_u}")
        if turn.answers[index] is some(number) { typed.add(answer_in_fives(field, number)) }
      }

      _ = desk.press("{typed}\r{escape}")  // Esc closes a form that was refused.
    }

    for asked in desk.items().filter_map(item => item.topic()) {
      expect asked.shortest % 5 == 0 and asked.ideal % 5 == 0
    }

    for span in desk.app.day.spans {
      if span is some(timed) { expect timed.start % 5 == 0 and timed.end % 5 == 0 }
    }
  }
}

test "a day in fives stays in fives after any one key, with any fields left blank" {
  answers: [u8?; 3] = [each(none, some(0)), each(none, some(0)), none]
  expect_to_stay_in_fives([Turn { key: u8(each(0..64)), answers }; 3])
}

test "a day in fives stays in fives, whichever keys follow each other" (turns: FewTurns) {
  set_time_limit(120s)
  expect_to_stay_in_fives(turns)
}
