// These tests run the real main on a simulated machine, where waiting takes no time.
import sim
import system
import server/scenarios { CommandResult, read_file, run_command, start_command, wait, write_file }
import ./keystrokes {
  alt, backspace, ctrl_c, ctrl_u, ctrl_underscore, ctrl_w, delete, end, escape, home, left, pasted,
}
import ./machine {
  first_title, ignore_case, link, make_unreadable, on_machine, open, press, quit, saved, screen,
  screen_after,
}
import ./samples { Sketch, offsite, sketched, topic, until }

test "--print writes the timed agenda" with scenarios {
  on_machine(() => {
    printed = run_command("day.json --print")
    expect printed.exit_code == 0 and printed.stdout.contains("12:30–13:30  Lunch (60 min)\n")
    expect run_command("--print")
      == CommandResult { exit_code: 1, stderr: "agenda: there's no agenda in agenda.json\n" }
  })
}

test "the screen opens on the file, and Ctrl-C isn't a success" with scenarios {
  on_machine(() => {
    process = open("day.json")
    press(process, "", "Product offsite")
    process.type_text(ctrl_c)
    expect process.wait_for_exit(10s) == 130
    expect quit(open("")) == 0
  })
}

test "a file that isn't an agenda is left alone" with scenarios {
  on_machine(() => {
    write_file("list.txt", "milk")
    process = start_command("list.txt", has_terminal: true)
    expect process.wait_for_exit(10s) == 1 and read_file("list.txt") == "milk"
    expect run_command("list.txt -p").stderr.contains("isn't a valid agenda")
  })
}

test "it says so if there's no terminal" with scenarios {
  on_machine(() => {
    result = run_command("day.json")
    expect result.exit_code == 1 and result.stderr.contains("can't use the terminal")
  })
}

test "the terminal is put back after SIGTERM" with scenarios {
  on_machine(() => {
    process = open("day.json")
    process.signal(:term)
    expect process.wait_for_exit(10s) == 143 and process.terminal_output().contains("\x1b[?1049l")
  })
}

test "a file that can't be read isn't taken for a blank agenda" with scenarios {
  on_machine(() => {
    write_file("plans/day.json", offsite)
    process = start_command("plans", has_terminal: true)
    expect process.wait_for_exit(10s) == 1 and not process.terminal_output().contains("q quit")
  })
}

test "w works even where the agenda can't be saved" with scenarios {
  on_machine(() => {
    process = open("nowhere/day.json")
    press(process, "aFirst\r", "Not saved")
    press(process, "w", "Wrote the timed agenda")
    expect quit(process) == 1 and first_title("agenda-unsaved.json") == "First"
  })
}

test "w writes what --print prints" with scenarios {
  on_machine(() => {
    printed = run_command("day.json --print").stdout
    press(open("day.json"), "w", "Wrote the timed agenda to timed-agenda.txt.")
    press(open("day.json --out mail.txt"), "w", "Wrote the timed agenda to mail.txt.")
    expect read_file("timed-agenda.txt") == printed and read_file("mail.txt") == printed
    expect run_command("day.json --print --out mail.txt").exit_code == 2
  })
}

test "the board, v, w and --print round alike, and the file isn't rounded" with scenarios {
  on_machine(() => {
    (budget, legal) = (topic("Budget", 12, 33), topic("Legal", 8, 41))
    plan = until(samples.at(9, 50), [budget, legal])
    write_file("day.json", storage.encode(until(plan.meeting.end, [legal, budget])))
    process = open("day.json")
    press(process, "J", "09:00–09:25   25   Budget")
    press(process, "", "09:25–09:50   25   Legal")
    press(process, "v", "09:00–09:25  Budget (25 min)\n 09:25–09:50  Legal (25 min)")
    press(process, "w", "Wrote the timed agenda")
    expect quit(process) == 0

    printed = run_command("day.json --print").stdout
    expect printed.ends_with("\n\n09:00–09:25  Budget (25 min)\n09:25–09:50  Legal (25 min)\n")
    expect read_file("timed-agenda.txt") == printed
    expect saved("day.json") == plan
  })
}

test "rounding leaves the sample day as it was" with scenarios {
  on_machine(() => {
    expect run_command("day.json --print").stdout == """
      Product offsite
      09:00–17:00

      09:00–09:10  Welcome (10 min)
      09:10–11:50  Strategy (160 min)
      09:10–09:50    Last year in review (40 min)
      09:50–11:05    Next year's goals (75 min)
      11:05–11:50    Pricing (45 min)
      11:50–12:05  Coffee (15 min)
      12:05–12:30  Hiring plan (25 min)
      12:30–13:30  Lunch (60 min)
      13:30–15:00  Product (90 min)
      13:30–14:30    Roadmap (60 min)
      14:30–15:00    Demos (30 min)
      15:00–15:30  Guest call: Dr. Okafor (30 min)
      15:30–16:00  Office move (30 min)
      16:00–16:40  Decisions and owners (40 min)
      16:40–17:00  Free time (20 min)

      No time for:
      - Support backlog (Product)

      """
  })
}

test "w writes the latest changes, and the topics that have no time" with scenarios {
  on_machine(() => {
    process = open("day.json")
    press(process, "pw", "Wrote the timed agenda")
    expect quit(process) == 0
    written = read_file("timed-agenda.txt") else ""
    expect written == run_command("day.json --print").stdout
    expect written.ends_with("No time for:\n- Support backlog (Product)\n\nParked:\n- Welcome\n")
  })
}

test "w says when it can't write, and never replaces the agenda's own file" with scenarios {
  on_machine(() => {
    press(open("day.json --out ./day.json"), "w", "Not written")
    press(open("new.json --out new.json"), "w", "Not written")
    press(open("new.json --out ./new.json"), "w", "Not written")
    press(open("day.json --out nowhere/mail.txt"), "w", "Not written")
    expect first_title("day.json") == "Welcome" and read_file("new.json") is none
  })
}

test "w knows the agenda's file by any of its names, whether or not it exists yet" with scenarios {
  on_machine(() => {
    link("link", to: "plan.json")
    link("link-to-link", to: "link")
    link("folder", to: ".")
    before: Text? = if each(false, true) { storage.encode(Agenda.blank()) } else { none }
    if before is some(contents) { write_file("plan.json", contents) }

    names = ["plan.json", "link", "link-to-link", "folder/plan.json", "folder/link"]
    process = open("{each(names)} --out {each(names)}")
    press(process, "w", "Not written: --out names the agenda's own file.")
    expect quit(process) == 0 and read_file("plan.json") == before
  })
}

test "w writes through a link to any other file, even a new one" with scenarios {
  on_machine(() => {
    link("link", to: "mail.txt")
    press(open("day.json --out link"), "w", "Wrote the timed agenda to link.")
    expect read_file("mail.txt") == run_command("day.json --print").stdout
  })
}

test "w works while the agenda's link leads to a folder that's out of reach" with scenarios {
  on_machine(() => {
    link("link", to: "unplugged/day.json")
    press(open("link"), "w", "Wrote the timed agenda")
  })
}

test "w leaves another meeting's agenda alone, even through a link" with scenarios {
  on_machine(() => {
    write_file("may.json", offsite)
    link("link.txt", to: "may.json")
    out = each("may.json", "./may.json", "link.txt")
    process = open("day.json --out {out}")
    press(process, "w", "Not written: {out} holds an agenda.")
    expect quit(process) == 0
    expect scenarios.read_file_bytes(each("may.json", "day.json")) == copy offsite
  })
}

test "w goes by what the file holds when it's pressed" with scenarios {
  on_machine(() => {
    process = open("day.json")
    press(process, "w", "Wrote the timed agenda to timed-agenda.txt.")
    expect read_file("timed-agenda.txt") == run_command("day.json --print").stdout
    write_file("timed-agenda.txt", offsite)
    press(process, "w", "Not written: timed-agenda.txt holds an agenda.")
    expect scenarios.read_file_bytes("timed-agenda.txt") == copy offsite
  })
}

test "w replaces a file that isn't an agenda, without asking" with scenarios {
  on_machine(() => {
    printed = run_command("day.json --print").stdout
    write_file("notes.json", each("", "\{}", "{printed}Bring a pen.\n"))
    press(open("day.json --out notes.json"), "w", "Wrote the timed agenda to notes.json.")
    expect read_file("notes.json") == printed
  })
}

// What may have become of an agenda's file. Some of these still open, and some don't.
type Wear = as_saved | one_line | padded | byte_order_mark | cut_short | unknown_field

fn worn(saved: Str, wear: Wear) -> Text {
  match wear {
    :as_saved => saved
    :one_line => saved.replace("\n", "")
    :padded => "\r\n {saved}\n\n"
    :byte_order_mark => "\u{feff}{saved}"
    :cut_short => saved.first_bytes(saved.size / 2)
    :unknown_field => saved.replace(`"items"`, `"room": 4, "items"`)
  }
}

test "w replaces exactly the files that don't open as an agenda" (
  sketches: List<Sketch>,
  wear: Wear,
  name_choice: u8,
  is_linked: Bool,
) with scenarios {
  names = ["may.json", "timed-agenda.txt", "agenda-unsaved.json", "agenda.json", "old/May"]
  name = names[Int(name_choice) % names.size]
  contents = worn(storage.encode(sketched(sketches)), wear)
  on_machine(() => {
    write_file(name, contents)
    link("link", to: system.any_path(name))
    out = if is_linked { "link" } else { name }
    opens = run_command("{out} --print").exit_code == 0
    process = open("day.json --out {out}")
    press(process, "w", if opens { "Not written: {out} holds an agenda." } else { "Wrote the" })
    expect read_file(name) == if opens { contents } else { run_command("day.json --print").stdout }
  })
}

test "w leaves a file that it can't read, and says why" with scenarios {
  on_machine(() => {
    write_file("may.json", offsite)
    make_unreadable("may.json")
    press(open("day.json --out may.json"), "w", `Not written: "may.json": access is denied`)
    expect scenarios.read_file_bytes("may.json") == copy offsite
  })
}

test "w still writes to a device" with scenarios {
  on_machine(() => {
    press(open("day.json --out /dev/null"), "w", "Wrote the timed agenda to /dev/null.")
  })
}

test "w doesn't replace an agenda that another copy saves at the same time" with scenarios {
  on_machine(() => {
    writer = open("day.json --out may.json")
    other = open("may.json")
    other.type_text("aMay\r")
    wait(Duration.from_ms(each(190..=210)))
    _ = screen_after(writer, "w")
    expect first_title(if quit(other) == 0 { "may.json" } else { "agenda-unsaved.json" }) == "May"
  })
}

// A program that takes no turns can still slip in between that last look and the rename.
test "w looks again before it replaces a file, in case an agenda was copied there" with scenarios {
  on_machine(() => {
    process = open("day.json")
    var late_refusals = 0
    for operation in 1..=30 {
      write_file("timed-agenda.txt", "notes")
      _ = sim.pause_at_file_operation(
        operation,
        1m,
        () => { _ = screen_after(process, "w") },
        _ => write_file("timed-agenda.txt", offsite),
      )

      if screen(process).contains(`Not written: "timed-agenda.txt": `) {
        expect scenarios.read_file_bytes("timed-agenda.txt") == copy offsite
        late_refusals += 1
      }
    }

    expect late_refusals > 0
  })
}

test "w takes NEW.json for new.json on every disk, but not NEW.txt" with scenarios {
  on_machine(() => {
    ignore_case(each(true, false))
    process = open("new.json --out NEW.json")
    press(process, "w", "Not written: --out names the agenda's own file.")
    expect quit(process) == 0 and read_file("new.json") is none and read_file("NEW.json") is none
    press(open("new.json --out NEW.txt"), "w", "Wrote the timed agenda to NEW.txt.")
    expect read_file("NEW.txt") == "Meeting\n09:00–17:00\n\n09:00–17:00  Free time (480 min)\n"
  })
}

// Ways to name a file, each with where it leads, in small letters. There's no folder named gone.
const spellings: List<(Text, Text)> = [
  ("plans/new.json", "plans/new.json"),
  ("/here/plans/NEW.json", "plans/new.json"),
  ("./PLANS//New.json", "plans/new.json"),
  ("folder/new.JSON", "plans/new.json"),
  ("plans/../link", "plans/new.json"),
  ("plans/NEW.txt", "plans/new.txt"),
  ("NEW.json", "new.json"),
  ("folder/gone/new.json", "plans/gone/new.json"),
  ("/here/plans/GONE/./new.json", "plans/gone/new.json"),
]

test "w refuses exactly when the two paths lead to one place, apart from case" with scenarios {
  set_time_limit(120s)
  on_machine(() => {
    ignore_case(each(true, false))
    write_file("plans/day.json", offsite)
    link("folder", to: "plans")
    link("link", to: "folder/nEw.json")
    if each(false, true) { write_file("plans/new.json", offsite) }

    (file, file_place) = each(spellings)
    (out, out_place) = each(spellings)
    process = open("{file} --out {out}")
    is_refused =
      screen_after(process, "w").contains("Not written: --out names the agenda's own file.")
    expect is_refused == (file_place == out_place)
  })
}

test "only the letters A to Z are compared without their case" with scenarios {
  on_machine(() => {
    press(open("été.json --out Été.json"), "w", "Wrote the timed agenda to Été.json.")
    press(open("été.json --out éTé.json"), "w", "Not written: --out names the agenda's own file.")
  })
}

test "a pasted title is taken as it looks" with scenarios {
  on_machine(() => {
    process = open("new.json")
    press(process, "a{pasted("\u{202a}Q3 \u{200e} budget\u{202c}")}\r", "Everything fits.")
    expect quit(process) == 0 and first_title("new.json") == "Q3 budget"
    expect run_command("new.json --print").stdout.contains("\n09:00–09:30  Q3 budget (30 min)\n")
  })
}

test "a time and a length are taken as they look" with scenarios {
  on_machine(() => {
    process = open("new.json")
    (start, length) = ("\u{200e}12:30\u{200e}", "6\u{200f}0")
    entered = each("{start}\t{length}", "{pasted(start)}\t{pasted(length)}")
    press(process, "fLunch\t{entered}\r", "Everything fits.")
    expect quit(process) == 0
    expect run_command("new.json --print").stdout.contains("\n12:30–13:30  Lunch (60 min)\n")
  })
}

test "a field with only a direction mark is blank" with scenarios {
  on_machine(() => {
    process = open("new.json")
    press(process, "a{pasted("\u{200e}")}\r", "It needs a title.")
    press(process, "Demos\t{pasted("\u{200e}")}\r", "Everything fits.")
    expect quit(process) == 0
    expect saved("new.json").items == [topic("Demos", 15, 30)]
  })
}

test "a file whose title has a direction mark is refused and left alone" with scenarios {
  on_machine(() => {
    marked = offsite.replace("Welcome", "\u{200e}Welcome")
    write_file("day.json", marked)
    expect start_command("day.json", has_terminal: true).wait_for_exit(10s) == 1
    expect scenarios.read_file_bytes("day.json") == marked
  })
}

const direction_marks =
  "\u{61c}\u{200e}\u{200f}\u{202a}\u{202b}\u{202c}\u{202d}\u{202e}\u{2066}\u{2067}\u{2068}\u{2069}"

// Some of these share their first bytes with a direction mark.
const answers: List<Text> = ["", " ", "2", "45", "11:30", "A  B", "ب–日\u{200d}", "Z\n"]

const editing_keys: List<Text> = [
  "\t",
  "\r",
  backspace,
  delete,
  left,
  home,
  ctrl_w,
  ctrl_underscore,
]

// An answer that's typed or pasted, and the key after it. Its numbers are folded into range.
data Stroke { answer: u8, is_pasted: Bool, marks: List<(u8, u8)>, key: u8 }
type FewStrokes = List<Stroke> where it.size <= 12

fn Stroke.keys(self, has_marks: Bool) -> Text {
  var chars = answers[Int(@answer) % answers.size].char_list()
  marks = direction_marks.char_list()
  if has_marks {
    for (at, mark) in @marks {
      chars.insert(Int(at) % (chars.size + 1), marks[Int(mark) % marks.size])
    }
  }

  text = Text.from_chars(chars)
  (if @is_pasted { pasted(text) } else { text }) + editing_keys[Int(@key) % editing_keys.size]
}

test "any form gives the same result with direction marks as without them" (
  form_choice: u8,
  strokes: FewStrokes,
) with scenarios {
  set_time_limit(120s)
  opening = ["a", "s", "f", "m", "e"][Int(form_choice) % 5]
  on_machine(() => {
    write_file("marked.json", offsite)
    (plain, marked) = (open("day.json"), open("marked.json"))
    plain.type_text(opening + strokes.map(stroke => stroke.keys(false)).join(""))
    marked.type_text(opening + strokes.map(stroke => stroke.keys(true)).join(""))
    for keys in ["", "\r"] {
      for process in [plain, marked] { process.type_text(keys) }
      wait(1s)
      expect screen(marked) == screen(plain) and read_file("marked.json") == read_file("day.json")
    }
  })
}

test "a mark that arrives a byte at a time is still left out" with scenarios {
  on_machine(() => {
    process = open("new.json")
    for byte in "aQ\u{200e}3–\r".bytes {
      process.type_bytes([byte])
      wait(300ms)
    }

    expect quit(process) == 0 and first_title("new.json") == "Q3–"
  })
}

test "Alt-Backspace in a form cuts a word, and changes nothing else" with scenarios {
  on_machine(() => {
    process = open("day.json")
    press(process, "jjjjjj\r{alt(backspace)}budget\r", "Hiring budget")
    expect quit(process) == 0
    expect saved("day.json") == storage.decode(offsite.replace("Hiring plan", "Hiring budget"))
  })
}

test "Alt keys leave a form open with its text, and Esc alone closes it" with scenarios {
  on_machine(() => {
    process = open("day.json")
    board = screen(process)
    form = screen_after(process, "aBudget review")
    expect form.contains("Budget review")
    for key in ["b", "f", "\r"] { expect screen_after(process, alt(key)) == form }
    expect screen_after(process, escape) == board
  })
}

test "Alt-D deletes nothing on the board, in the list of t or in a form" with scenarios {
  on_machine(() => {
    process = open("day.json")
    before = screen_after(process, each("", "t", "\r"))
    expect screen_after(process, alt("d")) == before
    expect scenarios.read_file_bytes("day.json") == copy offsite
  })
}

// Every key that's one byte, Esc among them, some that are longer, and the named keys in both of
// the ways that terminals send them with Alt.
fn alt_keys() -> List<Text> {
  var keys = List.filled_by(128, code => "{Char(u8(code))}") + ["é", "日", "\u{200e}"]
  var modified = List<Text>()
  for letter in "ABCDFHZ".chars {
    keys += ["\x1b[{letter}", "\x1b[1;2{letter}"]
    modified += ["\x1b[1;3{letter}", "\x1b[1;4{letter}"]
  }

  for letter in "ABCDFHMP".chars { keys.push("\x1bO{letter}") }
  for number in 1..=8 {
    keys.push("\x1b[{number}~")
    modified.push("\x1b[{number};3~")
  }

  keys.map(key => alt(key)) + modified
}

test "outside a form, no Alt key does anything" with scenarios {
  set_time_limit(120s)
  on_machine(() => {
    // The long title lets the page of v scroll.
    write_file("day.json", offsite.replace("Welcome", "Welcome, all! ".repeat(20).trim()))
    process = open("day.json")
    file = read_file("day.json")
    before = screen_after(process, each("jjju", "jjjt", "jjjtk", "v", "?"))
    for key in alt_keys() { expect (key, screen_after(process, key)) == (key, before) }
    expect read_file("day.json") == file and read_file("timed-agenda.txt") is none
    expect screen_after(process, escape) != before
  })
}

test "in a form, no Alt key closes it, leaves its field or changes the agenda" with scenarios {
  set_time_limit(120s)
  on_machine(() => {
    process = open("day.json")
    process.type_text(each("a", "s", "f", "m", "e"))
    for key in alt_keys() {
      expect (key, screen_after(process, key).contains("Esc cancel")) == (key, true)

      // End and Ctrl-U clear the field, whatever the key did to its text.
      expect (key, screen_after(process, "{end}{ctrl_u}Mine").contains("Title     Mine "))
        == (key, true)
      expect screen(process).count("Mine") == 1
    }

    expect scenarios.read_file_bytes("day.json") == copy offsite
  })
}

test "an Esc counts as Alt only if the next key follows within 50 ms" with scenarios {
  on_machine(() => {
    process = open("day.json")
    press(process, "Je", "Edit topic")
    wait(each(0ms, 170ms, 1s))  // The save that's due may come between the two.
    gap = each(1ms, 45ms, 55ms)
    process.type_text(escape)
    wait(gap)
    next = each("k", escape, alt("k"), "\u{200e}")
    expect screen_after(process, next).contains("Edit topic") == (gap < 50ms)
  })
}

test "an Esc and a key that both come during a slow save never save the form" with scenarios {
  on_machine(() => {
    process = open("day.json")
    (_, paused) = sim.pause_at_file_operation(
      1,
      1m,
      () => { _ = screen_after(process, "JaUnwanted") },
      _ => {
        for key in [escape, "\r"] {
          process.type_text(key)
          wait(200ms)
        }
      },
    )

    wait(1s)
    expect paused is not none
    expect not saved("day.json").items.any(item => item.title == "Unwanted")
  })
}
