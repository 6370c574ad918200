// What the program makes of direction marks, and of keys that are held with Alt.
import sim
import server/scenarios { read_file, run_command, wait, write_file }
import ./keystrokes {
  alt, backspace, ctrl_u, ctrl_underscore, ctrl_w, delete, end, escape, home, left, pasted,
}
import ./machine { first_title, on_machine, open, press, quit, saved, screen, screen_after }
import ./samples { offsite, topic }
import ./storage

// Direction marks.

fn is_listed(code: Int) -> Bool {
  code is 0x61c | 0x200e | 0x200f | 0x202a..=0x202e | 0x2066..=0x2069
}

test "of all the characters, just the twelve marks are removed" {
  var all = "", others = ""
  for code in 0..=0x10ffff {
    char = Char.of(u32(code)) else continue
    all.push_char(char)
    if not is_listed(code) { others.push_char(char) }
  }

  expect Marks.remove(all.bytes) == others.bytes
}

test "it makes no difference where the input is split" {
  input = "\u{202a}a–\u{61c}\u{200e}ب😀\u{2069}".bytes
  first = each(0..=input.size)
  second = each(first..=input.size)
  pieces = [input[..first], input[first..second], input[second..]]
  expect pieces.flat_map(piece => Marks.remove(piece)) == "a–ب😀".bytes
}

test "a mark that arrives a byte at a time is still left out" with scenarios {
  on_machine(() => {
    process = open("new.json")
    for byte in "aQ\u{200e}3–\r".bytes {
      process.type_bytes([byte])
      wait(300ms)
    }

    expect quit(process) == 0 and first_title("new.json") == "Q3–"
  })
}

test "a pasted title is taken as it looks" with scenarios {
  on_machine(() => {
    process = open("new.json")
    press(process, "a{pasted("\u{202a}Q3 \u{200e} budget\u{202c}")}\r", "Everything fits.")
    expect quit(process) == 0 and first_title("new.json") == "Q3 budget"
    expect run_command("new.json --print").stdout.contains("\n09:00–09:30  Q3 budget (30 min)\n")
  })
}

test "a time and a length are taken as they look" with scenarios {
  on_machine(() => {
    process = open("new.json")
    (start, length) = ("\u{200e}12:30\u{200e}", "6\u{200f}0")
    entered = each("{start}\t{length}", "{pasted(start)}\t{pasted(length)}")
    press(process, "fLunch\t{entered}\r", "Everything fits.")
    expect quit(process) == 0
    expect run_command("new.json --print").stdout.contains("\n12:30–13:30  Lunch (60 min)\n")
  })
}

test "a field with only a direction mark is blank" with scenarios {
  on_machine(() => {
    process = open("new.json")
    press(process, "a{pasted("\u{200e}")}\r", "It needs a title.")
    press(process, "Demos\t{pasted("\u{200e}")}\r", "Everything fits.")
    expect quit(process) == 0
    expect saved("new.json").items == [topic("Demos", 15, 30)]
  })
}

const twelve_marks =
  "\u{61c}\u{200e}\u{200f}\u{202a}\u{202b}\u{202c}\u{202d}\u{202e}\u{2066}\u{2067}\u{2068}\u{2069}"

// Some of these share their first bytes with a direction mark.
const answers: List<Text> = ["", " ", "2", "45", "11:30", "A  B", "ب–日\u{200d}", "Z\n"]

const editing_keys: List<Text> = [
  "\t",
  "\r",
  backspace,
  delete,
  left,
  home,
  ctrl_w,
  ctrl_underscore,
]

// An answer that's typed or pasted, and the key after it. Its numbers are folded into range.
data Stroke { answer: u8, is_pasted: Bool, marks: List<(u8, u8)>, key: u8 }
type FewStrokes = List<Stroke> where it.size <= 12

fn Stroke.keys(self, has_marks: Bool) -> Text {
  var chars = answers[Int(@answer) % answers.size].char_list()
  marks = twelve_marks.char_list()
  if has_marks {
    for (at, mark) in @marks {
      chars.insert(Int(at) % (chars.size + 1), marks[Int(mark) % marks.size])
    }
  }

  text = Text.from_chars(chars)
  (if @is_pasted { pasted(text) } else { text }) + editing_keys[Int(@key) % editing_keys.size]
}

test "any form gives the same result with direction marks as without them" (
  form_choice: u8,
  strokes: FewStrokes,
) with scenarios {
  set_time_limit(120s)
  opening = ["a", "s", "f", "m", "e"][Int(form_choice) % 5]
  on_machine(() => {
    write_file("marked.json", offsite)
    (plain, marked) = (open("day.json"), open("marked.json"))
    plain.type_text(opening + strokes.map(stroke => stroke.keys(false)).join(""))
    marked.type_text(opening + strokes.map(stroke => stroke.keys(true)).join(""))
    for keys in ["", "\r"] {
      for process in [plain, marked] { process.type_text(keys) }
      wait(1s)
      expect screen(marked) == screen(plain) and read_file("marked.json") == read_file("day.json")
    }
  })
}

// Alt keys.

test "Alt-Backspace in a form cuts a word, and changes nothing else" with scenarios {
  on_machine(() => {
    process = open("day.json")
    press(process, "jjjjjj\r{alt(backspace)}budget\r", "Hiring budget")
    expect quit(process) == 0
    expect saved("day.json") == storage.decode(offsite.replace("Hiring plan", "Hiring budget"))
  })
}

test "in a form, Alt-B and Alt-F move by a word, and Alt-D cuts one" with scenarios {
  on_machine(() => {
    process = open("new.json")
    press(process, "aBudget review{alt("b")}{alt("d")}plan{home}{alt("f")}s\r", "Everything fits.")
    expect quit(process) == 0 and saved("new.json").items == [topic("Budgets plan", 15, 30)]
  })
}

test "Alt keys leave a form open with its text, and Esc alone closes it" with scenarios {
  on_machine(() => {
    process = open("day.json")
    board = screen(process)
    form = screen_after(process, "aBudget review")
    expect form.contains("Budget review")
    for key in ["b", "f", "\r"] { expect screen_after(process, alt(key)) == form }
    expect screen_after(process, escape) == board
  })
}

test "Alt-D deletes nothing on the board, in the list of t or in a form" with scenarios {
  on_machine(() => {
    process = open("day.json")
    before = screen_after(process, each("", "t", "\r"))
    expect screen_after(process, alt("d")) == before
    expect scenarios.read_file_bytes("day.json") == copy offsite
  })
}

// Every key that's one byte, Esc among them, some that are longer, and the named keys in both of
// the ways that terminals send them with Alt.
fn alt_keys() -> List<Text> {
  var keys = List.filled_by(128, code => "{Char(u8(code))}") + ["é", "日", "\u{200e}"]
  var modified = List<Text>()
  for letter in "ABCDFHZ".chars {
    keys += ["\x1b[{letter}", "\x1b[1;2{letter}"]
    modified += ["\x1b[1;3{letter}", "\x1b[1;4{letter}"]
  }

  for letter in "ABCDFHMP".chars { keys.push("\x1bO{letter}") }
  for number in 1..=8 {
    keys.push("\x1b[{number}~")
    modified.push("\x1b[{number};3~")
  }

  keys.map(key => alt(key)) + modified
}

test "outside a form, no Alt key does anything" with scenarios {
  set_time_limit(120s)
  on_machine(() => {
    // The long title lets the page of v scroll.
    write_file("day.json", offsite.replace("Welcome", "Welcome, all! ".repeat(20).trim()))
    process = open("day.json")
    file = read_file("day.json")
    before = screen_after(process, each("jjju", "jjjt", "jjjtk", "v", "?"))
    for key in alt_keys() { expect (key, screen_after(process, key)) == (key, before) }
    expect read_file("day.json") == file and read_file("timed-agenda.txt") is none
    expect screen_after(process, escape) != before
  })
}

test "in a form, no Alt key closes it, leaves its field or changes the agenda" with scenarios {
  set_time_limit(120s)
  on_machine(() => {
    process = open("day.json")
    process.type_text(each("a", "s", "f", "m", "e"))
    for key in alt_keys() {
      expect (key, screen_after(process, key).contains("Esc cancel")) == (key, true)

      // End and Ctrl-U clear the field, whatever the key did to its text.
      expect (key, screen_after(process, "{end}{ctrl_u}Mine").contains("Title     Mine "))
        == (key, true)
      expect screen(process).count("Mine") == 1
    }

    expect scenarios.read_file_bytes("day.json") == copy offsite
  })
}

test "an Esc counts as Alt only if the next key follows within 50 ms" with scenarios {
  on_machine(() => {
    process = open("day.json")
    press(process, "Je", "Edit topic")
    wait(each(0ms, 170ms, 1s))  // The save that's due may come between the two.
    gap = each(1ms, 45ms, 55ms)
    process.type_text(escape)
    wait(gap)
    next = each("k", escape, alt("k"), "\u{200e}")
    expect screen_after(process, next).contains("Edit topic") == (gap < 50ms)
  })
}

test "an Esc and a key that both come during a slow save never save the form" with scenarios {
  on_machine(() => {
    process = open("day.json")
    (_, paused) = sim.pause_at_file_operation(
      1,
      1m,
      () => { _ = screen_after(process, "JaUnwanted") },
      _ => {
        for key in [escape, "\r"] {
          process.type_text(key)
          wait(200ms)
        }
      },
    )

    wait(1s)
    expect paused is not none
    expect not saved("day.json").items.any(item => item.title == "Unwanted")
  })
}
