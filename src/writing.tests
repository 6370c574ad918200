// The w key: what it writes, and which files it may replace.
import sim
import system
import server/scenarios { read_file, run_command, wait, write_file }
import ./agenda { Agenda }
import ./machine {
  first_title, ignore_case, link, make_unreadable, on_machine, open, press, quit, screen,
  screen_after,
}
import ./samples { Sketch, offsite, sketched }
import ./storage

// What it writes, and where.

test "w writes what --print prints" with scenarios {
  on_machine(() => {
    printed = run_command("day.json --print").stdout
    press(open("day.json"), "w", "Wrote the timed agenda to timed-agenda.txt.")
    press(open("day.json --out mail.txt"), "w", "Wrote the timed agenda to mail.txt.")
    expect read_file("timed-agenda.txt") == printed and read_file("mail.txt") == printed
    expect run_command("day.json --print --out mail.txt").exit_code == 2
  })
}

test "w writes the latest changes, and the topics that have no time" with scenarios {
  on_machine(() => {
    process = open("day.json")
    press(process, "pw", "Wrote the timed agenda")
    expect quit(process) == 0
    written = read_file("timed-agenda.txt") else ""
    expect written == run_command("day.json --print").stdout
    expect written.ends_with("No time for:\n- Support backlog (Product)\n\nParked:\n- Welcome\n")
  })
}

test "w writes through a link to any other file, even a new one" with scenarios {
  on_machine(() => {
    link("link", to: "mail.txt")
    press(open("day.json --out link"), "w", "Wrote the timed agenda to link.")
    expect read_file("mail.txt") == run_command("day.json --print").stdout
  })
}

test "w writes to a device" with scenarios {
  on_machine(() => {
    press(open("day.json --out /dev/null"), "w", "Wrote the timed agenda to /dev/null.")
  })
}

test "w works even where the agenda can't be saved" with scenarios {
  on_machine(() => {
    process = open("nowhere/day.json")
    press(process, "aFirst\r", "Not saved")
    press(process, "w", "Wrote the timed agenda")
    expect quit(process) == 1 and first_title("agenda-unsaved.json") == "First"
  })
}

test "w works while the agenda's link leads to a folder that's out of reach" with scenarios {
  on_machine(() => {
    link("link", to: "unplugged/day.json")
    press(open("link"), "w", "Wrote the timed agenda")
  })
}

// It never replaces the agenda's own file, by any name.

test "w says when it can't write, and never replaces the agenda's own file" with scenarios {
  on_machine(() => {
    press(open("day.json --out ./day.json"), "w", "Not written")
    press(open("new.json --out new.json"), "w", "Not written")
    press(open("new.json --out ./new.json"), "w", "Not written")
    press(open("day.json --out nowhere/mail.txt"), "w", "Not written")
    expect first_title("day.json") == "Welcome" and read_file("new.json") is none
  })
}

test "w knows the agenda's file by any of its names, whether or not it exists yet" with scenarios {
  on_machine(() => {
    link("link", to: "plan.json")
    link("link-to-link", to: "link")
    link("folder", to: ".")
    before: Text? = if each(false, true) { storage.encode(Agenda.blank()) } else { none }
    if before is some(contents) { write_file("plan.json", contents) }

    names = ["plan.json", "link", "link-to-link", "folder/plan.json", "folder/link"]
    process = open("{each(names)} --out {each(names)}")
    press(process, "w", "Not written: --out names the agenda's own file.")
    expect quit(process) == 0 and read_file("plan.json") == before
  })
}

test "w takes NEW.json for new.json on every disk, but not NEW.txt" with scenarios {
  on_machine(() => {
    ignore_case(each(true, false))
    process = open("new.json --out NEW.json")
    press(process, "w", "Not written: --out names the agenda's own file.")
    expect quit(process) == 0 and read_file("new.json") is none and read_file("NEW.json") is none
    press(open("new.json --out NEW.txt"), "w", "Wrote the timed agenda to NEW.txt.")
    expect read_file("NEW.txt") == "Meeting\n09:00–17:00\n\n09:00–17:00  Free time (480 min)\n"
  })
}

test "only the letters A to Z are compared without their case" with scenarios {
  on_machine(() => {
    press(open("été.json --out Été.json"), "w", "Wrote the timed agenda to Été.json.")
    press(open("été.json --out éTé.json"), "w", "Not written: --out names the agenda's own file.")
  })
}

// Ways to name a file, each with where it leads, in small letters. There's no folder named gone.
const path_spellings: List<(Text, Text)> = [
  ("plans/new.json", "plans/new.json"),
  ("/here/plans/NEW.json", "plans/new.json"),
  ("./PLANS//New.json", "plans/new.json"),
  ("folder/new.JSON", "plans/new.json"),
  ("plans/../link", "plans/new.json"),
  ("plans/NEW.txt", "plans/new.txt"),
  ("NEW.json", "new.json"),
  ("folder/gone/new.json", "plans/gone/new.json"),
  ("/here/plans/GONE/./new.json", "plans/gone/new.json"),
]

test "w refuses exactly when the two paths lead to one place, apart from case" with scenarios {
  set_time_limit(120s)
  on_machine(() => {
    ignore_case(each(true, false))
    write_file("plans/day.json", offsite)
    link("folder", to: "plans")
    link("link", to: "folder/nEw.json")
    if each(false, true) { write_file("plans/new.json", offsite) }

    (file, file_place) = each(path_spellings)
    (out, out_place) = each(path_spellings)
    process = open("{file} --out {out}")
    is_refused =
      screen_after(process, "w").contains("Not written: --out names the agenda's own file.")
    expect is_refused == (file_place == out_place)
  })
}

// It never replaces another agenda.

test "w leaves another meeting's agenda alone, even through a link" with scenarios {
  on_machine(() => {
    write_file("may.json", offsite)
    link("link.txt", to: "may.json")
    out = each("may.json", "./may.json", "link.txt")
    process = open("day.json --out {out}")
    press(process, "w", "Not written: {out} holds an agenda.")
    expect quit(process) == 0
    expect scenarios.read_file_bytes(each("may.json", "day.json")) == copy offsite
  })
}

test "w goes by what the file holds when it's pressed" with scenarios {
  on_machine(() => {
    process = open("day.json")
    press(process, "w", "Wrote the timed agenda to timed-agenda.txt.")
    expect read_file("timed-agenda.txt") == run_command("day.json --print").stdout
    write_file("timed-agenda.txt", offsite)
    press(process, "w", "Not written: timed-agenda.txt holds an agenda.")
    expect scenarios.read_file_bytes("timed-agenda.txt") == copy offsite
  })
}

test "w replaces a file that isn't an agenda, without asking" with scenarios {
  on_machine(() => {
    printed = run_command("day.json --print").stdout
    write_file("notes.json", each("", "\{}", "{printed}Bring a pen.\n"))
    press(open("day.json --out notes.json"), "w", "Wrote the timed agenda to notes.json.")
    expect read_file("notes.json") == printed
  })
}

// What may have become of an agenda's file. Some of these still open, and some don't.
type Wear = as_saved | one_line | padded | byte_order_mark | cut_short | unknown_field

fn worn(saved: Str, wear: Wear) -> Text {
  match wear {
    :as_saved => saved
    :one_line => saved.replace("\n", "")
    :padded => "\r\n {saved}\n\n"
    :byte_order_mark => "\u{feff}{saved}"
    :cut_short => saved.first_bytes(saved.size / 2)
    :unknown_field => saved.replace(`"items"`, `"room": 4, "items"`)
  }
}

test "w replaces exactly the files that don't open as an agenda" (
  sketches: List<Sketch>,
  wear: Wear,
  name_choice: u8,
  is_linked: Bool,
) with scenarios {
  names = ["may.json", "timed-agenda.txt", "agenda-unsaved.json", "agenda.json", "old/May"]
  name = names[Int(name_choice) % names.size]
  contents = worn(storage.encode(sketched(sketches)), wear)
  on_machine(() => {
    write_file(name, contents)
    link("link", to: system.any_path(name))
    out = if is_linked { "link" } else { name }
    opens = run_command("{out} --print").exit_code == 0
    process = open("day.json --out {out}")
    press(process, "w", if opens { "Not written: {out} holds an agenda." } else { "Wrote the" })
    expect read_file(name) == if opens { contents } else { run_command("day.json --print").stdout }
  })
}

test "w leaves a file that it can't read, and says why" with scenarios {
  on_machine(() => {
    write_file("may.json", offsite)
    make_unreadable("may.json")
    press(open("day.json --out may.json"), "w", `Not written: "may.json": access is denied`)
    expect scenarios.read_file_bytes("may.json") == copy offsite
  })
}

test "w doesn't replace an agenda that another copy saves at the same time" with scenarios {
  on_machine(() => {
    writer = open("day.json --out may.json")
    other = open("may.json")
    other.type_text("aMay\r")
    wait(Duration.from_ms(each(190..=210)))
    _ = screen_after(writer, "w")
    expect first_title(if quit(other) == 0 { "may.json" } else { "agenda-unsaved.json" }) == "May"
  })
}

// A program that takes no turns can still slip in between that last look and the rename.
test "w looks again before it replaces a file, in case an agenda was copied there" with scenarios {
  on_machine(() => {
    process = open("day.json")
    var late_refusals = 0
    for operation in 1..=30 {
      write_file("timed-agenda.txt", "notes")
      _ = sim.pause_at_file_operation(
        operation,
        1m,
        () => { _ = screen_after(process, "w") },
        _ => write_file("timed-agenda.txt", offsite),
      )

      if screen(process).contains(`Not written: "timed-agenda.txt": `) {
        expect scenarios.read_file_bytes("timed-agenda.txt") == copy offsite
        late_refusals += 1
      }
    }

    expect late_refusals > 0
  })
}
