// The command line and the terminal. These tests run the real main on a simulated machine.
import server/scenarios { CommandResult, read_file, run_command, start_command, write_file }
import ./keystrokes { ctrl_c, ctrl_u }
import ./machine { on_machine, open, press, quit, saved, screen_after }
import ./samples { offsite, topic, until }

// Opening a file.

test "the screen opens on the file, and Ctrl-C isn't a success" with scenarios {
  on_machine(() => {
    process = open("day.json")
    press(process, "", "Product offsite")
    process.type_text(ctrl_c)
    expect process.wait_for_exit(10s) == 130
    expect quit(open("")) == 0
  })
}

test "a file that isn't an agenda is left alone" with scenarios {
  on_machine(() => {
    write_file("list.txt", "milk")
    process = start_command("list.txt", has_terminal: true)
    expect process.wait_for_exit(10s) == 1 and read_file("list.txt") == "milk"
    expect run_command("list.txt -p").stderr.contains("isn't a valid agenda")
  })
}

test "a file whose title has a direction mark is refused and left alone" with scenarios {
  on_machine(() => {
    marked = offsite.replace("Welcome", "\u{200e}Welcome")
    write_file("day.json", marked)
    expect start_command("day.json", has_terminal: true).wait_for_exit(10s) == 1
    expect scenarios.read_file_bytes("day.json") == marked
  })
}

test "a file that can't be read isn't taken for a blank agenda" with scenarios {
  on_machine(() => {
    write_file("plans/day.json", offsite)
    process = start_command("plans", has_terminal: true)
    expect process.wait_for_exit(10s) == 1 and not process.terminal_output().contains("q quit")
  })
}

// The terminal.

test "it says so if there's no terminal" with scenarios {
  on_machine(() => {
    result = run_command("day.json")
    expect result.exit_code == 1 and result.stderr.contains("can't use the terminal")
  })
}

test "the terminal is put back after SIGTERM" with scenarios {
  on_machine(() => {
    process = open("day.json")
    process.signal(:term)
    expect process.wait_for_exit(10s) == 143 and process.terminal_output().contains("\x1b[?1049l")
  })
}

// Printing.

test "--print writes the timed agenda" with scenarios {
  on_machine(() => {
    printed = run_command("day.json --print")
    expect printed.exit_code == 0 and printed.stdout.contains("12:30–13:30  Lunch (60 min)\n")
    expect run_command("--print")
      == CommandResult { exit_code: 1, stderr: "agenda: there's no agenda in agenda.json\n" }
  })
}

test "the example in README.md goes as it says" with scenarios {
  on_machine(() => {
    process = open("planning.json")
    process.type_text("m{ctrl_u}Planning day\t\t{ctrl_u}14:30\r")
    process.type_text("aGoals\t2h\t90\t1\raBudget\t90\t60\t2\raHiring\t60\t45\r")
    crowded = screen_after(process, "fLunch\t12:00\t1h\r")
    expect crowded.starts_with("""
       Planning day                                                       09:00–14:30
       Time         Min   Item                       Pri  Length
      ─────────────────── 09:00–12:00: 180 min, but needs at least 195 ───────────────
       09:00–11:00  120   Goals                      P1   90 ━━━━━━● 120   ideal
       11:00–12:00   60   Budget                     P2   60 ●────── 90    shortest
                          Hiring                     P3   45 ······· 60    doesn't fit
       12:00–13:00   60   ◆ Lunch                                          fixed
      ─────────────────── 13:00–14:30: 90 min, 90 to spare ───────────────────────────
       13:00–14:30   90   Free time
      """)
    expect crowded.contains("\n T finds room for 1. P parks 1 topic that doesn't fit: Hiring\n")

    press(process, "T", "Moved Hiring to 13:00.")
    expect quit(process) == 0
    expect run_command("planning.json --print").stdout == """
      Planning day
      09:00–14:30

      09:00–11:00  Goals (120 min)
      11:00–12:00  Budget (60 min)
      12:00–13:00  Lunch (60 min)
      13:00–14:00  Hiring (60 min)
      14:00–14:30  Free time (30 min)

      """
  })
}

test "--print gives every line of the sample day" with scenarios {
  on_machine(() => {
    expect run_command("day.json --print").stdout == """
      Product offsite
      09:00–17:00

      09:00–09:10  Welcome (10 min)
      09:10–11:50  Strategy (160 min)
      09:10–09:50    Last year in review (40 min)
      09:50–11:05    Next year's goals (75 min)
      11:05–11:50    Pricing (45 min)
      11:50–12:05  Coffee (15 min)
      12:05–12:30  Hiring plan (25 min)
      12:30–13:30  Lunch (60 min)
      13:30–15:00  Product (90 min)
      13:30–14:30    Roadmap (60 min)
      14:30–15:00    Demos (30 min)
      15:00–15:30  Guest call: Dr. Okafor (30 min)
      15:30–16:00  Office move (30 min)
      16:00–16:40  Decisions and owners (40 min)
      16:40–17:00  Free time (20 min)

      No time for:
      - Support backlog (Product)

      """
  })
}

test "--print refuses a file whose fixed items are out of order, and says which" with scenarios {
  on_machine(() => {
    write_file("day.json", concat([
      `{"meeting": {"title": "Day", "start": 540, "end": 1020}, "items": [`,
      `{"title": "Lunch", "kind": {"fixed": {"start": 750, "minutes": 60}}},`,
      `{"title": "Call", "kind": {"fixed": {"start": 600, "minutes": 30}}}]}`,
    ]))

    reason = "“Lunch” can't come before “Call”, which starts earlier."
    expect run_command("day.json --print") == CommandResult {
      exit_code: 1,
      stderr: "agenda: \"day.json\" isn't a valid agenda: {reason}\n",
    }
  })
}

test "the board, v, w and --print round alike, and the file isn't rounded" with scenarios {
  on_machine(() => {
    (budget, legal) = (topic("Budget", 12, 33), topic("Legal", 8, 41))
    plan = until(samples.at(9, 50), [budget, legal])
    write_file("day.json", storage.encode(until(plan.meeting.end, [legal, budget])))
    process = open("day.json")
    press(process, "J", "09:00–09:25   25   Budget")
    press(process, "", "09:25–09:50   25   Legal")
    press(process, "v", "09:00–09:25  Budget (25 min)\n 09:25–09:50  Legal (25 min)")
    press(process, "w", "Wrote the timed agenda")
    expect quit(process) == 0

    printed = run_command("day.json --print").stdout
    expect printed.ends_with("\n\n09:00–09:25  Budget (25 min)\n09:25–09:50  Legal (25 min)\n")
    expect read_file("timed-agenda.txt") == printed
    expect saved("day.json") == plan
  })
}
