// These tests run the real main on a simulated machine, where waiting takes no time.
import extra/tui
import server/scenarios {
  CommandResult, HostProcess, becomes_true, read_file, run_command, start_command, write_file,
}

const offsite: [u8] = embed "../examples/offsite.json"

fn on_machine(scene: fn()) {
  scenarios.run(main, autostart: false, files: [("day.json", offsite)], scene)
}

fn screen(process: HostProcess) -> Text {
  var pane = tui.Pane.new(80, 24, 0)
  _ = pane.push(process.terminal_output().bytes)
  pane.frame(0).text()
}

// Types the keys, and waits for the screen to show the text.
fn press(process: HostProcess, keys: Str, expected: Str) {
  process.type_text(keys)
  expect becomes_true(2s, () => screen(process).contains(expected))
}

fn open(arguments: Str) -> HostProcess {
  process = start_command(arguments, has_terminal: true)
  press(process, "", "quit")
  process
}

fn quit(process: HostProcess) -> Int? {
  process.type_text("q")
  process.wait_for_exit(10s)
}

test "--print writes the timed agenda" with scenarios {
  on_machine(() => {
    printed = run_command("day.json --print")
    expect printed.exit_code == 0 and printed.stdout.contains("12:30–13:30  Lunch (60 min)\n")
    expect run_command("--print")
      == CommandResult { exit_code: 1, stderr: "agenda: there's no agenda in agenda.json\n" }
  })
}

test "the screen opens on the file, and Ctrl-C isn't a success" with scenarios {
  on_machine(() => {
    process = open("day.json")
    press(process, "", "Product offsite")
    process.type_text("\x03")
    expect process.wait_for_exit(10s) == 130
    expect quit(open("")) == 0
  })
}

test "a file that isn't an agenda is left alone" with scenarios {
  on_machine(() => {
    write_file("list.txt", "milk")
    process = start_command("list.txt", has_terminal: true)
    expect process.wait_for_exit(10s) == 1 and read_file("list.txt") == "milk"
    expect run_command("list.txt -p").stderr.contains("isn't a valid agenda")
  })
}

test "it says so if there's no terminal" with scenarios {
  on_machine(() => {
    result = run_command("day.json")
    expect result.exit_code == 1 and result.stderr.contains("can't use the terminal")
  })
}

test "the terminal is put back after SIGTERM" with scenarios {
  on_machine(() => {
    process = open("day.json")
    process.signal(:term)
    expect process.wait_for_exit(10s) == 143 and process.terminal_output().contains("\x1b[?1049l")
  })
}
