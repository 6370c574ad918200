// Types into the built program, PROGRAM, on a terminal of its own, and checks what it draws.
import exec
import file_details
import io
import net
import settings
import tasks
import extra/tui

// Plays the program's output on `screen`, which is a terminal emulator, until that shows `text`.
fn wait_for(terminal: net.Conn, edit screen: tui.Pane, text: Str) {
  while not screen.frame(0).text().contains(text) {
    output = tasks.limit_waits(10s, () => terminal.next()) catch _ { none }
    _ = screen.push(output else panic("it didn't show {text}, but {screen.frame(0).text()}"))
  }
}

// Runs the program on agenda.json. Each step is keys to type, and text that they should bring up.
fn converse(steps: [(Str, Str)]) { converse_with("{program()}", :default, steps) }

fn program() -> Path { settings.path("PROGRAM") else panic("PROGRAM isn't set") }

fn converse_with(command: exec.Command, error: exec.Stdio, steps: [(Str, Str)]) {
  if exit_code_after(command, error, steps, () => {}) != 0 { panic("it didn't end cleanly") }
}

fn exit_code_after(
  command: exec.Command,
  error: exec.Stdio,
  steps: [(Str, Str)],
  before_quitting: fn() fails io.Error,
) -> Int {
  options = exec.Start {
    input: :terminal,
    output: :terminal,
    error,
    rows: 24,
    columns: 80,
    input_permit: exec.any_input(),
  }

  :started(child) = exec.start(command, options) else panic("it didn't start")
  terminal = Exec.stream(child, :input) else panic("it has no terminal")
  var screen = tui.Pane.new(80, 24, 0)
  wait_for(terminal, edit screen, "q quit")
  for (keys, expected) in steps {
    terminal.add(keys.bytes)
    wait_for(terminal, edit screen, expected)
  }

  before_quitting()
  terminal.add("q".bytes)

  // Read to the end, since it can't end while the terminal's buffer is full.
  while tasks.limit_waits(10s, () => terminal.next()) is not none {}
  :exited(code) = exec.wait_for_end(child) else panic("it was killed")
  code
}

// The paths are resolved on a real disk here, where the limits don't let it read their folder.
fn refuse_the_agenda_in_capitals() {
  file_details.make_symlink("AGENDA.json", "timed-agenda.txt")
  converse([("w", "Not written: --out names the agenda's own file.")])
  io.remove("timed-agenda.txt")
  if io.exists("AGENDA.json") or io.exists("agenda.json") { panic("it wrote a file") }
}

fn write_to_a_redirected_stream() {
  converse_with("{program()} --out /dev/stderr", :file("mail.txt", :truncate), [
    ("w", "Wrote the timed agenda"),
  ])
  if not io.read_text("mail.txt").contains("Free time (480 min)") { panic("it wrote nothing") }
}

fn quit_after_a_pipe_replaces_the_file() {
  code = exit_code_after("{program()} piped.json", :default, [("aBudget\r", "09:00–09:30")], () => {
    while not io.exists("piped.json") { _ = tasks.sleep(50ms) }
    io.remove("piped.json")
    file_details.make_pipe("piped.json", 0o600)
  })

  if code != 1 or not io.read_text("agenda-unsaved.json").contains("Budget") {
    panic("it lost Budget")
  }
}

fn plan_a_day_in_two_sittings() {
  converse([
    ("aGoals\t3h\t2h\t1\r", "09:00–12:00"),
    ("aBudget\t2h\t100\r", "12:00–14:00"),
    ("fLunch\t12:30\t1h\r", "P parks 1 topic that doesn't fit: Budget"),
  ])

  converse([("jJ", "Everything fits."), ("w", "Wrote the timed agenda")])
  expected = """
    Meeting
    09:00–17:00

    09:00–12:00  Goals (180 min)
    12:00–12:30  Free time (30 min)
    12:30–13:30  Lunch (60 min)
    13:30–15:30  Budget (120 min)
    15:30–17:00  Free time (90 min)

    """

  written = io.read_text("timed-agenda.txt")
  if written != expected { panic("it wrote {written}") }
}

fn topic_json(number: Int, shortest: Int) -> Text {
  lengths = "\"shortest\":{shortest},\"ideal\":1440,\"priority\":3"
  "\{\"title\":\"T{number}\",\"kind\":\{\"topic\":\{{lengths}}}}"
}

fn save_huge_day(items: [Text]) {
  meeting = `{"title":"Huge","start":0,"end":1440}`
  io.save("agenda.json", "\{\"meeting\":{meeting},\"items\":[{items.join(",")}]}")
}

// There's no limit on topics, and this is far more than any meeting has. The 720 that fit share the
// other half of the day a minute at a time, which is the slowest case.
fn plan_a_huge_day() {
  save_huge_day(
    List.filled_by(20_000, number => topic_json(number, if number < 720 { 1 } else { 1440 }))
  )
  converse([("J", "00:00–00:02    2   T1 "), ("P", "Parked 19,280 topics.")])
}

// No day has more stretches to choose from, and every topic is weighed against each of them.
fn find_room_in_a_huge_day() {
  calls = List.filled_by(720, number => {
    "\{\"title\":\"Call\",\"kind\":\{\"fixed\":\{\"start\":{2 * number},\"minutes\":1}}}"
  })

  save_huge_day(List.filled_by(20_000, number => topic_json(number, 1)) + calls)
  converse([
    ("", "T finds room for 720. P parks 20,000 topics"),
    ("t", "00:01–00:02  gets 1 min, others lose 0"),
    ("\x1b[F", "23:59–24:00  gets 1 min, others lose 0"),
    ("\r", "23:59–24:00    1   T0 "),
    ("T", "Moved 719 topics. No room for 19,280 topics."),
    ("k", " P parks 19,280 topics"),
    ("u", "T finds room for 719. P parks 19,999 topics"),
  ])
}

fn main() {
  refuse_the_agenda_in_capitals()
  write_to_a_redirected_stream()
  quit_after_a_pipe_replaces_the_file()
  plan_a_day_in_two_sittings()
  plan_a_huge_day()
  find_room_in_a_huge_day()
}
