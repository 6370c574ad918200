// agenda [FILE]
//
// Plans the running order of a meeting on the terminal, or prints it with its times.
import cli
import file_changes
import file_details
import io
import screen_io { ScreenIo }
import system { Disk }
import terminal
import unix { FileInfo }
import extra/term_ui as ui
import ./agenda { Agenda }
import ./app { App }
import ./escapes
import ./handout
import ./keyboard
import ./storage
import ./timetable { Timetable }
import ./view

// Plans the running order of a meeting, which is kept in FILE (agenda.json by default).
data Options {
  file: cli.File?,
  out: cli.File?,  // where the w key writes the timed agenda (timed-agenda.txt by default)
  print: Bool,     // print the timed agenda, and don't open the screen
} where not print or out is none, "--print writes to standard output, so it takes no --out"

Options is cli.Cli { file as "FILE", out as "-o --out", print as "-p --print" }

// Only these can write a file, and each has its own claim about when it does.
claim never uses files except [files.read, storage.Record.save, write_handout, save_at_exit]

// How long the program has to finish after a signal such as SIGTERM.
const time_to_stop = 5s

const save_delay = 200ms

type State { app: App, file: storage.Record }

type Failure { message: LogLine }

fn load(path: Path) -> storage.Record {
  storage.load(path) catch e {
    fail Failure {
      message: match e {
        io.Error(problem) => "{problem}"
        storage.Unreadable(problem) => {
          "{path.display()} isn't a valid agenda: {system.unquoted_line(problem.reason)}"
        }
      },
    }
  }
}

fn print_handout(path: Path) {
  loaded = load(path).agenda else fail Failure { message: "there's no agenda in {path.display()}" }
  io.write_stdout(handout.text(Timetable(loaded))) catch e { fail Failure { message: "{e}" } }
}

// Whether saving to either path would replace the same file, on this disk or one that ignores case.
// That file may not exist yet, so the paths are also compared, once their links have been resolved.
fn lead_to_one_file(first: Path, second: Path) -> Bool {
  claim if succeeds and not result {
    io.is_same_file(first, second) returned false
      and any io.is_within(left, right) returned is_within {
        not is_within and destination(first) returned left and destination(second) returned right
      }
  }

  if io.is_same_file(first, second) { return true }
  (one, other) = (destination(first), destination(second))
  io.is_within(one, other) or full_path(one).equals_no_case_ascii(full_path(other))
}

// Returns the file that a save would replace. A link that's denied is one that it wouldn't follow.
fn destination(path: Path) -> Path {
  file_details.resolve_link(path) catch io.Error { reason: :denied, .. } { path }
}

// Returns the absolute path, with its folders' links resolved as far down as they can be opened.
// `io.real_path` won't do, since the file may be missing and the limits don't list its folder.
fn full_path(path: Path) -> Text {
  written = path.display()
  for end in reverse 0..written.size {
    if end > 0 and written[end] != '/' { continue }
    folder = match Disk.open_above(:path(path), end) {
      :ok(opened) => opened
      :failed(:missing | :not_folder | :denied | :invalid) => continue
      :failed(reason) => fail io.error(path, reason)
    }

    return match FileInfo.real_path_of(folder) {
      :ok(real) => without_dots("{real}/{written[end..]}")
      :failed(reason) => fail io.error(path, reason)
    }
  }

  without_dots(written)
}

// Spells /a//b and /a/./b as /a/b.
fn without_dots(path: Str) -> Text {
  "/" + path.split('/').filter(name => name is not "" | ".").join("/")
}

// Returns what to tell the organizer.
fn write_handout(path: Path, out: Path, text: Str) -> Text {
  claim before save_unless_agenda(target, _) { lead_to_one_file(target, path) returned false }
  claim never uses files except [files.read, save_unless_agenda]

  {
    if lead_to_one_file(out, path) { return "Not written: --out names the agenda's own file." }
    if not save_unless_agenda(out, text) { return "Not written: {out.display()} holds an agenda." }
  } catch e {
    return "Not written: {e}"
  }

  "Wrote the timed agenda to {out.display()}."
}

// Returns false if the file holds an agenda. Fails with `changed` if it changes after that look.
fn save_unless_agenda(out: Path, text: Str) -> Bool {
  // No file is replaced unless it was just read, and wouldn't open as an agenda.
  claim before file_changes.Snapshot.replace_if_unchanged(seen, target, _, _) {
    target == out and last file_changes.snapshot(target, _) returned seen and not would_open(seen)
  }

  claim before io.save(target, _, _) {
    target == out
      and ((last file_changes.snapshot(target, _) returned seen and not would_open(seen))
        or (last io.stat(target) returned some(stat) and stat.kind is not :file))
  }

  claim never uses files except [files.read, file_changes.Snapshot.replace_if_unchanged, io.save]

  // A device such as /dev/tty has no contents to lose, and reading it could wait forever.
  if io.stat(out) is some(stat) and stat.kind is not :file {
    io.save(out, text)
    return true
  }

  found = file_changes.snapshot(out)
  if found.bytes is some(bytes) and storage.is_agenda(bytes) { return false }

  // A file that's reached through /dev, as by a redirected /dev/stderr, can only be written
  // directly.
  found.replace_if_unchanged(out, text) catch io.Error { reason: :invalid, .. } {
    io.save(out, text)
  }

  true
}

spec fn would_open(file: file_changes.Snapshot) -> Bool {
  file.bytes is some(bytes) and storage.decode(bytes) returns _
}

// A failure doesn't stop the work. It's shown, and the save is tried again.
fn autosave(path: Path, edit state: State) {
  is_saved = state.file.is_current(state.app.day.agenda)
  is_due = not is_saved or not state.app.warning.is_empty()
  if is_due and ui.every("save", save_delay) {
    state.app.warning.clear()
    if is_saved { return }
    state.file.save(path, state.app.day.agenda) catch e { state.app.warning = "Not saved: {e}" }
  }
}

// Returns the name that it used. The files of earlier rescues are left alone.
fn save_under_new_name(unsaved: Str) -> Path {
  var name: Path = "agenda-unsaved.json", number = 1
  loop {
    io.save_new(name, unsaved) catch io.Error { reason: :exists, .. } {
      number += 1
      name = "agenda-unsaved-{number}.json"
      continue
    }

    return name
  }
}

// Even work that's been saved is looked for, since something else may have removed it since.
// Work that can't go in its own file goes in a new one, or failing that, to standard output.
fn save_at_exit(path: Path, edit state: State) {
  // After any change, it succeeds only once it has found the agenda in the file, or put it there.
  spec plan = (old state).app.day.agenda
  claim if succeeds and (old state).app.was_edited() {
    (last file_changes.snapshot(path, _) returned seen and storage.opens_as(seen.bytes, plan))
      or any file_changes.Snapshot.replace_if_unchanged(_, target, written, _) returned _ {
        target == path and storage.stands_for(written, plan)
      }
  }

  claim if not (old state).app.was_edited() {
    succeeds and storage.Record.save never called and io.save_new never called
  }

  claim if fails { storage.Record.save failed _ }
  claim if fails { io.save_new returned _ or Console.print called }
  claim never uses files except [storage.Record.save, io.save_new]

  // What's rescued is the agenda with all its changes.
  claim before io.save_new(_, written, _) {
    storage.stands_for(written, (old state).app.day.agenda)
  }

  claim before Console.print(printed) { storage.stands_for(printed, (old state).app.day.agenda) }

  // The terminal may be gone, so printing is only for when the disk has refused a new file.
  claim before Console.print(_) {
    any io.save_new(_, _, _) failed refusal { refusal.reason is not :exists }
  }

  if not state.app.was_edited() { return }
  state.file.save(path, state.app.day.agenda) catch e {
    unsaved = storage.encode(state.app.day.agenda)
    rescue = save_under_new_name(unsaved) catch _ {
      Console.print(unsaved)
      fail Failure { message: "can't save the agenda, so it's printed above: {e}" }
    }

    fail Failure { message: "can't save the agenda, so it's in {rescue.display()}: {e}" }
  }
}

fn edit_on_screen(path: Path, out: Path) -> ui.Ending {
  // However the screen ends, there's a last try at saving.
  claim after terminal.full_screen returned _ { save_at_exit called }
  claim after terminal.full_screen failed _ { save_at_exit called }

  file = load(path)
  var state = State { app: App(file.agenda else Agenda.blank()), file }
  options = ui.Options { uses_mouse: false }
  outcome = terminal.full_screen(time_to_stop, screen => with ScreenIo = screen.io() {
    with ScreenIo = escapes.Watched {} {
      with ScreenIo = keyboard.WithoutMarks {} {
        ui.run(edit state, options, (edit draft, edit provider) => with ui.View = edit provider {
          escapes.ignore_unless_alone()
          view.show(edit draft.app, text => write_handout(path, out, text))
          autosave(path, edit draft)
        })
      }
    }
  }) catch e {
    save_at_exit(path, edit state)
    fail Failure { message: "can't use the terminal: {e}" }
  }

  // If a signal stopped the program, it exits by that signal once main has returned.
  (ending, received) = outcome
  if received is some(signal) { Signals.exit_with_signal(signal) }
  save_at_exit(path, edit state)
  ending
}

fn run(options: Options) -> u8 {
  path: Path = if options.file is some(file) { file.path() } else { "agenda.json" }
  if options.print {
    print_handout(path)
    return 0
  }

  out: Path = if options.out is some(file) { file.path() } else { "timed-agenda.txt" }
  match edit_on_screen(path, out) {
    :quit => 0
    :interrupted => 130  // as a shell reports Ctrl-C
  }
}

fn main() -> u8 {
  options = cli.read<Options>("agenda") catch e { return cli.report(e) }
  run(options) catch failure { io.report(1, "agenda: {failure.message}") }
}
