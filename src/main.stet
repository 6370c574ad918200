// agenda [FILE]
//
// Plans the running order of a meeting on the terminal, or prints it with its times.
import cli
import file_changes
import io
import screen_io { ScreenIo }
import system
import terminal
import extra/term_ui as ui
import ./agenda { Agenda }
import ./app { App }
import ./escapes
import ./handout
import ./keyboard
import ./storage
import ./timetable { Timetable }
import ./view

// Plans the running order of a meeting, which is kept in FILE (agenda.json by default).
data Options {
  file: cli.File?,
  out: cli.File?,  // where the w key writes the timed agenda (timed-agenda.txt by default)
  print: Bool,     // print the timed agenda, and don't open the screen
} where not print or out is none, "--print writes to standard output, so it takes no --out"

Options is cli.Cli { file as "FILE", out as "-o --out", print as "-p --print" }

// Only these can write a file, and each has its own claim about when it does.
claim never uses files except [files.read, storage.Record.save, handout.write, save_at_exit]

// How long the program has to finish after a signal such as SIGTERM.
const time_to_stop = 5s

const save_delay = 200ms

type State { app: App, file: storage.Record }

type Failure { message: LogLine }

fn load(path: Path) -> storage.Record {
  storage.load(path) catch e {
    fail Failure {
      message: match e {
        io.Error(problem) => "{problem}"
        storage.Unreadable(problem) => {
          "{path.display()} isn't a valid agenda: {system.unquoted_line(problem.reason)}"
        }
      },
    }
  }
}

fn print_handout(path: Path) {
  loaded = load(path).agenda else fail Failure { message: "there's no agenda in {path.display()}" }
  io.write_stdout(handout.text(Timetable(loaded))) catch e { fail Failure { message: "{e}" } }
}

// A failure doesn't stop the work. It's shown, and the save is tried again.
fn autosave(path: Path, edit state: State) {
  is_saved = state.file.is_current(state.app.day.agenda)
  is_due = not is_saved or not state.app.warning.is_empty()
  if is_due and ui.every("save", save_delay) {
    state.app.warning.clear()
    if is_saved { return }
    state.file.save(path, state.app.day.agenda) catch e { state.app.warning = "Not saved: {e}" }
  }
}

// Returns the name that it used. The files of earlier rescues are left alone.
fn save_under_new_name(unsaved: Str) -> Path {
  var name: Path = "agenda-unsaved.json", number = 1
  loop {
    io.save_new(name, unsaved) catch io.Error { reason: :exists, .. } {
      number += 1
      name = "agenda-unsaved-{number}.json"
      continue
    }

    return name
  }
}

// Even work that's been saved is looked for, since something else may have removed it since.
// Work that can't go in its own file goes in a new one, or failing that, to standard output.
fn save_at_exit(path: Path, edit state: State) {
  // After any change, it succeeds only once it has found the agenda in the file, or put it there.
  spec plan = (old state).app.day.agenda
  claim if succeeds and (old state).app.was_edited() {
    (last file_changes.snapshot(path, _) returned seen and storage.opens_as(seen.bytes, plan))
      or any file_changes.Snapshot.replace_if_unchanged(_, target, written, _) returned _ {
        target == path and storage.stands_for(written, plan)
      }
  }

  claim if not (old state).app.was_edited() {
    succeeds and storage.Record.save never called and io.save_new never called
  }

  claim if fails { storage.Record.save failed _ }
  claim if fails { io.save_new returned _ or Console.print called }
  claim never uses files except [storage.Record.save, io.save_new]

  // What's rescued is the agenda with all its changes.
  claim before io.save_new(_, written, _) {
    storage.stands_for(written, (old state).app.day.agenda)
  }

  claim before Console.print(printed) { storage.stands_for(printed, (old state).app.day.agenda) }

  // The terminal may be gone, so printing is only for when the disk has refused a new file.
  claim before Console.print(_) {
    any io.save_new(_, _, _) failed refusal { refusal.reason is not :exists }
  }

  if not state.app.was_edited() { return }
  state.file.save(path, state.app.day.agenda) catch e {
    unsaved = storage.encode(state.app.day.agenda)
    rescue = save_under_new_name(unsaved) catch _ {
      Console.print(unsaved)
      fail Failure { message: "can't save the agenda, so it's printed above: {e}" }
    }

    fail Failure { message: "can't save the agenda, so it's in {rescue.display()}: {e}" }
  }
}

fn edit_on_screen(path: Path, out: Path) -> ui.Ending {
  // However the screen ends, there's a last try at saving.
  claim after terminal.full_screen returned _ { save_at_exit called }
  claim after terminal.full_screen failed _ { save_at_exit called }

  file = load(path)
  var state = State { app: App(file.agenda else Agenda.blank()), file }
  options = ui.Options { uses_mouse: false }
  outcome = terminal.full_screen(time_to_stop, screen => with ScreenIo = screen.io() {
    with ScreenIo = escapes.Watched {} {
      with ScreenIo = keyboard.WithoutMarks {} {
        ui.run(edit state, options, (edit draft, edit provider) => with ui.View = edit provider {
          escapes.ignore_unless_alone()
          view.show(edit draft.app, text => handout.write(path, out, text))
          autosave(path, edit draft)
        })
      }
    }
  }) catch e {
    save_at_exit(path, edit state)
    fail Failure { message: "can't use the terminal: {e}" }
  }

  // If a signal stopped the program, it exits by that signal once main has returned.
  (ending, received) = outcome
  if received is some(signal) { Signals.exit_with_signal(signal) }
  save_at_exit(path, edit state)
  ending
}

fn run(options: Options) -> u8 {
  path: Path = if options.file is some(file) { file.path() } else { "agenda.json" }
  if options.print {
    print_handout(path)
    return 0
  }

  out: Path = if options.out is some(file) { file.path() } else { "timed-agenda.txt" }
  match edit_on_screen(path, out) {
    :quit => 0
    :interrupted => 130  // as a shell reports Ctrl-C
  }
}

fn main() -> u8 {
  options = cli.read<Options>("agenda") catch e { return cli.report(e) }
  run(options) catch failure { io.report(1, "agenda: {failure.message}") }
}
