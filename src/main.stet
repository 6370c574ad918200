// agenda [FILE]
//
// Plans the running order of a meeting on the terminal, or prints it with its times.
import cli
import io
import screen_io { ScreenIo }
import system
import terminal
import extra/term_ui as ui
import ./agenda { Agenda }
import ./app { App }
import ./handout
import ./keyboard
import ./storage
import ./timetable { Timetable }
import ./view

// Plans the running order of a meeting, which is kept in FILE (agenda.json by default).
data Options {
  file: cli.File?,
  out: cli.File?,  // where the w key writes the timed agenda (timed-agenda.txt by default)
  print: Bool,     // print the timed agenda, and don't open the screen
} where not print or out is none, "--print writes to standard output, so it takes no --out"

Options is cli.Cli { file as "FILE", out as "-o --out", print as "-p --print" }

// Only these can write a file, and each has its own claim about when it does.
claim never uses files except [
  files.read,
  storage.Record.save,
  handout.write,
  storage.Record.save_at_exit,
]

// How long the program has to finish after a signal such as SIGTERM.
const time_to_stop = 5s

type State { app: App, file: storage.Record }

type Failure { message: LogLine }

fn load(path: Path) -> storage.Record {
  storage.load(path) catch e {
    fail Failure {
      message: match e {
        io.Error(problem) => "{problem}"
        storage.Unreadable(problem) => {
          "{path.display()} isn't a valid agenda: {system.unquoted_line(problem.reason)}"
        }
      },
    }
  }
}

fn print_handout(path: Path) {
  loaded = load(path).agenda else fail Failure { message: "there's no agenda in {path.display()}" }
  io.write_stdout(handout.text(Timetable(loaded))) catch e { fail Failure { message: "{e}" } }
}

fn edit_on_screen(path: Path, out: Path) -> ui.Ending {
  // However the screen ends, there's a last try at saving.
  claim after terminal.full_screen returned _ { storage.Record.save_at_exit called }
  claim after terminal.full_screen failed _ { storage.Record.save_at_exit called }

  file = load(path)
  var state = State { app: App(file.agenda else Agenda.blank()), file }
  options = ui.Options { uses_mouse: false }
  outcome = terminal.full_screen(time_to_stop, screen => with ScreenIo = screen.io() {
    with ScreenIo = keyboard.Filtered {} {
      ui.run(edit state, options, (edit draft, edit provider) => with ui.View = edit provider {
        keyboard.drop_alt_keys(is_form_open: draft.app.form is not none)
        view.show(edit draft.app, text => handout.write(path, out, text))
        draft.file.autosave(path, draft.app.day.agenda, edit draft.app.warning)
      })
    }
  }) catch e {
    state.file.save_at_exit(path, state.app)
    fail Failure { message: "can't use the terminal: {e}" }
  }

  // If a signal stopped the program, it exits by that signal once main has returned.
  (ending, received) = outcome
  if received is some(signal) { Signals.exit_with_signal(signal) }
  state.file.save_at_exit(path, state.app)
  ending
}

fn run(options: Options) -> u8 {
  path: Path = if options.file is some(file) { file.path() } else { "agenda.json" }
  if options.print {
    print_handout(path)
    return 0
  }

  out: Path = if options.out is some(file) { file.path() } else { "timed-agenda.txt" }
  match edit_on_screen(path, out) {
    :quit => 0
    :interrupted => 130  // as a shell reports Ctrl-C
  }
}

fn main() -> u8 {
  options = cli.read<Options>("agenda") catch e { return cli.report(e) }
  run(options) catch e {
    match e {
      Failure(failure) => io.report(1, "agenda: {failure.message}")
      storage.Rescued(rescued) => io.report(1, "agenda: {rescued.message}")
    }
  }
}
