// agenda [FILE]
//
// Plans the running order of a meeting on the terminal, or prints it with its times.
import cli
import io
import screen_io { ScreenIo }
import system
import terminal
import extra/term_ui as ui
import ./agenda { Agenda }
import ./app { App }
import ./handout
import ./storage
import ./timetable { Timetable }
import ./view

// Plans the running order of a meeting, which is kept in FILE (agenda.json by default).
data Options {
  file: cli.File?,
  print: Bool,  // print the timed agenda, and don't open the screen
}

Options is cli.Cli { file as "FILE", print as "-p --print" }

// How long the program has to finish after a signal such as SIGTERM.
const time_to_stop = 5s

type Failure { message: LogLine }

fn load(path: Path) -> Agenda? {
  storage.load(path) catch e {
    fail Failure {
      message: match e {
        io.Error(problem) => "{problem}"
        storage.Unreadable(problem) => {
          "{path.display()} isn't a valid agenda: {system.unquoted_line(problem.reason)}"
        }
      },
    }
  }
}

fn print_handout(path: Path) {
  loaded = load(path) else fail Failure { message: "there's no agenda in {path.display()}" }
  io.write_stdout(handout.text(Timetable(loaded))) catch e { fail Failure { message: "{e}" } }
}

fn edit_on_screen(path: Path) -> ui.Ending {
  var app = App(load(path) else Agenda.blank())
  (ending, received) = terminal.full_screen(time_to_stop, screen => with ScreenIo = screen.io() {
    ui.run(edit app, (edit draft, edit provider) => with ui.View = edit provider {
      view.show(edit draft)
    })
  }) catch e {
    fail Failure { message: "can't use the terminal: {e}" }
  }

  // If a signal stopped the program, it exits by that signal once main has returned.
  if received is some(signal) { Signals.exit_with_signal(signal) }
  ending
}

fn run(options: Options) -> u8 {
  path: Path = if options.file is some(file) { file.path() } else { "agenda.json" }
  if options.print {
    print_handout(path)
    return 0
  }

  match edit_on_screen(path) {
    :quit => 0
    :interrupted => 130  // as a shell reports Ctrl-C
  }
}

fn main() -> u8 {
  options = cli.read<Options>("agenda") catch e { return cli.report(e) }
  run(options) catch failure { io.report(1, "agenda: {failure.message}") }
}
