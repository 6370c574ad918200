// Helpers for the tests that run the real main on a simulated machine, where waiting takes no time.
import file_details
import io
import extra/tui
import server/scenarios { HostProcess, becomes_true, read_file, start_command, wait }
import ./agenda { Agenda }
import ./main
import ./samples { offsite }
import ./storage

// Runs the scene on a machine whose day.json holds the sample day.
pub fn on_machine(scene: fn()) {
  scenarios.run(main.main, autostart: false, files: [("day.json", offsite)], scene)
}

pub fn open(arguments: Str) -> HostProcess {
  process = start_command(arguments, has_terminal: true)
  press(process, "", "quit")
  process
}

pub fn screen(process: HostProcess) -> Text {
  var pane = tui.Pane.new(80, 24, 0)
  _ = pane.push(process.terminal_output().bytes)
  pane.frame(0).text()
}

// Types the keys, and waits for the screen to show the text.
pub fn press(process: HostProcess, keys: Str, expected: Str) {
  process.type_text(keys)
  expect becomes_true(2s, () => screen(process).contains(expected))
}

// Types the keys, and returns the screen once any save is over.
pub fn screen_after(process: HostProcess, keys: Str) -> Text {
  process.type_text(keys)
  wait(1s)
  screen(process)
}

pub fn quit(process: HostProcess) -> Int? {
  process.type_text("q")
  process.wait_for_exit(10s)
}

pub fn saved(path: Str) -> Agenda {
  storage.decode(read_file(path) else panic("{path} is missing"))
}

pub fn first_title(path: Str) -> Text { saved(path).items[0].title }

pub fn rename(from: Path, to: Path) {
  scenarios.main_host().run_function(() => io.rename(from, to))
}

pub fn link(at: Path, to: Path) {
  scenarios.main_host().run_function(() => file_details.make_symlink(to, at))
}

pub fn remove(path: Path) { scenarios.main_host().run_function(() => io.remove(path)) }

pub fn make_unreadable(path: Path) {
  scenarios.main_host().run_function(() => file_details.chmod(path, 0o200))
}

pub fn ignore_case(is_ignored: Bool) {
  scenarios.main_host().edit_disk(disk => disk.ignores_case = is_ignored)
}
