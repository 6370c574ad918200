// Keeps the agenda in its file: the format, saving as the organizer goes, and rescuing her work
// when it can't be saved there.
import file_changes
import io
import json { Json }
import extra/term_ui as ui
import ./agenda { Agenda, Item, Meeting }
import ./app { App }

const save_delay = 200ms

data Saved { meeting: Meeting, items: List<Item> }
Saved is Json { is_saved = true }

pub data Unreadable { reason: Text }

pub fn encode(plan: Agenda) -> Text {
  claim stands_for(result, plan)

  json.pretty(json.encode(Saved { meeting: plan.meeting, items: plan.items })) + "\n"
}

// The file may have been edited by hand, so it's checked like any other change.
pub fn decode(bytes: [u8]) -> Agenda {
  claim every plan: Agenda {
    if stands_for(bytes, plan) { succeeds and result == plan }
  }

  saved = json.decode_saved<Saved>(bytes) catch e { fail Unreadable { reason: "{e}" } }
  Agenda(saved.meeting, saved.items) catch e { fail Unreadable { reason: e.message() } }
}

// Whether a file with these bytes would open.
pub fn is_agenda(bytes: [u8]) -> Bool {
  _ = decode(bytes) catch _ { return false }
  true
}

// Whether these bytes are JSON for exactly this agenda.
pub spec fn stands_for(bytes: [u8], plan: Agenda) -> Bool {
  is_utf8(bytes) and json.means_as_saved(bytes, Saved { meeting: plan.meeting, items: plan.items })
}

// What this run knows of the file.
pub type Record {
  // The agenda that was last read or saved, or none if there was no file.
  pub readonly agenda: Agenda?,
  contents: List<u8>?,
  // The saves that have failed since. Any of them may still have replaced the file.
  attempts: List<Frozen<List<u8>>> = [],
}
  claim if @agenda is some(plan) { opens_as(@contents, plan) } else { @contents is none }

// Whether a file with these contents has this agenda. One that's missing has the blank one.
pub spec fn opens_as(contents: List<u8>?, plan: Agenda) -> Bool {
  bytes = contents else return plan == Agenda.blank()
  stands_for(bytes, plan) or (decode(bytes) returns found and found == plan)
}

spec fn Record.knows(self, bytes: List<u8>?) -> Bool {
  bytes is none or bytes == @contents or any attempt in @attempts { bytes == attempt.value }
}

pub fn load(path: Path) -> Record {
  claim if succeeds {
    result.attempts.is_empty() and any file_changes.snapshot(_, _) returned seen {
      result.contents == seen.bytes
        and if seen.bytes is some(bytes) {
          decode(bytes) returns plan and result.agenda == plan
        } else {
          result.agenda is none
        }
    }
  }

  contents = file_changes.snapshot(path).bytes else return Record { agenda: none, contents: none }
  Record { agenda: decode(contents), contents }
}

// A blank agenda isn't worth making a file for.
pub fn Record.is_current(self, plan: Agenda) -> Bool {
  @attempts.is_empty()
    and if @agenda is some(saved) { plan == saved } else { plan == Agenda.blank() }
}

// Looks at the file, and writes the agenda unless it's there already. Fails with `changed`, rather
// than overwrite what someone else has put in the file.
pub fn Record.save(edit self, path: Path, plan: Agenda) {
  // It writes the whole agenda, and only over bytes that this run has read or written itself.
  claim before file_changes.Snapshot.replace_if_unchanged(seen, _, written, _) {
    stands_for(written, plan) and (old self).knows(seen.bytes)
  }

  claim every bytes: List<u8>? {
    if @knows(bytes) {
      (old self).knows(bytes) or (bytes is some(written) and stands_for(written, plan))
    }
  }

  // This run's own file is never taken for someone else's, however many saves have failed.
  claim if fails {
    every bytes: List<u8>? {
      if (old self).knows(bytes) { @knows(bytes) }
    }
  }

  claim after file_changes.snapshot(_, _) returned seen {
    if (old self).knows(seen.bytes) {
      file_changes.Snapshot.replace_if_unchanged called or (succeeds and opens_as(seen.bytes, plan))
    }
  }

  claim never uses files except [
    io.stat,
    file_changes.snapshot,
    file_changes.Snapshot.replace_if_unchanged,
  ]

  // An agenda counts as saved only once it has been, so a save that fails is tried again.
  claim if succeeds { @is_current(plan) }
  claim if fails and not (old self).is_current(plan) { not @is_current(plan) }
  claim if succeeds and not (old self).is_current(plan) {
    file_changes.Snapshot.replace_if_unchanged returned _
  }

  // Reading a pipe or a terminal could wait forever.
  if io.stat(path)?.kind is some(:pipe | :char_device) { fail io.error(path, :not_file) }
  found = file_changes.snapshot(path)
  if @is_current(plan) and found.bytes == @contents { return }
  if found.bytes is some(bytes) and bytes != @contents and not @has_attempted(bytes) {
    fail io.error(path, :changed)
  }

  contents = encode(plan).into_bytes()
  if not @has_attempted(contents) { @attempts.push(Frozen.of(contents)) }
  found.replace_if_unchanged(path, contents)
  self = Record { agenda: plan, contents }
}

fn Record.has_attempted(self, bytes: [u8]) -> Bool {
  @attempts.any(attempt => attempt.value == bytes)
}

// Call this in every pass of the view. A failure doesn't stop the work. It's put in `warning`, and
// the save is tried again.
pub fn Record.autosave(edit self, path: Path, plan: Agenda, edit warning: Text) {
  is_saved = @is_current(plan)

  // An undo can take back the change that couldn't be saved. There's then nothing to write, but the
  // timer has to run once more, to take the warning down.
  if is_saved and warning.is_empty() { return }
  if not ui.every("save", save_delay) { return }
  warning.clear()
  if is_saved { return }
  @save(path, plan) catch e { warning = "Not saved: {e}" }
}

// The agenda couldn't go in its own file. The message says why, and where it is instead.
pub data Rescued { message: LogLine }

// Even work that's been saved is looked for, since something else may have removed it since.
// Work that can't go in its own file goes in a new one, or failing that, to standard output.
pub fn Record.save_at_exit(edit self, path: Path, app: App) {
  // After any change, it succeeds only once it has found the agenda in the file, or put it there.
  spec plan = app.day.agenda
  claim if succeeds and app.was_edited() {
    (last file_changes.snapshot(path, _) returned seen and opens_as(seen.bytes, plan))
      or any file_changes.Snapshot.replace_if_unchanged(_, target, written, _) returned _ {
        target == path and stands_for(written, plan)
      }
  }

  claim if not app.was_edited() {
    succeeds and Record.save never called and io.save_new never called
  }

  claim if fails { Record.save failed _ }
  claim if fails { io.save_new returned _ or Console.print called }
  claim never uses files except [Record.save, io.save_new]

  // What's rescued is the agenda with all its changes.
  claim before io.save_new(_, written, _) { stands_for(written, plan) }
  claim before Console.print(printed) { stands_for(printed, plan) }

  // The terminal may be gone, so printing is only for when the disk has refused a new file.
  claim before Console.print(_) {
    any io.save_new(_, _, _) failed refusal { refusal.reason is not :exists }
  }

  if not app.was_edited() { return }
  @save(path, app.day.agenda) catch e {
    unsaved = encode(app.day.agenda)
    rescue = save_under_new_name(unsaved) catch _ {
      Console.print(unsaved)
      fail Rescued { message: "can't save the agenda, so it's printed above: {e}" }
    }

    fail Rescued { message: "can't save the agenda, so it's in {rescue.display()}: {e}" }
  }
}

// Returns the name that it used. The files of earlier rescues are left alone.
fn save_under_new_name(unsaved: Str) -> Path {
  var name: Path = "agenda-unsaved.json", number = 1
  loop {
    io.save_new(name, unsaved) catch io.Error { reason: :exists, .. } {
      number += 1
      name = "agenda-unsaved-{number}.json"
      continue
    }

    return name
  }
}
