// Reads and writes the agenda's file.
import file_changes
import io
import json { Json }
import ./agenda { Agenda, Item, Meeting }

data Saved { meeting: Meeting, items: List<Item> }
Saved is Json { is_saved = true }

pub data Unreadable { reason: Text }

pub fn encode(plan: Agenda) -> Text {
  json.pretty(json.encode(Saved { meeting: plan.meeting, items: plan.items })) + "\n"
}

// The file may have been edited by hand, so it's checked like any other change.
pub fn decode(bytes: [u8]) -> Agenda {
  saved = json.decode_saved<Saved>(bytes) catch e { fail Unreadable { reason: "{e}" } }
  Agenda(saved.meeting, saved.items) catch e { fail Unreadable { reason: e.message() } }
}

// What this run knows of the file.
pub type Record {
  // The agenda that was last read or saved, or none if there was no file.
  pub readonly agenda: Agenda?,
  contents: List<u8>?,
  // A save that failed may still have replaced the file with this.
  attempted: List<u8>? = none,
}

pub fn load(path: Path) -> Record {
  contents = file_changes.snapshot(path).bytes else return Record { agenda: none, contents: none }
  Record { agenda: decode(contents), contents }
}

// A blank agenda isn't worth making a file for.
pub fn Record.is_current(self, plan: Agenda) -> Bool {
  @attempted is none and if @agenda is some(saved) { plan == saved } else { plan == Agenda.blank() }
}

// Fails with `changed`, rather than overwrite what someone else has put in the file.
pub fn Record.save(edit self, path: Path, plan: Agenda) {
  if @is_current(plan) { return }
  found = file_changes.snapshot(path)
  if found.bytes is not none and found.bytes != @contents and found.bytes != @attempted {
    fail io.error(path, :changed)
  }

  contents = encode(plan).into_bytes()
  @contents = found.bytes
  @attempted = contents
  found.replace_if_unchanged(path, contents)
  self = Record { agenda: plan, contents }
}
