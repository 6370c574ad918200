// Reads and writes the agenda's file.
import file_changes
import json { Json }
import ./agenda { Agenda, Item, Meeting }

data Saved { meeting: Meeting, items: List<Item> }
Saved is Json { is_saved = true }

pub data Unreadable { reason: Text }

pub fn encode(plan: Agenda) -> Text {
  json.pretty(json.encode(Saved { meeting: plan.meeting, items: plan.items })) + "\n"
}

// The file may have been edited by hand, so it's checked like any other change.
pub fn decode(bytes: [u8]) -> Agenda {
  saved = json.decode_saved<Saved>(bytes) catch e { fail Unreadable { reason: "{e}" } }
  Agenda(saved.meeting, saved.items) catch e { fail Unreadable { reason: e.message() } }
}

// Returns none if there's no file yet.
pub fn load(path: Path) -> Agenda? { decode(try file_changes.snapshot(path).bytes) }
