// The timed agenda to send around, as plain text, and which files it may be written over.
import file_changes
import io
import ./agenda { Item, parent_of }
import ./clock
import ./file_paths { lead_to_one_file }
import ./storage
import ./timetable { Span, Timetable }

pub fn text(day: Timetable) -> Text {
  // Whatever has a time is there with that time, and every other topic is there without one.
  claim every at in 0..day.agenda.items.size { is_mentioned(day, at, result, result) }

  meeting = day.agenda.meeting
  items = day.agenda.items
  var page = "{meeting.title}\n{clock.range_text(meeting.start, meeting.end)}\n\n"
  var misfits = "", parked = ""
  for done, row in day.rows {
    invariant every i in timetable.listed_items(day.rows[..done]) {
      is_mentioned(day, i, page, misfits) or is_mentioned(day, i, page, parked)
    }

    match row {
      :stretch(_) => {}
      :free(span, depth) => page.add(timed_line(span, depth, "Free time"))
      :item(at) => if day.spans[at] is some(span) {
        page.add(timed_line(span, items[at].depth, items[at].title))
      } else if day.is_proposed(at) {
        misfits.add(untimed_line(items, at))
      } else if items[at].kind is :topic(_) {
        parked.add(untimed_line(items, at))
      }
    }
  }

  if not misfits.is_empty() { page.add("\nNo time for:\n{misfits}") }
  if not parked.is_empty() { page.add("\nParked:\n{parked}") }
  page
}

fn timed_line(span: Span, depth: Size, title: Str) -> Text {
  claim result.starts_with(clock.range_text(span.start, span.end)) and result.contains(title)

  "{clock.range_text(span.start, span.end)}  {"  ".repeat(depth)}{title} ({span.minutes()} min)\n"
}

// Away from its session, a title such as "Questions" needs that session's name.
fn untimed_line(items: [Item], at: Size) -> Text {
  parent = parent_of(items, at) else return "- {items[at].title}\n"
  "- {items[at].title} ({items[parent].title})\n"
}

// Writes the page to `out`, unless that's the agenda's own file or holds another agenda. Returns
// what to tell the organizer.
pub fn write(agenda_path: Path, out: Path, page: Str) -> Text {
  claim before save_unless_agenda(target, _) {
    lead_to_one_file(target, agenda_path) returned false
  }

  claim never uses files except [files.read, save_unless_agenda]

  {
    if lead_to_one_file(out, agenda_path) {
      return "Not written: --out names the agenda's own file."
    }

    if not save_unless_agenda(out, page) { return "Not written: {out.display()} holds an agenda." }
  } catch e {
    return "Not written: {e}"
  }

  "Wrote the timed agenda to {out.display()}."
}

// Returns false if the file holds an agenda. Fails with `changed` if it changes after that look.
fn save_unless_agenda(out: Path, page: Str) -> Bool {
  // No file is replaced unless it was just read, and wouldn't open as an agenda.
  claim before file_changes.Snapshot.replace_if_unchanged(seen, target, _, _) {
    target == out and last file_changes.snapshot(target, _) returned seen and not would_open(seen)
  }

  claim before io.save(target, _, _) {
    target == out
      and ((last file_changes.snapshot(target, _) returned seen and not would_open(seen))
        or (last io.stat(target) returned some(stat) and stat.kind is not :file))
  }

  claim never uses files except [files.read, file_changes.Snapshot.replace_if_unchanged, io.save]

  // A device such as /dev/tty has no contents to lose, and reading it could wait forever.
  if io.stat(out) is some(stat) and stat.kind is not :file {
    io.save(out, page)
    return true
  }

  found = file_changes.snapshot(out)
  if found.bytes is some(bytes) and storage.is_agenda(bytes) { return false }

  // A file that's reached through /dev, as by a redirected /dev/stderr, can only be written
  // directly.
  found.replace_if_unchanged(out, page) catch io.Error { reason: :invalid, .. } {
    io.save(out, page)
  }

  true
}

// The rest of this file states the rules that the text and its writing are proved to follow.

spec fn is_mentioned(day: Timetable, at: Int, timed: [u8], untimed: [u8]) -> Bool {
  item = day.agenda.items.get(at) else return false
  if day.spans[at] is some(span) {
    return timed.contains(timed_line(span, item.depth, item.title))
  }

  item.kind is :session or untimed.contains("- {item.title}")
}

spec fn would_open(file: file_changes.Snapshot) -> Bool {
  file.bytes is some(bytes) and storage.decode(bytes) returns _
}
