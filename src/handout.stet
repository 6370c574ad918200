// The timed agenda to send around, as plain text.
import ./agenda { Item, parent_of }
import ./clock
import ./timetable { Span, Timetable }

pub fn text(day: Timetable) -> Text {
  // Whatever has a time is there with that time, and every other topic is there without one.
  claim every at in 0..day.agenda.items.size { is_mentioned(day, at, result, result) }

  meeting = day.agenda.meeting
  items = day.agenda.items
  var page = "{meeting.title}\n{clock.range_text(meeting.start, meeting.end)}\n\n"
  var misfits = "", parked = ""
  for done, row in day.rows {
    invariant every i in timetable.listed_items(day.rows[..done]) {
      is_mentioned(day, i, page, misfits) or is_mentioned(day, i, page, parked)
    }

    match row {
      :stretch(_) => {}
      :free(span, depth) => page.add(timed_line(span, depth, "Free time"))
      :item(at) => if day.spans[at] is some(span) {
        page.add(timed_line(span, items[at].depth, items[at].title))
      } else if day.is_proposed(at) {
        misfits.add(untimed_line(items, at))
      } else if items[at].kind is :topic(_) {
        parked.add(untimed_line(items, at))
      }
    }
  }

  if not misfits.is_empty() { page.add("\nNo time for:\n{misfits}") }
  if not parked.is_empty() { page.add("\nParked:\n{parked}") }
  page
}

fn timed_line(span: Span, depth: Size, title: Str) -> Text {
  claim result.starts_with(clock.range_text(span.start, span.end)) and result.contains(title)

  "{clock.range_text(span.start, span.end)}  {"  ".repeat(depth)}{title} ({span.minutes()} min)\n"
}

// Away from its session, a title such as "Questions" needs that session's name.
fn untimed_line(items: [Item], at: Size) -> Text {
  parent = parent_of(items, at) else return "- {items[at].title}\n"
  "- {items[at].title} ({items[parent].title})\n"
}

spec fn is_mentioned(day: Timetable, at: Int, timed: [u8], untimed: [u8]) -> Bool {
  item = day.agenda.items.get(at) else return false
  if day.spans[at] is some(span) {
    return timed.contains(timed_line(span, item.depth, item.title))
  }

  item.kind is :session or untimed.contains("- {item.title}")
}
