// The timed agenda to send around, as plain text.
import ./agenda { Item, parent_of }
import ./clock
import ./timetable { Span, Timetable }

pub fn text(day: Timetable) -> Text {
  meeting = day.agenda.meeting
  items = day.agenda.items
  var page = "{meeting.title}\n{clock.range_text(meeting.start, meeting.end)}\n\n"
  var misfits = "", parked = ""
  for row in day.rows {
    match row {
      :stretch(_) => {}
      :free(span, depth) => page.add(timed_line(span, depth, "Free time"))
      :item(at) => if day.spans[at] is some(span) {
        page.add(timed_line(span, items[at].depth, items[at].title))
      } else if day.is_proposed(at) {
        misfits.add(untimed_line(items, at))
      } else if items[at].kind is :topic(_) {
        parked.add(untimed_line(items, at))
      }
    }
  }

  if not misfits.is_empty() { page.add("\nNo time for:\n{misfits}") }
  if not parked.is_empty() { page.add("\nParked:\n{parked}") }
  page
}

fn timed_line(span: Span, depth: Size, title: Str) -> Text {
  "{clock.range_text(span.start, span.end)}  {"  ".repeat(depth)}{title} ({span.minutes()} min)\n"
}

// Away from its session, a title such as "Questions" needs that session's name.
fn untimed_line(items: [Item], at: Size) -> Text {
  parent = parent_of(items, at) else return "- {items[at].title}\n"
  "- {items[at].title} ({items[parent].title})\n"
}
