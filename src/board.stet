// Draws the running order, with a row for each item, each stretch and each piece of free time.
import extra/tui { Frame, Style }
import ./agenda { Topic }
import ./clock
import ./timetable { Span, Summary, Timetable }

pub const muted = Style { dim: true }
pub const at_ideal = Style { color: :green }
pub const shortened = Style { color: :yellow }
pub const misfit = Style { color: :red }
pub const appointment = Style { color: :cyan, bold: true }

const title_column = 20
const gauge_width = 7
const details_width = 15 + gauge_width
const note_width = 11

// On a narrow screen, a topic's priority and lengths give way to its title.
const min_width_for_details = 72

// The text of one row, column by column.
data Line {
  span: Span?,
  depth: Size,
  title: Text,
  style: Style,
  topic: Topic? = none,
  note: Text = "",
  accent: Style = muted,
}

pub fn draw(edit frame: Frame, day: Timetable, selected: Size) {
  frame.put(1, 0, "Time         Min   Item", muted)
  if has_details(frame) { frame.put(details_column(frame), 0, "Pri  Length", muted) }

  // The selection stays in the middle, so that what's around it can be seen.
  height = max(frame.rows - 1, 0)
  selected_row = day.rows.find(:item(selected)) else 0
  top = (selected_row - height / 2).clamp(0, max(day.rows.size - height, 0))
  for offset, row in day.rows[top..].first_items(height) {
    y = offset + 1
    match row {
      :stretch(summary) => draw_stretch(edit frame, y, summary)
      :item(at) => draw_line(edit frame, y, line_of(day, at), at == selected)
      :free(span, depth) => {
        draw_line(edit frame, y, Line { span, depth, title: "Free time", style: muted }, false)
      }
    }
  }
}

fn has_details(frame: Frame) -> Bool { frame.columns >= min_width_for_details }

fn details_column(frame: Frame) -> Int {
  notes_column(frame) - if has_details(frame) { details_width } else { 0 }
}

fn notes_column(frame: Frame) -> Int { frame.columns - note_width }

fn draw_stretch(edit frame: Frame, y: Int, summary: Summary) {
  room = summary.span.minutes()
  (verdict, style) = match summary.fit() {
    :too_full(needed) => ("but needs at least {needed}", misfit)
    :squeezed(lost) => ("squeezed by {lost}", shortened)
    :spare(free) => ("{free} to spare", muted)
  }

  hours = clock.range_text(summary.span.start, summary.span.end)
  frame.put(0, y, "─".repeat(frame.columns), muted)
  column = if has_details(frame) { title_column - 1 } else { 0 }
  frame.put(column, y, " {hours}: {room} min, {verdict} ", style)
}

fn line_of(day: Timetable, at: Size) -> Line {
  item = day.agenda.items[at]
  span = day.spans[at]
  line = Line { span, depth: item.depth, title: item.title, style: Style {} }
  match item.kind {
    :session => Line { ..line, title: "▾ {item.title}", style: Style { bold: true } }
    :fixed(_) => {
      Line {
        ..line,
        title: "◆ {item.title}",
        style: appointment,
        note: "fixed",
        accent: appointment,
      }
    }
    :topic(topic) => {
      (note, accent) = verdict_on(topic, span)
      Line { ..line, topic, note, accent, style: if span is none { accent } else { Style {} } }
    }
  }
}

fn verdict_on(topic: Topic, span: Span?) -> (Text, Style) {
  if topic.is_parked { return ("parked", muted) }
  minutes = span?.minutes() else return ("doesn't fit", misfit)
  if minutes == topic.ideal { return ("ideal", at_ideal) }
  (if minutes == topic.shortest { "shortest" } else { "cut by {topic.ideal - minutes}" }, shortened)
}

fn draw_line(edit frame: Frame, y: Int, line: Line, is_selected: Bool) {
  style = Style { ..line.style, reverse: is_selected }
  accent = if is_selected { style } else { line.accent }
  frame.put(0, y, " ".repeat(frame.columns), style)
  if line.span is some(span) {
    minutes = "{span.minutes()}".pad_start(4)
    frame.put(1, y, "{clock.range_text(span.start, span.end)} {minutes}", style)
  }

  details = details_column(frame)
  width = max(details - title_column - 1, 0)
  indent = min(2 * line.depth, width / 2)
  frame.put(title_column + indent, y, tui.truncate(line.title, width - indent), style)

  if has_details(frame) and line.topic is some(topic) {
    shortest = "{topic.shortest}".pad_start(5)
    frame.put(details, y, "P{topic.priority}", style)
    frame.put(details + 2, y, "{shortest} {gauge(topic, line.span)} {topic.ideal}", accent)
  }

  frame.put(notes_column(frame), y, line.note, accent)
}

// Shows where a topic's length is between its shortest and its ideal one.
fn gauge(topic: Topic, span: Span?) -> Text {
  minutes = span?.minutes() else return "·".repeat(gauge_width)
  last = gauge_width - 1

  // The knob is at an end only if the length really is.
  knob = if minutes == topic.ideal {
    last
  } else {
    ((minutes - topic.shortest) * (last - 1)).ceil_div(topic.ideal - topic.shortest)
  }

  "{"━".repeat(knob)}●{"─".repeat(last - knob)}"
}
