// What the organizer types to describe an item or the meeting, and how it's read.
import unicode
import ./agenda { Fixed, Item, Meeting, Priority, Title, Topic, lowest_priority }
import ./clock { Length, Time, minutes_per_day, minutes_step }

pub table Subject | noun: Str {
  topic           | "topic"
  session         | "session"
  fixed           | "fixed item"
  meeting         | "meeting"
}

pub table Field | label: Str | hint: Str {
  title         | "Title"    | ""
  ideal         | "Ideal"    | "minutes, or as in 1h30 (30 if blank)"
  shortest      | "Shortest" | "minutes (blank: half ideal, rounded up to fives)"
  priority      | "Priority" | "1 is highest, 5 lowest (3 if blank)"
  start         | "Starts"   | "as in 12:30 or 2pm"
  end           | "Ends"     | "as in 17:00 or 5pm"
  length        | "Length"   | "minutes, or as in 1h30"
}

const usual_ideal = 30
const usual_priority = 3

pub data Form {
  subject: Subject,
  is_new: Bool,
  // The fields are shown in this order.
  answers: Map<Field, Text>,
  error: Text = "",
}

pub data Mistake { field: Field, message: Text }

pub fn blank(subject: Subject) -> Form {
  fields: List<Field> = match subject {
    :topic => [:title, :ideal, :shortest, :priority]
    :session => [:title]
    :fixed => [:title, :start, :length]
    :meeting => [:title, :start, :end]
  }

  Form { subject, is_new: true, answers: Map.of(fields, field => (field, Text())) }
}

pub fn of_item(item: Item) -> Form {
  match item.kind {
    :topic(topic) =>
      filled(:topic, [item.title, "{topic.ideal}", "{topic.shortest}", "{topic.priority}"])
    :session => filled(:session, [item.title])
    :fixed(fixed) => filled(:fixed, [item.title, clock.time_text(fixed.start), "{fixed.minutes}"])
  }
}

pub fn of_meeting(meeting: Meeting) -> Form {
  filled(:meeting, [meeting.title, clock.time_text(meeting.start), clock.time_text(meeting.end)])
}

fn filled(subject: Subject, values: [Text]) -> Form {
  var form = Form { ..blank(subject), is_new: false }
  for at, field in form.answers.keys() { form.answers[field] = values[at] }
  form
}

pub fn Form.title(self) -> Title {
  typed = unicode.words(@answers[:title]).join(" ")
  if typed.is_empty() { fail Mistake { field: :title, message: "It needs a title." } }
  Title.of(typed)
    else fail Mistake { field: :title, message: "A title can't hold control characters." }
}

pub fn Form.topic(self) -> Topic {
  // A length is off the fives only if one that was typed is.
  claim if succeeds and @answers[:ideal].is_blank() { result.ideal % 5 == 0 }
  claim if succeeds and @answers[:shortest].is_blank() and result.ideal % 5 == 0 {
    result.shortest % 5 == 0
  }

  ideal = if @answers[:ideal].is_blank() { usual_ideal } else { @length(:ideal) }
  shortest = if @answers[:shortest].is_blank() {
    min(ideal.ceil_div(2).round_up(minutes_step), ideal)
  } else {
    @length(:shortest)
  }

  if shortest > ideal {
    fail Mistake {
      field: :shortest,
      message: "The shortest length is more than the ideal {ideal}.",
    }
  }

  Topic { shortest, ideal, priority: @priority() }
}

pub fn Form.fixed(self) -> Fixed { Fixed { start: @time(:start), minutes: @length(:length) } }

pub fn Form.meeting(self) -> Meeting {
  (start, on_clock) = (@time(:start), @time(:end))

  // "12am" and "0:00" are read as the midnight that starts the day. No meeting can end then, so as
  // an end they mean the one that closes it.
  end = if on_clock == 0 { minutes_per_day } else { on_clock }
  if end <= start {
    fail Mistake { field: :end, message: "It has to end after it starts." }
  }

  Meeting { title: @title(), start, end }
}

fn Form.time(self, field: Field) -> Time {
  clock.parse_time(@answers[field])
    else fail Mistake { field, message: "Write a time as 9, 14:30 or 2:30pm." }
}

fn Form.length(self, field: Field) -> Length {
  clock.parse_length(@answers[field])
    else fail Mistake { field, message: "A length is 1 to {minutes_per_day} whole minutes." }
}

fn Form.priority(self) -> Priority {
  typed = @answers[:priority].trim()
  if typed.is_empty() { return usual_priority }
  if typed.to_int() is some(number) and Priority.of(number) is some(priority) { return priority }
  fail Mistake { field: :priority, message: "A priority is 1 to {lowest_priority}." }
}
