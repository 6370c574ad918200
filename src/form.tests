import ./samples { topic }

test "a topic's form reads back as that topic" (first: Length, second: Length, priority: Priority) {
  (shortest, ideal) = (min(first, second), max(first, second))
  form = of_item(topic("Q&A: what's next?", shortest, ideal, priority))
  expect form.subject is :topic and not form.is_new and form.title() == "Q&A: what's next?"
  expect form.topic() == Topic { shortest, ideal, priority }
}

test "a fixed item's form reads back as that item" (fixed: Fixed) {
  form = of_item(Item { title: "Lunch", kind: :fixed(fixed) })
  expect form.subject is :fixed and form.title() == "Lunch" and form.fixed() == fixed
}

test "the meeting's form reads back as that meeting" (first: Time, second: Time) {
  if first == second { return }
  meeting = Meeting { title: "Offsite", start: min(first, second), end: max(first, second) }
  expect of_meeting(meeting).meeting() == meeting
}

test "a topic may have no slack, whether its Shortest is typed or blank" {
  expect filled(:topic, ["A", "20", "20", "5"]).topic()
    == Topic { shortest: 20, ideal: 20, priority: 5 }
  expect filled(:topic, ["A", "1", " ", " "]).topic()
    == Topic { shortest: 1, ideal: 1, priority: 3 }
}

test "an answer that can't be read is refused at its own field, and never replaced by a default" {
  wrong = each("0", "1441", "soon", "-1")
  expect filled(:topic, ["A", wrong, "", ""]).topic() fails Mistake { field: :ideal, .. }
  expect filled(:topic, ["A", "", wrong, ""]).topic() fails Mistake { field: :shortest, .. }
  expect filled(:topic, ["A", "", "", wrong]).topic() fails Mistake { field: :priority, .. }
  expect filled(:fixed, ["A", "9", wrong]).fixed() fails Mistake { field: :length, .. }
}

test "a time is required, and a meeting can't be empty" {
  wrong = each("", "25", "noonish")
  expect filled(:fixed, ["A", wrong, "30"]).fixed() fails Mistake { field: :start, .. }
  expect filled(:meeting, ["A", wrong, "17"]).meeting() fails Mistake { field: :start, .. }
  expect filled(:meeting, ["A", "9", wrong]).meeting() fails Mistake { field: :end, .. }
  expect filled(:meeting, ["A", "9", "9:00"]).meeting() fails Mistake { field: :end, .. }
}

test "a title that's blank or could drive the terminal is refused" {
  expect filled(:session, [each("", " ", "\x1b[2J")]).title() fails Mistake { field: :title, .. }
}

test "a blank Shortest is half the ideal, rounded up to a five, and at most the ideal" {
  (ideal, shortest) = each(
    ("3", 3),
    ("5", 5),
    ("7", 5),
    ("10", 5),
    ("11", 10),
    ("22", 15),
    ("25", 15),
    ("30", 15),
    ("", 15),
    ("24h", 720),
  )
  expect filled(:topic, ["A", ideal, "", ""]).topic().shortest == shortest
}

// The ways to write what a clock shows at this time.
fn spellings(time: Time) -> List<Text> {
  (hour, minute) = (time / 60 % 24, (time % 60).zero_pad(2))
  (dial, half) = ((hour + 11) % 12 + 1, if hour < 12 { "am" } else { "pm" })
  var all: List<Text> = [
    clock.time_text(time),
    "{hour}:{minute}",
    "{hour.zero_pad(2)}:{minute}",
    " {dial}:{minute} {half.upper_ascii()}",
  ]
  if time % 60 == 0 { all += ["{time / 60}", "{hour}", "{dial}{half}"] }
  all
}

test "a meeting can start or end at any minute of the day, however that's written" {
  for start in 0..minutes_per_day {
    for end in [start + 1, minutes_per_day] {
      for from in spellings(start) {
        for to in spellings(end) {
          expect filled(:meeting, ["A", from, to]).meeting() == Meeting { title: "A", start, end }
        }
      }
    }
  }
}
