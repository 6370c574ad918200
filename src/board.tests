import ./agenda { Item }
import ./handout
import ./samples { Sketch, at, fixed, morning, sketched, topic }

// Returns the lines below the column headings, on a screen that's tall enough for all of them.
fn drawn(day: Timetable) -> List<Text> {
  var frame = Frame.new((110, day.rows.size + 1))
  draw(edit frame, day, 0)
  frame.text().lines()[1..].map(line => copy line.trim())
}

fn is_heading(line: Str) -> Bool { line.starts_with("─") }

fn heading_text(line: Str) -> Text { line.replace("─", "").trim() }

fn headings(take items: List<Item>) -> List<Text> {
  drawn(Timetable(morning(items))).filter(is_heading).map(heading_text)
}

test "a stretch's heading changes at just the minute where its topics stop fitting" {
  for (shortest, ideal, verdict) in [
    (100, 169, "1 to spare"),
    (100, 170, "0 to spare"),
    (100, 171, "squeezed by 1"),
    (170, 200, "squeezed by 30"),
    (171, 200, "but needs at least 181"),
  ] {
    expect headings([topic("A", shortest, ideal), topic("B", 10, 10), topic("C", is_parked: true)])
      == ["09:00–12:00: 180 min, {verdict}"]
  }
}

test "a stretch with no time has a heading only if a topic asks for some" {
  (first, second) = (fixed("First", at(9), 60), fixed("Second", at(10), 120))
  expect headings([first, topic("A", is_parked: true), second]).is_empty()
  expect headings([first, topic("A"), second]) == ["10:00–10:00: 0 min, but needs at least 10"]
}

// A heading and the rows below it, as their reader adds them up.
data Section {
  heading: Text,
  shortest: Int = 0,
  lost: Int = 0,
  given: Int = 0,
  free: Int = 0,
  has_misfit: Bool = false,
}

fn number(word: Str) -> Int { word.to_int() else panic("{word} isn't a number") }

// Reads a row such as "09:10–09:55 45 Topic2 P2 20 ━━━━●── 60 cut by 15", which has to agree with
// what was entered for that topic, and with itself.
fn Section.add_topic(edit self, line: Str, items: [Item]) {
  words = line.words().list()
  title_at = words.find_where(word => word.starts_with("Topic")) else return
  asked = items.first_where(item => item.title == words[title_at])?.topic() else panic("unknown")
  [priority, shortest, knob, ideal, ..] = words[title_at + 1..] else panic("{line} is cut off")
  expect priority == "P{asked.priority}"
  expect number(shortest) == asked.shortest and number(ideal) == asked.ideal

  note = words[title_at + 5..].join(" ")
  if title_at == 0 {
    expect note == if asked.is_parked { "parked" } else { "doesn't fit" }
    if asked.is_parked { return }
    @has_misfit = true
  } else {
    minutes = number(words[1])
    (is_ideal, is_shortest) = (minutes == asked.ideal, minutes == asked.shortest)
    expect note
      == if is_ideal {
        "ideal"
      } else if is_shortest {
        "shortest"
      } else {
        "cut by {asked.ideal - minutes}"
      }

    expect knob.ends_with("●") == is_ideal and knob.starts_with("●") == (note == "shortest")
    @given += minutes
    @lost += asked.ideal - minutes
  }

  @shortest += asked.shortest
}

test "on any board, each heading agrees with the rows below it" (sketches: List<Sketch>) {
  meeting = sketched(sketches)
  lines = drawn(Timetable(meeting))
  var sections = [Section { heading: "" }] + List<Section>()
  for line in lines {
    if is_heading(line) { sections.push(Section { heading: heading_text(line) }) }
    edit section = sections[sections.size - 1]
    section.add_topic(line, meeting.items)
    if line.ends_with("Free time") { section.free += number(line.words().list()[1]) }
  }

  for item in meeting.items {
    expect lines.count(line => line.words().has(item.title)) == 1
  }

  expect sections[0] == Section { heading: "" }
  for section in sections[1..] {
    verdict = if section.has_misfit {
      "but needs at least {section.shortest}"
    } else if section.lost > 0 {
      "squeezed by {section.lost}"
    } else {
      "{section.free} to spare"
    }

    expect section.heading.ends_with(": {section.given + section.free} min, {verdict}")
  }
}

// Writes a row that has a time as the handout would.
fn as_in_handout(line: Str) -> Text? {
  [hours, minutes, ..] = line.words().list() else return none
  if is_heading(line) or not hours.contains("–") { return none }
  rest = line.cut_text(" {minutes}   ").1 else panic("{line} has no title")
  title = rest.replace("▾ ", "").replace("◆ ", "")
  indent = title.size - title.trim_start().size
  "{hours}  {title[..indent]}{title.trim_start().cut_text("  ").0} ({minutes} min)"
}

// With more items, the nesting could be deeper than a board has room to indent.
type ShallowSketches = List<Sketch> where it.size <= 14

test "any board has the same times and nesting as the agenda to send around" (
  sketches: ShallowSketches,
) {
  day = Timetable(sketched(sketches))
  expect drawn(day).filter_map(line => as_in_handout(line))
    == handout.text(day).lines().filter(line => line.ends_with(" min)")).map(line => copy line)
}
