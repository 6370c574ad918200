// The schedule as the rows that a person reads, on the screen or in the agenda that's sent around.
import ./agenda { Agenda, Item, end_of }
import ./clock { Time }
import ./schedule { Slot, Stretch }

pub data Span { start: Time, end: Time }

pub fn Span.minutes(self) -> Int { @end - @start }

// `shortest` and `ideal` are totals for the topics that aren't parked.
pub data Summary { span: Span, shortest: Int, ideal: Int }

pub type Row = stretch(Summary) | item(index: Size) | free(span: Span, depth: Size)

// `spans` has an entry for each item, which is none if the item has no time.
pub type Timetable {
  pub readonly agenda: Agenda,
  pub readonly spans: List<Span?>,
  pub readonly rows: List<Row>,
}

pub fn Timetable.new(take agenda: Agenda) -> Timetable {
  planned = schedule.plan(agenda)
  items = agenda.items
  spans = List.filled_by(items.size, at => span_of(planned.slots[at..end_of(items, at)]))
  rows = planned.stretches.flat_map(stretch => rows_of(items, spans, stretch))
  Timetable { agenda, spans, rows }
}

// Whether this is a topic that doesn't fit, which the program proposes to park.
pub fn Timetable.is_proposed(self, at: Size) -> Bool {
  @agenda.items[at].kind is :topic(topic) and not topic.is_parked and @spans[at] is none
}

pub fn Timetable.proposals(self) -> List<Size> {
  var found = List<Size>()
  for at in 0..@spans.size {
    if @is_proposed(at) { found.push(at) }
  }

  found
}

// A session runs from the first thing in it that has a time to the last.
fn span_of(slots: [Slot]) -> Span? {
  first = try slots.first_where(slot => slot.minutes > 0)
  last = try slots.last_where(slot => slot.minutes > 0)
  Span { start: first.start, end: last.end() }
}

// Returns the rows of a stretch, and of the fixed item that closes it.
fn rows_of(items: [Item], spans: [Span?], stretch: Stretch) -> List<Row> {
  Stretch { first, after, start, end, free } = stretch
  topics = items[first..after].filter_map(item => item.topic()).filter(topic => not topic.is_parked)
  var rows = List<Row>()
  if start < end or not topics.is_empty() {
    shortest = topics.sum(topic => Int(topic.shortest))
    ideal = topics.sum(topic => Int(topic.ideal))
    rows.push(:stretch(Summary { span: Span { start, end }, shortest, ideal }))
  }

  // A session that opens with the closing fixed item starts after the free time.
  opening = spans[first..after].find_where(span => span is some(timed) and timed.start == end)
  free_at = if opening is some(offset) { first + offset } else { after }

  for at in first..=after {
    if at == free_at and free > 0 {
      depth = if at < items.size { items[at].depth } else { 0 }
      rows.push(:free(Span { start: end - free, end }, depth))
    }

    if at < items.size { rows.push(:item(at)) }
  }

  rows
}
