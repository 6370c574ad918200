// The schedule as the rows that a person reads, on the screen or in the agenda that's sent around.
import ./agenda { Agenda, Item, end_of, holds, is_well_nested }
import ./clock { Time }
import ./schedule { Slot, Stretch }

pub data Span { start: Time, end: Time }

pub fn Span.minutes(self) -> Int { @end - @start }

// `shortest` and `ideal` are totals for the topics that aren't parked.
pub data Summary { span: Span, shortest: Int, ideal: Int }

pub type Row = stretch(Summary) | item(index: Size) | free(span: Span, depth: Size)

// `spans` has an entry for each item, which is none if the item has no time.
pub type Timetable {
  pub readonly agenda: Agenda,
  pub readonly spans: List<Span?>,
  pub readonly rows: List<Row>,
}
  claim @spans.size == @agenda.items.size
  claim every at, item in @agenda.items { is_as_asked(item, @spans[at]) }
  claim every at, item in @agenda.items {
    if item.kind is :session { lasts_as_long_as_its_contents(@agenda.items, @spans, at) }
  }

pub fn Timetable.new(take agenda: Agenda) -> Timetable {
  claim result.agenda == old agenda

  // This carries the scheduler's rules about priorities over to the times that people read.
  claim are_the_planned_times(result.agenda.items, schedule.plan(old agenda).slots, result.spans)

  planned = schedule.plan(agenda)
  items = agenda.items
  spans = spans_of(items, planned.slots)
  rows = planned.stretches.flat_map(stretch => rows_of(items, spans, stretch))
  Timetable { agenda, spans, rows }
}

// Whether this is a topic that doesn't fit, which the program proposes to park.
pub fn Timetable.is_proposed(self, at: Size) -> Bool {
  @agenda.items[at].kind is :topic(topic) and not topic.is_parked and @spans[at] is none
}

pub fn Timetable.proposals(self) -> List<Size> {
  // A topic is proposed exactly when it has no time, and the organizer hasn't parked it.
  claim result == range_list(0, @spans.size).filter(at => {
    @agenda.items[at].kind is :topic(topic) and not topic.is_parked and @spans[at] is none
  })

  var found = List<Size>()
  for at in 0..@spans.size {
    if @is_proposed(at) { found.push(at) }
  }

  found
}

fn spans_of(items: [Item], slots: [Slot]) -> List<Span?> {
  proved require is_well_nested(items) and slots.size == items.size
  proved require schedule.are_within_limits(items, slots)
  proved require schedule.never_overlap(slots, 0, clock.minutes_per_day)

  claim result.size == items.size and are_the_planned_times(items, slots, result)
  claim every at, item in items {
    if item.kind is :session { lasts_as_long_as_its_contents(items, result, at) }
  }

  List.filled_by(items.size, at => span_of(slots[at..end_of(items, at)]))
}

// A session runs from the first thing in it that has a time to the last.
fn span_of(slots: [Slot]) -> Span? {
  first = try slots.first_where(slot => slot.minutes > 0)
  last = try slots.last_where(slot => slot.minutes > 0)
  Span { start: first.start, end: last.end() }
}

// Returns the rows of a stretch, and of the fixed item that closes it.
fn rows_of(items: [Item], spans: [Span?], stretch: Stretch) -> List<Row> {
  Stretch { first, after, start, end, free } = stretch
  topics = items[first..after].filter_map(item => item.topic()).filter(topic => not topic.is_parked)
  var rows = List<Row>()
  if start < end or not topics.is_empty() {
    shortest = topics.sum(topic => Int(topic.shortest))
    ideal = topics.sum(topic => Int(topic.ideal))
    rows.push(:stretch(Summary { span: Span { start, end }, shortest, ideal }))
  }

  // A session that opens with the closing fixed item starts after the free time.
  opening = spans[first..after].find_where(span => span is some(timed) and timed.start == end)
  free_at = if opening is some(offset) { first + offset } else { after }

  for at in first..=after {
    if at == free_at and free > 0 {
      depth = if at < items.size { items[at].depth } else { 0 }
      rows.push(:free(Span { start: end - free, end }, depth))
    }

    if at < items.size { rows.push(:item(at)) }
  }

  rows
}

// The rest of this file states the rules that every timetable is proved to follow.

spec fn is_as_asked(item: Item, span: Span?) -> Bool {
  match item.kind {
    :fixed(fixed) => {
      span is some(timed)
        and timed.start == fixed.start
        and timed.end == fixed.start + fixed.minutes
    }
    :topic(topic) => {
      timed = span else return true
      not topic.is_parked and topic.shortest <= timed.end - timed.start <= topic.ideal
    }
    :session => true
  }
}

spec fn are_the_planned_times(items: [Item], slots: [Slot], spans: [Span?]) -> Bool {
  slots.size == items.size and spans.size == items.size and every i in 0..items.size {
    if items[i].kind is not :session { is_time_of(slots[i], spans[i]) }
  }
}

spec fn is_time_of(slot: Slot, span: Span?) -> Bool {
  timed = span else return slot.minutes == 0
  slot.minutes > 0 and timed.start == slot.start and timed.end == slot.start + slot.minutes
}

// A session covers every topic and fixed item in it, however deep, and starts and ends with one.
spec fn lasts_as_long_as_its_contents(items: [Item], spans: [Span?], session: Int) -> Bool {
  whole = spans.get(session) else return false
  outer = whole
    else return every i in 0..items.size { time_within(items, spans, session, i) is none }
  (every i in 0..items.size {
    if time_within(items, spans, session, i) is some(inner) {
      outer.start <= inner.start and inner.end <= outer.end
    }
  })
    and (any i in 0..items.size { time_within(items, spans, session, i)?.start == outer.start })
    and (any i in 0..items.size { time_within(items, spans, session, i)?.end == outer.end })
}

// The time of the item at this position, if it's a topic or a fixed item in the session.
spec fn time_within(items: [Item], spans: [Span?], session: Int, at: Int) -> Span? {
  if holds(items, session, at) and at < spans.size and items[at].kind is not :session {
    spans[at]
  } else {
    none
  }
}
