// The schedule as the rows that a person reads, on the screen or in the agenda that's sent around.
part proofs/timetable

import ./agenda { Agenda, Item, end_of, holds, is_well_nested }
import ./clock { Time }
import ./rounding
import ./schedule { Schedule, Slot, Stretch }
import ./sharing

pub data Span { start: Time, end: Time }

pub fn Span.minutes(self) -> Int { @end - @start }

// `shortest` and `ideal` are totals for the topics that aren't parked.
pub data Summary { span: Span, shortest: Size, ideal: Size }

// How a stretch's topics compare with its time, in minutes.
pub type Fit = too_full(needed: Int) | squeezed(lost: Int) | spare(free: Int)

pub fn Summary.fit(self) -> Fit {
  claim never panics

  room = @span.minutes()
  if @shortest > room { return :too_full(@shortest) }
  if @ideal > room { :squeezed(@ideal - room) } else { :spare(room - @ideal) }
}

pub type Row = stretch(Summary) | item(index: Size) | free(span: Span, depth: Size)

// `spans` has an entry for each item, which is none if the item has no time.
pub type Timetable {
  pub readonly agenda: Agenda,
  pub readonly planned: Schedule,
  pub readonly spans: List<Span?>,
  pub readonly rows: List<Row>,
}
  claim @planned == schedule.plan(@agenda)
  claim @spans.size == @agenda.items.size
  claim are_the_planned_times(@agenda.items, @planned.slots, @spans)
  claim every at, item in @agenda.items { is_as_asked(item, @spans[at]) }
  claim every at, item in @agenda.items {
    if item.kind is :session { lasts_as_long_as_its_contents(@agenda.items, @spans, at) }
  }
  // No item is left out, repeated or out of order.
  claim listed_items(@rows) == range_list(0, @agenda.items.size)
  // Read from the top, the rows fill the meeting without a gap or an overlap.
  claim time_after(@agenda.items, @spans, @rows, @agenda.meeting.start) == @agenda.meeting.end

pub fn Timetable.new(take agenda: Agenda) -> Timetable {
  claim result.agenda == old agenda

  // This carries the scheduler's rules about priorities over to the times that people read.
  claim are_the_planned_times(result.agenda.items, schedule.plan(old agenda).slots, result.spans)
  claim every row in result.rows {
    if row is :stretch(summary) {
      any stretch in schedule.plan(old agenda).stretches {
        sums_up(result.agenda.items, stretch, summary)
      }
    }
  }

  planned = schedule.plan(agenda)
  items = agenda.items
  spans = spans_of(items, planned.slots)
  var rows = List<Row>()
  for done, stretch in planned.stretches {
    invariant listed_items(rows)
      == range_list(0, planned.stretches.get(done)?.first else items.size)
    invariant time_after(items, spans, rows, agenda.meeting.start)
      == (planned.stretches.get(done)?.start else agenda.meeting.end)

    proof lines_up(items, planned.slots, spans, stretch)
    more = rows_of(items, spans, stretch, proof_only(planned.slots))
    proof time_after_both(items, spans, rows, more, agenda.meeting.start)
    rows.extend(more)
  }

  Timetable { agenda, planned, spans, rows }
}

// Whether this is a topic that doesn't fit, which the program proposes to park.
pub fn Timetable.is_proposed(self, at: Size) -> Bool {
  @agenda.items[at].kind is :topic(topic) and not topic.is_parked and @spans[at] is none
}

pub fn Timetable.proposals(self) -> List<Size> {
  // A topic is proposed exactly when it has no time, and the organizer hasn't parked it.
  claim result == range_list(0, @spans.size).filter(at => {
    @agenda.items[at].kind is :topic(topic) and not topic.is_parked and @spans[at] is none
  })

  var found = List<Size>()
  for at in 0..@spans.size {
    if @is_proposed(at) { found.push(at) }
  }

  found
}

fn spans_of(items: [Item], slots: [Slot]) -> List<Span?> {
  proved require is_well_nested(items) and slots.size == items.size
  proved require schedule.are_within_limits(items, slots)
  proved require schedule.never_overlap(slots, 0, clock.minutes_per_day)

  claim result.size == items.size and are_the_planned_times(items, slots, result)
  claim every at, item in items {
    if item.kind is :session { lasts_as_long_as_its_contents(items, result, at) }
  }

  List.filled_by(items.size, at => span_of(slots[at..end_of(items, at)]))
}

// A session runs from the first thing in it that has a time to the last.
fn span_of(slots: [Slot]) -> Span? {
  first = try slots.first_where(slot => slot.minutes > 0)
  last = try slots.last_where(slot => slot.minutes > 0)
  Span { start: first.start, end: last.end() }
}

// Returns the rows of a stretch, and of the fixed item that closes it.
fn rows_of(
  items: [Item],
  spans: [Span?],
  stretch: Stretch,
  slots: ProofOnly<List<Slot>>,
) -> List<Row> {
  proved require is_lined_up(items, slots, spans, stretch)

  claim listed_items(result) == range_list(stretch.first, min(stretch.past_last + 1, items.size))
  claim every row in result {
    if row is :stretch(summary) { sums_up(items, stretch, summary) }
  }

  claim time_after(items, spans, result, stretch.start) == next_start(spans, stretch)

  Stretch { first, past_last, start, end, free } = stretch
  summary = summary_of(items, stretch)
  var rows = List<Row>()
  if start < end or summary.shortest > 0 { rows.push(:stretch(summary)) }

  // A session that opens with the closing fixed item starts after the free time.
  opening = spans[first..past_last].find_where(span => span is some(timed) and timed.start == end)
  free_at = if opening is some(offset) { first + offset } else { past_last }

  for at in first..past_last + 1 {
    invariant listed_items(rows) == range_list(first, min(at, items.size))
    invariant time_after(items, spans, rows, start)
      == if at > past_last {
        next_start(spans, stretch)
      } else if at > free_at {
        end
      } else {
        start_of(slots, stretch, at)
      }

    if at == free_at and free > 0 {
      depth = if at < items.size { items[at].depth } else { 0 }
      rows.push(:free(Span { start: end - free, end }, depth))
    }

    if at < items.size { rows.push(:item(at)) }
  }

  rows
}

fn summary_of(items: [Item], stretch: Stretch) -> Summary {
  require stretch.first <= stretch.past_last <= items.size

  claim sums_up(items, stretch, result)

  needs = items[stretch.first..stretch.past_last].map(item => schedule.need_of(item))
  Summary {
    span: Span { start: stretch.start, end: stretch.end },
    shortest: needs.sum(need => Int(need.shortest)),
    ideal: needs.sum(need => Int(need.ideal)),
  }
}

// The rest of this file states the rules that every timetable is proved to follow.

// What a stretch's heading says agrees with what its topics really get.
pub proof fn headings_are_true(agenda: Agenda, stretch: Stretch, summary: Summary) {
  require schedule.plan(agenda).stretches.has(stretch), sums_up(agenda.items, stretch, summary)

  spec items = agenda.items[stretch.first..stretch.past_last]
  spec slots = schedule.plan(agenda).slots[stretch.first..stretch.past_last]
  claim (summary.fit() is :too_full(_))
    == any i in 0..items.size { is_left_out(items[i], slots[i]) }
  claim match summary.fit() {
    :too_full(needed) => needed == summary.shortest
    :squeezed(lost) => 0 < lost == minutes_lost(items, slots) and stretch.free == 0
    :spare(free) => free == stretch.free and minutes_lost(items, slots) == 0
  }

  totals_bound_the_minutes(items, slots, stretch.start, stretch.end, stretch.free)
}

// Rounding doesn't change whether a topic has time, or move its start by more than two minutes.
pub proof fn rounding_only_nudges(day: Timetable, stretch: Stretch, at: Size) {
  require day.planned.stretches.has(stretch), stretch.first <= at < stretch.past_last
  require day.agenda.items.get(at)?.kind is some(:topic(_))

  spec needs =
    day.agenda.items[stretch.first..stretch.past_last].map(item => schedule.need_of(item))
  spec exact = sharing.share(needs, stretch.end - stretch.start)
  spec offset = at - stretch.first
  claim (day.spans[at] is not none) == (exact[offset] > 0)
  claim if day.spans[at] is some(span) {
    rounding.is_kept_or_rounded(stretch.start + exact[..offset].sum(), span.start)
  }

  is_timed_by_its_share(day, stretch, at)
}

pub proof fn a_day_in_fives_runs_in_fives(day: Timetable) {
  require is_in_fives(day.agenda)

  claim every span in day.spans { is_on_the_fives(span) }

  prove every at, item in day.agenda.items {
    if item.kind is :topic(_) { is_on_the_fives(day.spans[at]) }
  } by {
    topic_is_on_the_fives(day, at)
  }
}

// A parked topic's lengths don't matter.
pub spec fn is_in_fives(agenda: Agenda) -> Bool {
  agenda.meeting.start % 5 == 0 and agenda.meeting.end % 5 == 0 and every item in agenda.items {
    match item.kind {
      :topic(topic) => topic.is_parked or (topic.shortest % 5 == 0 and topic.ideal % 5 == 0)
      :fixed(fixed) => fixed.start % 5 == 0 and fixed.minutes % 5 == 0
      :session => true
    }
  }
}

pub spec fn is_on_the_fives(span: Span?) -> Bool {
  timed = span else return true
  timed.start % 5 == 0 and timed.end % 5 == 0
}

spec fn is_left_out(item: Item, slot: Slot) -> Bool {
  item.kind is :topic(topic) and not topic.is_parked and slot.minutes == 0
}

// How far these topics fall short of their ideal lengths, in all.
spec fn minutes_lost(items: [Item], slots: [Slot]) -> Int {
  items.sum(item => ideal_of(item)) - slots.sum(slot => slot.minutes)
}

spec fn shortest_of(item: Item) -> Int {
  if item.kind is :topic(topic) and not topic.is_parked { topic.shortest } else { 0 }
}

spec fn ideal_of(item: Item) -> Int {
  if item.kind is :topic(topic) and not topic.is_parked { topic.ideal } else { 0 }
}

spec fn is_as_asked(item: Item, span: Span?) -> Bool {
  match item.kind {
    :fixed(fixed) => {
      span is some(timed)
        and timed.start == fixed.start
        and timed.end == fixed.start + fixed.minutes
    }
    :topic(topic) => {
      timed = span else return true
      not topic.is_parked and topic.shortest <= timed.end - timed.start <= topic.ideal
    }
    :session => true
  }
}

spec fn are_the_planned_times(items: [Item], slots: [Slot], spans: [Span?]) -> Bool {
  slots.size == items.size and spans.size == items.size and every i in 0..items.size {
    if items[i].kind is not :session { is_time_of(slots[i], spans[i]) }
  }
}

spec fn is_time_of(slot: Slot, span: Span?) -> Bool {
  timed = span else return slot.minutes == 0
  slot.minutes > 0 and timed.start == slot.start and timed.end == slot.start + slot.minutes
}

// A session covers every topic and fixed item in it, however deep, and starts and ends with one.
spec fn lasts_as_long_as_its_contents(items: [Item], spans: [Span?], session: Int) -> Bool {
  whole = spans.get(session) else return false
  outer = whole
    else return every i in 0..items.size { time_within(items, spans, session, i) is none }
  (every i in 0..items.size {
    if time_within(items, spans, session, i) is some(inner) {
      outer.start <= inner.start and inner.end <= outer.end
    }
  })
    and (any i in 0..items.size { time_within(items, spans, session, i)?.start == outer.start })
    and (any i in 0..items.size { time_within(items, spans, session, i)?.end == outer.end })
}

// The time of the item at this position, if it's a topic or a fixed item in the session.
spec fn time_within(items: [Item], spans: [Span?], session: Int, at: Int) -> Span? {
  if holds(items, session, at) and at < spans.size and items[at].kind is not :session {
    spans[at]
  } else {
    none
  }
}

pub spec fn listed_items(rows: [Row]) -> [Int] {
  last = rows.last() else return []
  listed_items(rows[..rows.size - 1]) + if last is :item(at) { [at] } else { [] }
}

// The time that these rows lead up to, or none if one doesn't start when those above it are over.
// The heading of a stretch or a session takes no time itself.
spec fn time_after(items: [Item], spans: [Span?], rows: [Row], start: Int) -> Int? {
  last = rows.last() else return start
  now = try time_after(items, spans, rows[..rows.size - 1], start)
  match last {
    :stretch(summary) => if summary.span.start == now { now } else { none }
    :free(span, _) => if now == span.start < span.end { span.end } else { none }
    :item(at) => {
      span = (try spans.get(at)) else return now
      if span.start != now { return none }
      if (try items.get(at)).kind is :session { now } else { span.end }
    }
  }
}

spec fn sums_up(items: [Item], stretch: Stretch, summary: Summary) -> Bool {
  stretch.first <= stretch.past_last <= items.size
    and summary.span.start == stretch.start
    and summary.span.end == stretch.end
    and summary.shortest == items[stretch.first..stretch.past_last].sum(item => shortest_of(item))
    and summary.ideal == items[stretch.first..stretch.past_last].sum(item => ideal_of(item))
}
