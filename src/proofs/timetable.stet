// Why the rows of a timetable fill the day, its headings are true, and its times are rounded.
part of timetable

// When the items of a stretch that come before this position are over.
spec fn start_of(slots: [Slot], stretch: Stretch, at: Int) -> Int {
  if at < stretch.past_last and slots.get(at) is some(slot) {
    slot.start
  } else {
    stretch.end - stretch.free
  }
}

// When a stretch is over, along with the fixed item that closes it.
spec fn next_start(spans: [Span?], stretch: Stretch) -> Int {
  if spans.get(stretch.past_last) is some(some(closing)) { closing.end } else { stretch.end }
}

// What `rows_of` needs to know. An item starts when those before it are over, unless it's a session
// that opens with the closing fixed item.
spec fn is_lined_up(items: [Item], slots: [Slot], spans: [Span?], stretch: Stretch) -> Bool {
  Stretch { first, past_last, start, end, free } = stretch
  first <= past_last <= items.size
    and items.size == slots.size == spans.size
    and start_of(slots, stretch, first) == start <= end - free
    and (past_last == items.size
      or (items[past_last].kind is :fixed(_) and spans[past_last]?.start == end))
    and every i in first..past_last {
      slots[i].start + slots[i].minutes == start_of(slots, stretch, i + 1) <= end - free
        and if items[i].kind is :session {
          slots[i].minutes == 0
        } else {
          is_time_of(slots[i], spans[i])
        }
        and if spans[i] is some(span) {
          span.start == if slots[i].start < end - free { slots[i].start } else { end }
        }
    }
}

proof fn lines_up(items: [Item], slots: [Slot], spans: [Span?], stretch: Stretch) {
  require are_the_planned_times(items, slots, spans)
  require schedule.are_within_limits(items, slots)
  require schedule.never_overlap(slots, 0, clock.minutes_per_day)
  require stretch.first <= stretch.past_last <= items.size
  require schedule.run_back_to_back(
    slots[stretch.first..stretch.past_last],
    stretch.start,
    stretch.end - stretch.free,
  )
  require stretch.past_last == items.size
    or (items[stretch.past_last].kind is :fixed(_)
      and slots[stretch.past_last].start == stretch.end)
  require every at, item in items {
    if item.kind is :session { lasts_as_long_as_its_contents(items, spans, at) }
  }

  claim is_lined_up(items, slots, spans, stretch)

  Stretch { first, past_last, start, end, free } = stretch
  prove every i in first..past_last {
    slots[i].start + slots[i].minutes == start_of(slots, stretch, i + 1) <= end - free
  }

  prove every i in first..past_last {
    if items[i].kind is :session and spans[i] is some(span) {
      span.start == if slots[i].start < end - free { slots[i].start } else { end }
    }
  } by {
    next = next_with_time(slots, stretch, i)
    prove if next < past_last { start_of(slots, stretch, next) == slots[i].start }
    prove holds(items, i, next)
    prove time_within(items, spans, i, next) is not none
  }
}

// The first item from this position on that has minutes, or else the end of the stretch.
spec fn next_with_time(slots: [Slot], stretch: Stretch, at: Int) -> Int {
  decreases stretch.past_last - at

  claim if 0 <= at <= stretch.past_last <= slots.size {
    at <= result <= stretch.past_last
      and (result == stretch.past_last or slots[result].minutes > 0)
      and every i in at..result { slots[i].minutes == 0 }
  }

  claim if 0 <= at <= stretch.past_last <= slots.size and every i in at..stretch.past_last {
    slots[i].start + slots[i].minutes == start_of(slots, stretch, i + 1)
  } {
    start_of(slots, stretch, result) == start_of(slots, stretch, at)
  }

  if at < stretch.past_last and slots.get(at)?.minutes == 0 {
    next_with_time(slots, stretch, at + 1)
  } else {
    at
  }
}

proof fn time_after_both(items: [Item], spans: [Span?], above: [Row], below: [Row], start: Int) {
  claim listed_items(above + below) == listed_items(above) + listed_items(below)
  claim if time_after(items, spans, above, start) is some(now) {
    time_after(items, spans, above + below, start) == time_after(items, spans, below, now)
  }
}

proof fn totals_bound_the_minutes(items: [Item], slots: [Slot], start: Int, end: Int, free: Int) {
  require free >= 0, schedule.is_well_planned(items, slots, start, end, free)

  spec given = slots.sum(slot => slot.minutes)
  spec shortest = items.sum(item => shortest_of(item))
  spec ideal = items.sum(item => ideal_of(item))
  claim given + free == end - start
  claim if any i in 0..items.size { is_left_out(items[i], slots[i]) } {
    shortest > end - start
  } else {
    shortest <= given <= ideal and (free == 0 or given == ideal)
  }

  minutes_add_up(slots, start, end - free)
  prove every i in 0..items.size {
    if is_left_out(items[i], slots[i]) { shortest > end - start }
  } by {
    if items[i].kind is :topic(topic) { kept_are_fewer(items, slots, i, topic.priority) }
  }
}

proof fn minutes_add_up(slots: [Slot], start: Int, end: Int) {
  require schedule.run_back_to_back(slots, start, end)

  claim slots.sum(slot => slot.minutes) == end - start

  if slots.last() is some(last) { minutes_add_up(slots[..slots.size - 1], start, last.start) }
}

proof fn kept_are_fewer(items: [Item], slots: [Slot], left_out: Int, priority: Int) {
  require 0 <= left_out < items.size == slots.size, slots[left_out].minutes == 0
  require every i in 0..items.size { slots[i].minutes == 0 or shortest_of(items[i]) > 0 }

  claim schedule.kept_minimums(items, slots, priority) + shortest_of(items[left_out])
    <= items.sum(item => shortest_of(item))
}

proof fn is_timed_by_its_share(day: Timetable, stretch: Stretch, at: Size) {
  require day.planned.stretches.has(stretch), stretch.first <= at < stretch.past_last

  spec needs =
    day.agenda.items[stretch.first..stretch.past_last].map(item => schedule.need_of(item))
  spec given = rounding.share(needs, stretch.start, stretch.end)
  spec slot = day.planned.slots[at]
  claim slot.minutes == given[at - stretch.first]
  claim slot.start == rounding.start_of(given, stretch.start, at - stretch.first)
  claim slot.start + slot.minutes == rounding.start_of(given, stretch.start, at - stretch.first + 1)

  prove schedule.is_shared_by_itself(day.agenda, day.planned.slots, stretch)
  slots = day.planned.slots[stretch.first..stretch.past_last]
  starts_add_up(slots, stretch.start, stretch.end - stretch.free, at - stretch.first)
}

proof fn starts_add_up(slots: [Slot], start: Int, end: Int, at: Int) {
  require schedule.run_back_to_back(slots, start, end), 0 <= at < slots.size
  decreases at

  claim slots[at].start == rounding.start_of(schedule.minutes_of(slots), start, at)

  if at > 0 { starts_add_up(slots, start, end, at - 1) }
}

proof fn topic_is_on_the_fives(day: Timetable, at: Size) {
  require is_in_fives(day.agenda), day.agenda.items.get(at)?.kind is some(:topic(_))

  claim is_on_the_fives(day.spans[at])

  number = day.planned.stretches.partition_point(each => each.past_last < at)
  stretch = day.planned.stretches[number]
  prove schedule.is_a_stretch(day.agenda, stretch) and stretch.first <= at < stretch.past_last
  is_timed_by_its_share(day, stretch, at)
  needs = day.agenda.items[stretch.first..stretch.past_last].map(item => schedule.need_of(item))
  rounding.fives_stay_fives(needs, stretch.start, stretch.end)
}
