// Cuts the day into stretches at its fixed items, and gives every item a start and a length.
import ./agenda { Agenda, Item, lowest_priority }
import ./clock { Time }
import ./rounding
import ./sharing { Minutes, Need }

// A session's heading gets no minutes, and nor does a topic that's parked or doesn't fit.
pub data Slot { start: Time, minutes: Minutes }

pub fn Slot.end(self) -> Int { @start + @minutes }

// The time between two fixed points. It holds the items in `first..past_last`, and then `free`
// minutes. So `past_last` is the position of the fixed item that closes it, if there is one.
pub data Stretch { first: Size, past_last: Size, start: Time, end: Time, free: Minutes }

// There's a slot for each item, and a stretch before each fixed item and after the last.
pub data Schedule { slots: List<Slot>, stretches: List<Stretch> }

pub fn plan(agenda: Agenda) -> Schedule {
  claim never panics
  claim terminates
  claim result.slots.size == agenda.items.size
  claim fixed_items_keep_their_times(agenda.items, result.slots)
  claim are_cut_at_fixed_items(agenda, result.stretches)
  claim result.stretches.last() is some(last)
    and last.past_last == agenda.items.size
    and last.end == agenda.meeting.end

  claim every stretch in result.stretches { follows_the_rules(agenda.items, result.slots, stretch) }
  claim every stretch in result.stretches { is_shared_by_itself(agenda, result.slots, stretch) }

  // These two are about the whole day, whatever its stretches are.
  claim are_within_limits(agenda.items, result.slots)
  claim never_overlap(result.slots, agenda.meeting.start, agenda.meeting.end)

  items = agenda.items
  var slots = List<Slot>(), stretches = List<Stretch>(), start = agenda.meeting.start
  loop {
    decreases items.size - slots.size
    invariant fixed_items_keep_their_times(items, slots)
    invariant are_cut_at_fixed_items(agenda, stretches)  // The next line keeps this true.
    invariant comes_next(agenda, stretches.last(), slots.size, start)
    invariant every stretch in stretches { follows_the_rules(items, slots, stretch) }
    invariant every stretch in stretches { is_shared_by_itself(agenda, slots, stretch) }
    invariant slots.size <= items.size and are_within_limits(items, slots)
    invariant never_overlap(slots, agenda.meeting.start, start)

    first = slots.size
    past_last = next_fixed_item(items, first)
    closing = if past_last < items.size { items[past_last].fixed() } else { none }
    end = closing?.start else agenda.meeting.end

    (laid_out, free) = lay_out(items[first..past_last], start, end)
    slots.extend(laid_out)
    if closing is some(fixed) {
      slots.push(Slot { start: fixed.start, minutes: fixed.minutes })
    }

    prove slots[first..past_last] == laid_out
    stretches.push(Stretch { first, past_last, start, end, free })

    start = closing?.end() else return Schedule { slots, stretches }
  }
}

// Returns the number of items if there are no more fixed ones.
fn next_fixed_item(items: [Item], from: Size) -> Size {
  require from <= items.size

  claim from <= result <= items.size
  claim result == items.size or items[result].kind is :fixed(_)
  claim every i in from..result { items[i].kind is not :fixed(_) }

  var at = from
  while at < items.size and items[at].kind is not :fixed(_) { at += 1 }
  at
}

// Returns the items' slots, and the minutes that are left free after them.
fn lay_out(items: [Item], start: Time, end: Time) -> (List<Slot>, Minutes) {
  proved require start <= end

  claim is_well_planned(items, result.0, start, end, result.1)
  claim never_overlap(result.0, start, end)
  claim minutes_of(result.0) == rounding.share(items.map(item => need_of(item)), start, end)

  needs = items.map(item => need_of(item))
  given = rounding.share(needs, start, end)
  var slots = List<Slot>(), now = start
  for at, minutes in given {
    invariant slots.size == at and now == start + given[..at].sum()
    invariant every i in 0..at { slots[i].minutes == given[i] }
    invariant run_back_to_back(slots, start, now) and never_overlap(slots, start, now)

    prove given[..at + 1].sum() <= given.sum()
    slots.push(Slot { start: now, minutes })
    now += minutes
  }

  prove every priority in 1..lowest_priority + 1 {
    kept_minimums(items, slots, priority) == sharing.kept_minimums(needs, given, priority)
  }

  (slots, end - now)
}

pub fn need_of(item: Item) -> Need {
  :topic(topic) = item.kind else return sharing.no_need
  if topic.is_parked { return sharing.no_need }
  Need { shortest: topic.shortest, ideal: topic.ideal, priority: topic.priority }
}

// The rest of this file states the rules that `plan` is proved to follow.

pub proof fn stretches_cover_the_day(agenda: Agenda) {
  claim are_the_stretches(agenda, plan(agenda).stretches)
}

// These are all the day's stretches, in order.
pub spec fn are_the_stretches(agenda: Agenda, stretches: [Stretch]) -> Bool {
  stretches.first()?.first == 0
    and stretches.last()?.past_last == agenda.items.size
    and every k, stretch in stretches {
      is_a_stretch(agenda, stretch)
        and (k == 0 or stretch.first == stretches[k - 1].past_last + 1)
        and every j in 0..k { stretches[j].past_last < stretch.first }
    }
}

// It runs from one fixed item, or the start of the meeting, to the next one, or the end.
pub spec fn is_a_stretch(agenda: Agenda, stretch: Stretch) -> Bool {
  Stretch { first, past_last, start, end, .. } = stretch
  items = agenda.items
  first <= past_last <= items.size
    and start <= end
    and (every i in first..past_last { items[i].kind is not :fixed(_) })
    and (if first == 0 {
      start == agenda.meeting.start
    } else {
      items[first - 1].kind is :fixed(fixed) and start == fixed.start + fixed.minutes
    })
    and if past_last == items.size {
      end == agenda.meeting.end
    } else {
      items[past_last].kind is :fixed(fixed) and end == fixed.start
    }
}

spec fn fixed_items_keep_their_times(items: [Item], slots: [Slot]) -> Bool {
  every i in 0..min(items.size, slots.size) {
    if items[i].kind is :fixed(fixed) {
      slots[i].start == fixed.start and slots[i].minutes == fixed.minutes
    }
  }
}

pub spec fn are_within_limits(items: [Item], slots: [Slot]) -> Bool {
  every i in 0..min(items.size, slots.size) {
    match items[i].kind {
      :session => slots[i].minutes == 0
      :fixed(fixed) => slots[i].minutes == fixed.minutes
      :topic(topic) => {
        slots[i].minutes == 0
          or (not topic.is_parked and topic.shortest <= slots[i].minutes <= topic.ideal)
      }
    }
  }
}

// Each slot is between `start` and `end`, and is over before any later one starts.
pub spec fn never_overlap(slots: [Slot], start: Int, end: Int) -> Bool {
  every i in 0..slots.size {
    start <= slots[i].start
      and slots[i].start + slots[i].minutes <= end
      and every j in 0..i { slots[j].start + slots[j].minutes <= slots[i].start }
  }
}

spec fn are_cut_at_fixed_items(agenda: Agenda, stretches: [Stretch]) -> Bool {
  every k in 0..stretches.size {
    comes_next(agenda, stretches.get(k - 1), stretches[k].first, stretches[k].start)
  }
}

// A stretch opens the meeting, or else one fixed item fills the gap since the stretch before it.
spec fn comes_next(agenda: Agenda, previous: Stretch?, first: Int, start: Int) -> Bool {
  before = previous else return first == 0 and start == agenda.meeting.start
  first == before.past_last + 1
    and first <= agenda.items.size
    and agenda.items[before.past_last].kind is :fixed(fixed)
    and fixed.start == before.end
    and fixed.start + fixed.minutes == start
}

spec fn follows_the_rules(items: [Item], slots: [Slot], stretch: Stretch) -> Bool {
  Stretch { first, past_last, start, end, free } = stretch
  first <= past_last <= min(items.size, slots.size)
    and items[first..past_last].all(item => item.kind is not :fixed(_))
    and is_well_planned(items[first..past_last], slots[first..past_last], start, end, free)
}

// What a stretch's topics get depends on nothing outside it.
pub spec fn is_shared_by_itself(agenda: Agenda, slots: [Slot], stretch: Stretch) -> Bool {
  Stretch { first, past_last, start, end, .. } = stretch
  first <= past_last <= min(agenda.items.size, slots.size)
    and start <= end
    and minutes_of(slots[first..past_last])
      == rounding.share(agenda.items[first..past_last].map(item => need_of(item)), start, end)
}

pub spec fn minutes_of(slots: [Slot]) -> [Minutes] { slots.map(slot => slot.minutes) }

pub spec fn is_well_planned(items: [Item], slots: [Slot], start: Int, end: Int, free: Int) -> Bool {
  slots.size == items.size
    and run_back_to_back(slots, start, end - free)
    and lengths_are_in_range(items, slots, free)
    and lower_priorities_give_first(items, slots)
    and only_misfits_are_left_out(items, slots, end - start)
}

pub spec fn run_back_to_back(slots: [Slot], start: Int, end: Int) -> Bool {
  last = slots.last() else return start == end
  slots[0].start == start
    and last.start + last.minutes == end
    and every i in 1..slots.size { slots[i].start == slots[i - 1].start + slots[i - 1].minutes }
}

// Only a topic that isn't parked gets time, and none is shortened while there's time free.
spec fn lengths_are_in_range(items: [Item], slots: [Slot], free: Int) -> Bool {
  every i in 0..min(items.size, slots.size) {
    slots[i].minutes == 0
      or (items[i].kind is :topic(topic)
        and not topic.is_parked
        and topic.shortest <= slots[i].minutes <= topic.ideal
        and (free == 0 or slots[i].minutes == topic.ideal))
  }
}

spec fn lower_priorities_give_first(items: [Item], slots: [Slot]) -> Bool {
  every i in 0..min(items.size, slots.size) {
    every j in 0..min(items.size, slots.size) {
      if items[i].kind is :topic(topic) and items[j].kind is :topic(other) {
        if 0 < slots[i].minutes < topic.ideal and topic.priority < other.priority {
          slots[j].minutes <= other.shortest
        }
      }
    }
  }
}

// A topic is left out only if it wouldn't fit even with every lower priority gone, and the other
// topics that were kept at their shortest.
spec fn only_misfits_are_left_out(items: [Item], slots: [Slot], room: Int) -> Bool {
  every i in 0..min(items.size, slots.size) {
    if items[i].kind is :topic(topic) and not topic.is_parked and slots[i].minutes == 0 {
      topic.shortest + kept_minimums(items, slots, topic.priority) > room
    }
  }
}

pub spec fn kept_minimums(items: [Item], slots: [Slot], priority: Int) -> Int {
  range_list(0, min(items.size, slots.size)).sum(i => {
    if items[i].kind is :topic(topic) and slots[i].minutes > 0 and topic.priority <= priority {
      topic.shortest
    } else {
      0
    }
  })
}
