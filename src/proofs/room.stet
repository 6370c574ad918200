// Why a topic gets what it was offered, and why finding room costs no topic its place.
part of room

proof fn is_apart(day: Timetable, at: Size, number: Size) {
  require is_topic(day, at), number < day.planned.stretches.size, number != stretch_of(day, at)

  spec stretch = day.planned.stretches[number]
  claim outline.is_another_stretch(day.agenda.items, at, stretch.first, stretch.past_last)

  schedule.stretches_cover_the_day(day.agenda)
}

spec fn is_offered(day: Timetable, at: Size, offer: Offer) -> Bool {
  stretch = day.planned.stretches.get(offer.stretch) else return false
  offer.stretch != stretch_of(day, at) and is_foreseen(day, at, stretch, offer.outcome)
}

spec fn is_foreseen(day: Timetable, at: Size, stretch: Stretch, outcome: Outcome) -> Bool {
  Stretch { first, past_last, start, end, .. } = stretch
  items = day.agenda.items
  if not (outline.is_another_stretch(items, at, first, past_last) and start <= end) { return false }
  offset = outline.landing(items, at, first, past_last).position - first
  given = rounding.share(needs_with(items, at, stretch, offset), start, end)
  describes(outcome, day, stretch, given[offset], given.without(offset))
}

// What a stretch would be asked for, with the topic from `at` put in at this offset.
spec fn needs_with(items: [Item], at: Int, stretch: Stretch, offset: Int) -> [Need] {
  Stretch { first, past_last, .. } = stretch
  if not (0 <= offset <= past_last - first and past_last <= items.size) { return [] }
  needs = items[first..past_last].map(item => schedule.need_of(item))
  needs[..offset] + [asked_even_if_parked(items, at)] + needs[offset..]
}

// The claims' own version of `need_even_if_parked`, so that one slip can't change both.
spec fn asked_even_if_parked(items: [Item], at: Int) -> Need {
  some(:topic(topic)) = items.get(at)?.kind else return sharing.no_need
  Need { shortest: topic.shortest, ideal: topic.ideal, priority: topic.priority }
}

// Whether `reached` is the stretch `offered`, with the topic from `at` in it just where it lands.
spec fn has_taken_in(
  before: Timetable,
  at: Size,
  offered: Stretch,
  after: Timetable,
  reached: Stretch,
) -> Bool {
  items = before.agenda.items
  if not outline.is_another_stretch(items, at, offered.first, offered.past_last) { return false }
  offset = outline.landing(items, at, offered.first, offered.past_last).position - offered.first
  reached.start == offered.start
    and reached.end == offered.end
    and reached.past_last - reached.first == offered.past_last - offered.first + 1
    and reached.past_last <= after.agenda.items.size
    and after.agenda.items[reached.first..reached.past_last].without(offset)
      == items[offered.first..offered.past_last]
    and schedule.need_of(after.agenda.items[reached.first + offset])
      == asked_even_if_parked(items, at)
}

proof fn is_reached(before: Timetable, at: Size, number: Size, moved: Arranged, after: Timetable) {
  require is_topic(before, at),
    number < before.planned.stretches.size,
    number != stretch_of(before, at)
  require moved == take_to(before, at, number)
  require after.agenda.meeting == before.agenda.meeting, after.agenda.items == moved.items

  spec offered = before.planned.stretches[number]
  spec reached = after.planned.stretches[stretch_of(after, moved.at)]
  claim has_taken_in(before, at, offered, after, reached)
  claim moved.at - reached.first
    == outline.landing(before.agenda.items, at, offered.first, offered.past_last).position
      - offered.first

  is_apart(before, at, number)
  schedule.stretches_cover_the_day(before.agenda)
  schedule.stretches_cover_the_day(after.agenda)
  shift = if at < offered.first { 1 } else { 0 }
  prove schedule.is_a_stretch(before.agenda, offered)
    and schedule.is_a_stretch(after.agenda, reached)
  prove reached.first == offered.first - shift
  prove reached.past_last == offered.past_last - shift + 1
}

// What the scheduler takes this item to need, which for a parked topic is nothing.
spec fn need_unless_parked(day: Timetable, at: Int) -> Need {
  item = day.agenda.items.get(at) else return sharing.no_need
  schedule.need_of(item)
}

spec fn kept_minimum(day: Timetable, at: Int) -> Int {
  if has_time(day, at) { need_unless_parked(day, at).shortest } else { 0 }
}

// The minutes that a stretch would have left, with the topics that have time at their shortest.
spec fn unclaimed(day: Timetable, stretch: Stretch) -> Int {
  stretch.end
    - stretch.start
    - range_list(stretch.first, stretch.past_last).sum(at => kept_minimum(day, at))
}

// The shortest lengths of the topics that are sent to the stretch with this number.
spec fn arriving(day: Timetable, destinations: [Size?], number: Int) -> Int {
  range_list(0, destinations.size).sum(at => minimum_sent(day, destinations, at, number))
}

spec fn minimum_sent(day: Timetable, destinations: [Size?], at: Int, number: Int) -> Int {
  if destinations.get(at) is some(some(to)) and to == number {
    need_unless_parked(day, at).shortest
  } else {
    0
  }
}

// What's sent to each stretch fits in its unclaimed minutes, and a proposal that stays doesn't fit
// in what's left of any other's.
pub spec fn is_room_found(day: Timetable, destinations: [Size?]) -> Bool {
  are_for_proposals(day, destinations) and every number, stretch in day.planned.stretches {
    left = unclaimed(day, stretch) - arriving(day, destinations, number)
    left >= 0 and every at, destination in destinations {
      if destination is none
          and is_proposed(day, at)
          and not (stretch.first <= at <= stretch.past_last) {
        need_unless_parked(day, at).shortest > left
      }
    }
  }
}

spec fn is_weighed_up_to(
  day: Timetable,
  loads: [Load],
  destinations: [Size?],
  priority: Int,
  done: Int,
) -> Bool {
  are_for_proposals(day, destinations)
    and loads.size == day.planned.stretches.size
    and (every at, destination in destinations {
      destination is none or sharing.goes_ahead(need_unless_parked(day, at), at, priority, done)
    })
    and every number, stretch in day.planned.stretches {
      0 <= loads[number].unclaimed == unclaimed(day, stretch) - arriving(day, destinations, number)
        and every at, destination in destinations {
          if destination is none
              and is_proposed(day, at)
              and not (stretch.first <= at <= stretch.past_last)
              and sharing.goes_ahead(need_unless_parked(day, at), at, priority, done) {
            need_unless_parked(day, at).shortest > loads[number].unclaimed
          }
        }
    }
}

// Sending a topic to a stretch only leaves less there for those that already didn't fit.
proof fn one_more_arrives(
  day: Timetable,
  loads: [Load],
  destinations: [Size?],
  at: Size,
  to: Size,
  joined: Load,
) {
  spec need = need_unless_parked(day, at)

  require is_weighed_up_to(day, loads, destinations, need.priority, at), is_proposed(day, at)
  require to < loads.size, to != stretch_of(day, at)
  require 0 <= joined.unclaimed == loads[to].unclaimed - need.shortest

  claim is_weighed_up_to(
    day,
    loads.with_item_at(to, joined),
    destinations.with_item_at(at, to),
    need.priority,
    at + 1,
  )

  schedule.stretches_cover_the_day(day.agenda)
  prove destinations[at] is none
  prove are_for_proposals(day, destinations.with_item_at(at, to))
  arrivals_add_up(day, destinations, at, to)
}

proof fn arrivals_add_up(day: Timetable, destinations: [Size?], at: Size, to: Size) {
  require at < destinations.size, destinations[at] is none

  claim every number in 0..day.planned.stretches.size {
    arriving(day, destinations.with_item_at(at, to), number)
      == arriving(day, destinations, number)
        + if number == to { need_unless_parked(day, at).shortest } else { 0 }
  } by {
    // Only one term of the sum changes.
    sum_differs_at(
      range_list(0, destinations.size),
      at,
      i => minimum_sent(day, destinations, i, number),
      i => minimum_sent(day, destinations.with_item_at(at, to), i, number),
    )
  }
}

spec fn needs_in(day: Timetable, stretch: Stretch) -> [Need] {
  range_list(stretch.first, stretch.past_last).map(at => need_unless_parked(day, at))
}

spec fn timed_in(day: Timetable, stretch: Stretch) -> [Bool] {
  range_list(stretch.first, stretch.past_last).map(at => has_time(day, at))
}

proof fn is_admitted_by_itself(day: Timetable, stretch: Stretch) {
  require day.planned.stretches.has(stretch)

  spec (needs, timed) = (needs_in(day, stretch), timed_in(day, stretch))
  claim sharing.are_admitted(needs, timed, stretch.end - stretch.start)
  claim unclaimed(day, stretch)
    == stretch.end - stretch.start - sharing.minimums_ahead(needs, timed, lowest_priority + 1, 0)

  Stretch { first, past_last, .. } = stretch
  prove schedule.is_shared_by_itself(day.agenda, day.planned.slots, stretch)
  prove needs == day.agenda.items[first..past_last].map(item => schedule.need_of(item))
  prove timed
    == schedule.minutes_of(day.planned.slots[first..past_last]).map(minutes => minutes > 0)
}

proof fn minimums_fit(day: Timetable) {
  claim every stretch in day.planned.stretches { unclaimed(day, stretch) >= 0 } by {
    is_admitted_by_itself(day, stretch)
  }
}

spec fn are_between_their_fixed_items(
  day: Timetable,
  destinations: [Size?],
  origins: [Size],
) -> Bool {
  every at, origin in origins {
    every other_at, other in origins {
      if destinations.get(origin) is some(some(number))
          and day.planned.stretches.get(number) is some(stretch)
          and destinations.get(other) == some(none) {
        (other >= stretch.first or other_at < at) and (other < stretch.past_last or at < other_at)
      }
    }
  }
}

// Whether `after` is the day that `take_all` makes of these destinations.
pub spec fn is_carried_out(
  before: Timetable,
  destinations: [Size?],
  origins: List<Size>,
  after: Timetable,
) -> Bool {
  after.agenda.meeting == before.agenda.meeting
    and outline.are_only_reordered(
      before.agenda.items,
      Reordered { items: after.agenda.items, origins },
      at => destinations.get(at) is some(some(_)),
    )
    and are_between_their_fixed_items(before, destinations, origins)
}

spec fn will_have_time(day: Timetable, destinations: [Size?], at: Int) -> Bool {
  has_time(day, at) or destinations.get(at) is some(some(_))
}

spec fn will_be_in(day: Timetable, destinations: [Size?], at: Int, number: Int) -> Bool {
  stretch = day.planned.stretches.get(number) else return false
  if destinations.get(at) is some(some(to)) {
    to == number
  } else {
    stretch.first <= at < stretch.past_last
  }
}

// The stretch with this number keeps its hours, and holds what stayed in it or was sent there.
spec fn corresponds(
  before: Timetable,
  destinations: [Size?],
  origins: [Size],
  after: Timetable,
  number: Int,
) -> Bool {
  was = before.planned.stretches.get(number) else return false
  now = after.planned.stretches.get(number) else return false
  now.start == was.start
    and now.end == was.end
    and now.first <= now.past_last <= origins.size
    and (origins.get(now.past_last) else origins.size) == was.past_last
    and every at, origin in origins {
      (now.first <= at < now.past_last) == will_be_in(before, destinations, origin, number)
    }
}

proof fn stretches_correspond(
  before: Timetable,
  destinations: [Size?],
  origins: List<Size>,
  after: Timetable,
  number: Int,
) {
  require are_for_proposals(before, destinations),
    is_carried_out(before, destinations, origins, after)
  require 0 <= number < before.planned.stretches.size
  decreases number

  claim corresponds(before, destinations, origins, after, number)

  schedule.stretches_cover_the_day(before.agenda)
  schedule.stretches_cover_the_day(after.agenda)
  if number > 0 {
    stretches_correspond(before, destinations, origins, after, number - 1)
  }

  (was, now) = (before.planned.stretches[number], after.planned.stretches[number])
  prove schedule.is_a_stretch(before.agenda, was) and schedule.is_a_stretch(after.agenda, now)
  prove if number == 0 {
    now.first == was.first == 0
  } else {
    now.first > 0 and origins[now.first - 1] == was.first - 1
  }

  // The fixed item that closed it is still the next one.
  closing = origins.find(was.past_last) else origins.size
  if was.past_last < origins.size { has_a_position(origins, was.past_last) }
  prove (origins.get(closing) else origins.size) == was.past_last
  prove now.first <= closing
  prove every at, origin in origins {
    (now.first <= at < closing) == will_be_in(before, destinations, origin, number)
  }

  prove every at in now.first..closing { after.agenda.items[at].kind is not :fixed(_) }
  prove now.past_last == closing
}

spec fn is_an_order(origins: [Size]) -> Bool {
  is_permutation(origins.map(origin => Int(origin)), range_list(0, origins.size))
}

proof fn has_a_position(origins: [Size], origin: Size) {
  require is_an_order(origins), origin < origins.size

  claim origins.has(origin)

  prove range_list(0, origins.size)[origin] == origin
}

// A total over the items can be taken in their new order, over just the part where they count.
proof fn is_gathered(origins: [Size], first: Int, past_last: Int, weights: [Int]) {
  require is_an_order(origins), 0 <= first <= past_last <= origins.size == weights.size
  require every at, origin in origins {
    origin < weights.size and (first <= at < past_last or weights[origin] == 0)
  }

  claim range_list(0, past_last - first).sum(i => weights[origins[first + i]]) == weights.sum()

  order = origins.map(origin => Int(origin))

  // Reordering the items doesn't change their total.
  permutation_sum(order, range_list(0, origins.size), at => weights.get(at) else 0)
  gathered = order.map(at => weights.get(at) else 0)
  only_a_part_counts(gathered, first, past_last)
}

proof fn only_a_part_counts(weights: [Int], first: Int, past_last: Int) {
  require 0 <= first <= past_last <= weights.size
  require every at, weight in weights { first <= at < past_last or weight == 0 }

  claim weights.sum() == range_list(0, past_last - first).sum(i => weights[first + i])
}

spec fn will_be_timed(
  before: Timetable,
  destinations: [Size?],
  origins: [Size],
  now: Stretch,
) -> [Bool] {
  range_list(now.first, now.past_last)
    .map(at => origins.get(at) is some(origin) and will_have_time(before, destinations, origin))
}

// The topics that had time in a stretch and those that were sent there are just the ones that fit.
proof fn stretch_is_settled(
  before: Timetable,
  destinations: [Size?],
  origins: List<Size>,
  after: Timetable,
  number: Int,
) {
  require is_room_found(before, destinations), is_carried_out(before, destinations, origins, after)
  require corresponds(before, destinations, origins, after, number)

  spec (was, now) = (before.planned.stretches[number], after.planned.stretches[number])
  claim timed_in(after, now) == will_be_timed(before, destinations, origins, now)
  claim unclaimed(after, now) == unclaimed(before, was) - arriving(before, destinations, number)

  (needs, timed) = (needs_in(after, now), will_be_timed(before, destinations, origins, now))
  minimums_add_up(before, destinations, origins, after, number)
  prove every i, need in needs {
    if timed[i] {
      need.shortest > 0
    } else {
      need.shortest == 0
        or need.shortest + sharing.minimums_ahead(needs, timed, need.priority, i)
          > now.end - now.start
    }
  } by {
    if not timed[i] and need.shortest > 0 {
      is_still_left_out(before, destinations, origins, after, number, i)
    }

    if timed[i] {
      asks_for_time(before, destinations, origins, after, number, i)
    }
  }

  is_admitted_by_itself(after, now)
  sharing.admissions_agree(
    needs,
    timed,
    timed_in(after, now),
    now.end - now.start,
    lowest_priority + 1,
    0,
  )
}

proof fn asks_for_time(
  before: Timetable,
  destinations: [Size?],
  origins: List<Size>,
  after: Timetable,
  number: Int,
  offset: Int,
) {
  require are_for_proposals(before, destinations),
    is_carried_out(before, destinations, origins, after)
  require corresponds(before, destinations, origins, after, number)

  spec now = after.planned.stretches[number]

  require 0 <= offset < now.past_last - now.first,
    will_be_timed(before, destinations, origins, now)[offset]

  claim needs_in(after, now)[offset].shortest > 0

  schedule.stretches_cover_the_day(after.agenda)
  prove after.agenda.items[now.first + offset].kind is not :fixed(_)
}

proof fn minimums_add_up(
  before: Timetable,
  destinations: [Size?],
  origins: List<Size>,
  after: Timetable,
  number: Int,
) {
  require are_for_proposals(before, destinations),
    is_carried_out(before, destinations, origins, after)
  require corresponds(before, destinations, origins, after, number)

  spec (was, now) = (before.planned.stretches[number], after.planned.stretches[number])
  claim sharing.minimums_ahead(
    needs_in(after, now),
    will_be_timed(before, destinations, origins, now),
    lowest_priority + 1,
    0,
  ) == was.end - was.start - unclaimed(before, was) + arriving(before, destinations, number)

  schedule.stretches_cover_the_day(before.agenda)
  positions = range_list(0, origins.size)
  weights = positions.map(at => minimum_in(before, destinations, at, number))
  is_gathered(origins, now.first, now.past_last, weights)
  prove every at in 0..origins.size { destinations[at] is none or not has_time(before, at) }
  stayed =
    positions.map(at => if was.first <= at < was.past_last { kept_minimum(before, at) } else { 0 })
  prove weights.sum() == stayed.sum() + arriving(before, destinations, number)
  only_a_part_counts(stayed, was.first, was.past_last)
  prove stayed.sum() == range_list(was.first, was.past_last).sum(at => kept_minimum(before, at))
  (needs, timed) = (needs_in(after, now), will_be_timed(before, destinations, origins, now))
  prove every i in 0..needs.size {
    weights[origins[now.first + i]] == if timed[i] { needs[i].shortest } else { 0 }
  }

  prove sharing.minimums_ahead(needs, timed, lowest_priority + 1, 0) == weights.sum()
}

spec fn minimum_in(day: Timetable, destinations: [Size?], at: Int, number: Int) -> Int {
  if will_be_in(day, destinations, at, number) and will_have_time(day, destinations, at) {
    need_unless_parked(day, at).shortest
  } else {
    0
  }
}

// The topics that kept it out are still there, and still ahead of it.
proof fn is_still_left_out(
  before: Timetable,
  destinations: [Size?],
  origins: List<Size>,
  after: Timetable,
  number: Int,
  offset: Int,
) {
  require are_for_proposals(before, destinations),
    is_carried_out(before, destinations, origins, after)
  require corresponds(before, destinations, origins, after, number)

  spec (was, now) = (before.planned.stretches[number], after.planned.stretches[number])
  spec (needs, timed) = (needs_in(after, now), will_be_timed(before, destinations, origins, now))

  require 0 <= offset < now.past_last - now.first, not timed[offset], needs[offset].shortest > 0

  claim needs[offset].shortest
      + sharing.minimums_ahead(needs, timed, needs[offset].priority, offset)
    > now.end - now.start

  origin = origins[now.first + offset]
  need = need_unless_parked(before, origin)
  prove need == needs[offset] and was.first <= origin < was.past_last <= origins.size
  prove every at in 0..origins.size { destinations[at] is none or not has_time(before, at) }
  is_admitted_by_itself(before, was)
  ahead = sharing.minimums_ahead(
    needs_in(before, was),
    timed_in(before, was),
    need.priority,
    origin - was.first,
  )
  prove need.shortest + ahead > now.end - now.start
  prove ahead
    == range_list(was.first, was.past_last).sum(at => minimum_ahead_of(before, was, origin, at))
  weights = range_list(0, origins.size).map(at => minimum_ahead_of(before, was, origin, at))
  only_a_part_counts(weights, was.first, was.past_last)
  prove ahead == weights.sum()
  is_gathered(origins, now.first, now.past_last, weights)
  prove every i in 0..needs.size {
    weights[origins[now.first + i]]
      <= if timed[i] and sharing.goes_ahead(needs[i], i, need.priority, offset) {
        needs[i].shortest
      } else {
        0
      }
  }
}

spec fn minimum_ahead_of(day: Timetable, stretch: Stretch, topic: Int, at: Int) -> Int {
  is_ahead = sharing.goes_ahead(
    need_unless_parked(day, at),
    at,
    need_unless_parked(day, topic).priority,
    topic,
  )
  if stretch.first <= at < stretch.past_last and is_ahead { kept_minimum(day, at) } else { 0 }
}

proof fn topic_is_settled(
  before: Timetable,
  destinations: [Size?],
  origins: List<Size>,
  after: Timetable,
  at: Size,
) {
  require is_room_found(before, destinations), is_carried_out(before, destinations, origins, after)
  require at < origins.size, after.agenda.items[at].kind is :topic(_)

  spec origin = origins[at]
  spec number = destinations[origin] else stretch_of(before, origin)
  claim has_time(after, at) == will_have_time(before, destinations, origin)
  claim stretch_of(after, at) == number

  schedule.stretches_cover_the_day(after.agenda)
  prove will_be_in(before, destinations, origin, number)
  stretches_correspond(before, destinations, origins, after, number)
  now = after.planned.stretches[number]
  stretch_is_settled(before, destinations, origins, after, number)
  prove timed_in(after, now)[at - now.first]
    == will_be_timed(before, destinations, origins, now)[at - now.first]
}

proof fn is_still_too_long(
  before: Timetable,
  destinations: [Size?],
  origins: List<Size>,
  after: Timetable,
  at: Size,
  number: Size,
) {
  require is_room_found(before, destinations), is_carried_out(before, destinations, origins, after)
  require is_proposed(after, at), number < after.planned.stretches.size

  spec stretch = after.planned.stretches[number]
  claim stretch.first <= at <= stretch.past_last
    or need_unless_parked(after, at).shortest > unclaimed(after, stretch)

  schedule.stretches_cover_the_day(before.agenda)
  schedule.stretches_cover_the_day(after.agenda)

  // The last stretch is still the last, so each new stretch is one of the old ones.
  stretches_correspond(before, destinations, origins, after, before.planned.stretches.size - 1)
  stretches_correspond(before, destinations, origins, after, number)  // This one, in particular.
  stretch_is_settled(before, destinations, origins, after, number)
  topic_is_settled(before, destinations, origins, after, at)
  origin = origins[at]
  prove destinations[origin] is none and is_proposed(before, origin)
  prove need_unless_parked(after, at) == need_unless_parked(before, origin)
}

proof fn room_takes_unclaimed_minutes(day: Timetable, at: Size, stretch: Stretch) {
  require is_proposed(day, at), has_room_for(day, at, stretch)

  claim need_unless_parked(day, at).shortest <= unclaimed(day, stretch)

  Stretch { first, past_last, start, end, .. } = stretch
  offset = outline.landing(day.agenda.items, at, first, past_last).position - first
  needs = needs_with(day.agenda.items, at, stretch, offset)
  given = rounding.share(needs, start, end)
  others = given.without(offset)
  prove every i in 0..past_last - first {
    needs.without(offset)[i] == need_unless_parked(day, first + i)
  }

  prove every i in 0..past_last - first { kept_minimum(day, first + i) <= others[i] }
  prove range_list(first, past_last).sum(i => kept_minimum(day, i)) <= others.sum()
}
