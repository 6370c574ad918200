// Finds room for a topic in the day's other stretches.
part proofs/room

import ./agenda { Item, Topic, lowest_priority }
import ./outline { Arranged, Place, Reordered }
import ./rounding
import ./schedule { Stretch }
import ./sharing { Minutes, Need }
import ./timetable { Timetable }

// What would happen if a topic went to a stretch. `displaced` has the positions of the topics that
// would lose all their time.
pub type Outcome =
  | has_room(gets: Minutes, others_lose: Int)
  | displaces(gets: Minutes, displaced: List<Size>)
  | does_not_fit

// A stretch is known by its number, which is how many fixed items come before it.
pub data Offer { stretch: Size, outcome: Outcome }

// Returns an offer from each other stretch that lasts a minute or more, in time order.
pub fn offers(day: Timetable, at: Size) -> List<Offer> {
  require is_topic(day, at)

  spec stretches = day.planned.stretches
  claim result.map(offer => Int(offer.stretch)) == range_list(0, stretches.size).filter(
    number => number != stretch_of(day, at) and stretches[number].start < stretches[number].end
  )
  claim every offer in result { is_offered(day, at, offer) }
  claim every offer in result {
    (offer.outcome is :has_room(_, _)) == has_room_for(day, at, stretches[offer.stretch])
  }

  home = stretch_of(day, at)
  var listed = List<Offer>()
  for number, stretch in day.planned.stretches {
    if number != home and stretch.start < stretch.end {
      proof is_apart(day, at, number)
      listed.push(Offer { stretch: number, outcome: outcome_in(day, at, stretch) })
    }
  }

  listed
}

// Ties go to the earlier topic, so the stretch is shared out with this one just where it would
// land.
fn outcome_in(day: Timetable, at: Size, stretch: Stretch) -> Outcome {
  proved require outline.is_another_stretch(day.agenda.items, at, stretch.first, stretch.past_last)
  proved require stretch.start <= stretch.end

  claim is_foreseen(day, at, stretch, result)

  Stretch { first, past_last, start, end, .. } = stretch
  offset = outline.landing(day.agenda.items, at, first, past_last).position - first
  var needs = day.agenda.items[first..past_last].map(item => schedule.need_of(item))
  needs.insert(offset, need_even_if_parked(day, at))
  prove needs == needs_with(day.agenda.items, at, stretch, offset)
  var given = rounding.share(needs, start, end)
  gets = given.remove(offset)
  if gets == 0 { return :does_not_fit }

  had = day.planned.slots[first..past_last]
  var displaced = List<Size>()
  for i, slot in had {
    invariant displaced == losers(day, first, first + i, given)

    if slot.minutes > 0 and given[i] == 0 { displaced.push(first + i) }
  }

  if not displaced.is_empty() { return :displaces(gets, displaced) }
  :has_room(gets, had.sum(slot => slot.minutes) - given.sum())
}

// Takes a topic to the stretch with this number, and brings it back if it's parked.
pub fn take_to(day: Timetable, at: Size, number: Size) -> Arranged {
  require is_topic(day, at)
  require number < day.planned.stretches.size and number != stretch_of(day, at)

  claim is_taken(day.agenda.items, at, result)
  claim agenda.is_well_nested(result.items)
    and agenda.fixed_items_fit(day.agenda.meeting, result.items)

  proof is_apart(day, at, number)
  stretch = day.planned.stretches[number]
  var moved = outline.land(day.agenda.items, at, stretch.first, stretch.past_last)
  moved.items[moved.at].kind = :topic(Topic { ..topic_at(day, at), is_parked: false })
  moved
}

fn stretch_of(day: Timetable, at: Size) -> Size {
  claim if at < day.agenda.items.size {
    day.planned.stretches.get(result) is some(stretch) and stretch.first <= at <= stretch.past_last
  }

  proof schedule.stretches_cover_the_day(day.agenda)
  day.planned.stretches.partition_point(stretch => stretch.past_last < at)
}

fn is_topic(day: Timetable, at: Size) -> Bool { day.agenda.items.get(at)?.topic() is not none }

fn topic_at(day: Timetable, at: Size) -> Topic {
  day.agenda.items[at].topic() else panic("only a topic is given room")
}

// A parked topic is weighed as if it weren't parked.
fn need_even_if_parked(day: Timetable, at: Size) -> Need {
  Topic { shortest, ideal, priority, .. } = topic_at(day, at)
  Need { shortest, ideal, priority }
}

// Returns none if no other stretch has room for this topic.
pub fn best_stretch(day: Timetable, at: Size) -> Size? {
  best_of(loads_of(day), stretch_of(day, at), need_even_if_parked(day, at))
}

// Finds room for the topics that are proposed for parking. Returns each item's destination, which
// is the number of the stretch that it should go to, or none if it stays.
pub fn find_destinations(day: Timetable) -> List<Size?> {
  claim is_room_found(day, result)

  var loads = loads_of(day), destinations = List<Size?>.filled(day.agenda.items.size, none)
  proof minimums_fit(day)
  for priority in 1..lowest_priority + 1 {
    invariant is_weighed_up_to(day, loads, destinations, priority, 0)

    for at in 0..destinations.size {
      invariant is_weighed_up_to(day, loads, destinations, priority, at)

      if not day.is_proposed(at) or topic_at(day, at).priority != priority { continue }

      // The topic had no time, so its own stretch is the same without it.
      need = need_even_if_parked(day, at)
      best = best_of(loads, stretch_of(day, at), need) else continue
      spec before = loads
      loads[best].add(need)
      proof one_more_arrives(day, before, destinations, at, best, loads[best])
      destinations[at] = best
    }
  }

  destinations
}

// A topic's place depends on the sessions around it, and not on which other topics come and go. So
// they can all be placed in the running order as it stands.
pub fn take_all(day: Timetable, destinations: [Size?]) -> Reordered {
  proved require are_for_proposals(day, destinations)

  claim outline.are_only_reordered(
    day.agenda.items,
    result,
    at => destinations.get(at) is some(some(_)),
  )
  claim are_between_their_fixed_items(day, destinations, result.origins)

  items = day.agenda.items
  places: List<Place?> = List.filled_by(items.size, at => {
    stretch = day.planned.stretches[try destinations[at]]
    outline.landing(items, at, stretch.first, stretch.past_last)
  })

  outline.land_all(items, places)
}

// Leaving its own stretch has the same effect wherever the topic goes, so that isn't weighed.
fn best_of(loads: [Load], home: Size, need: Need) -> Size? {
  claim if result is some(number) {
    number < loads.size and number != home and need.shortest <= loads[number].unclaimed
  } else {
    every number, load in loads { number == home or need.shortest > load.unclaimed }
  }

  var best: Merit? = none
  for number, load in loads {
    if number == home or need.shortest > load.unclaimed { continue }
    merit = Merit { gains: load.gains(need), nearness: -(number - home).abs(), stretch: number }
    if best is some(rival) and rival > merit { continue }
    best = merit
  }

  best?.stretch
}

// How good a stretch is for a topic. The fields are compared in this order, and greater is better.
data Merit {
  gains: ByPriority,
  // Minus the number of fixed items between it and the topic's own stretch.
  nearness: Int,
  // Its number, so that the later of two equals wins.
  stretch: Size,
}

Merit is Ordered

// Minutes for each priority, from the highest.
type ByPriority = [Int; lowest_priority]

// The totals for the topics that have time in a stretch. Every change to the agenda weighs each
// topic that doesn't fit against each stretch, so that's done on these, without sharing it out.
// Rounding only trades minutes between equal priorities, so it changes none of their totals.
type Load {
  // The minutes that would be left with every topic at its shortest. The stretch has room for just
  // the topics whose shortest length fits in these.
  unclaimed: Int,
  // How far the topics could grow from there.
  slack: ByPriority = [0; lowest_priority],
}

fn loads_of(day: Timetable) -> List<Load> {
  claim result.size == day.planned.stretches.size
  claim every number, stretch in day.planned.stretches {
    result[number].unclaimed == unclaimed(day, stretch)
  }

  day.planned.stretches.map(stretch => {
    var load = Load { unclaimed: stretch.end - stretch.start }
    for at in stretch.first..stretch.past_last {
      invariant load.unclaimed
        == stretch.end
          - stretch.start
          - range_list(stretch.first, at).sum(i => kept_minimum(day, i))

      if day.planned.slots[at].minutes > 0 { load.add(need_even_if_parked(day, at)) }
    }

    load
  })
}

fn Load.add(edit self, need: Need) {
  @unclaimed -= need.shortest
  @slack[need.priority - 1] += need.ideal - need.shortest
}

// The minutes that each priority gets beyond its shortest lengths. The highest is served first.
fn Load.growth(self) -> ByPriority {
  var growth = [0; lowest_priority], left = @unclaimed
  for rank, slack in @slack {
    growth[rank] = min(slack, left)
    left -= growth[rank]
  }

  growth
}

// The minutes that each priority would gain in all, or lose, if this topic joined the stretch.
fn Load.gains(self, need: Need) -> ByPriority {
  var joined = copy self
  joined.add(need)
  var gains = joined.growth()
  for rank, minutes in @growth() { gains[rank] -= minutes }
  gains[need.priority - 1] += need.shortest
  gains
}

// The rest of this file states the rules that these moves are proved to follow.

// What's said of a stretch is what comes of taking the topic there.
pub proof fn offers_are_kept(
  before: Timetable,
  at: Size,
  offer: Offer,
  moved: Arranged,
  after: Timetable,
) {
  require is_topic(before, at), offers(before, at).has(offer)
  require moved == take_to(before, at, offer.stretch)
  require after.agenda.meeting == before.agenda.meeting, after.agenda.items == moved.items

  spec offered = before.planned.stretches[offer.stretch]
  spec reached = after.planned.stretches[stretch_of(after, moved.at)]
  spec minutes = schedule.minutes_of(after.planned.slots[reached.first..reached.past_last])
  spec offset = moved.at - reached.first
  claim reached.start == offered.start and reached.end == offered.end
  claim after.agenda.items[reached.first..reached.past_last].without(offset)
    == before.agenda.items[offered.first..offered.past_last]
  claim describes(offer.outcome, before, offered, minutes[offset], minutes.without(offset))

  is_reached(before, at, offer.stretch, moved, after)
  prove after.agenda.items[reached.first..reached.past_last].map(item => schedule.need_of(item))
    == needs_with(before.agenda.items, at, offered, offset)
}

// After `take_all`, the topics with time are those that had it and those that were moved. Each is
// in the stretch that it was sent to, or else where it was.
pub proof fn no_topic_loses_its_place(
  before: Timetable,
  destinations: [Size?],
  origins: List<Size>,
  after: Timetable,
) {
  require is_room_found(before, destinations), is_carried_out(before, destinations, origins, after)

  claim keeps_places(before, destinations, origins, after)

  prove every at, origin in origins {
    if after.agenda.items[at].kind is :topic(_) {
      has_time(after, at) == will_have_time(before, destinations, origin)
        and stretch_of(after, at) == (destinations[origin] else stretch_of(before, origin))
    }
  } by {
    topic_is_settled(before, destinations, origins, after, at)
  }
}

pub spec fn keeps_places(
  before: Timetable,
  destinations: [Size?],
  origins: [Size],
  after: Timetable,
) -> Bool {
  every at, origin in origins {
    if after.agenda.items.get(at)?.kind is some(:topic(_)) {
      if destinations.get(origin) is some(some(number)) {
        not has_time(before, origin) and has_time(after, at) and stretch_of(after, at) == number
      } else {
        has_time(after, at) == has_time(before, origin)
          and stretch_of(after, at) == stretch_of(before, origin)
      }
    }
  }
}

pub proof fn no_room_is_missed(
  before: Timetable,
  destinations: [Size?],
  origins: List<Size>,
  after: Timetable,
) {
  require is_room_found(before, destinations), is_carried_out(before, destinations, origins, after)

  claim has_no_room_for_proposals(after)

  prove every at in 0..after.agenda.items.size {
    every number, stretch in after.planned.stretches {
      if is_proposed(after, at) and has_room_for(after, at, stretch) { false }
    }
  } by {
    is_still_too_long(before, destinations, origins, after, at, number)
    room_takes_unclaimed_minutes(after, at, stretch)
  }
}

pub spec fn has_no_room_for_proposals(day: Timetable) -> Bool {
  every at in 0..day.agenda.items.size {
    every stretch in day.planned.stretches {
      not (is_proposed(day, at) and has_room_for(day, at, stretch))
    }
  }
}

// Whether this is another stretch, in which the topic would get time and cost no other its place.
pub spec fn has_room_for(day: Timetable, at: Size, stretch: Stretch) -> Bool {
  Stretch { first, past_last, start, end, .. } = stretch
  items = day.agenda.items
  if not (outline.is_another_stretch(items, at, first, past_last) and start <= end) { return false }
  offset = outline.landing(items, at, first, past_last).position - first
  given = rounding.share(needs_with(items, at, stretch, offset), start, end)
  given[offset] > 0 and losers(day, first, past_last, given.without(offset)).is_empty()
}

// Whether this is the outcome if the topic `gets` this much, and the stretch's items are `given`
// these.
pub spec fn describes(
  outcome: Outcome,
  day: Timetable,
  stretch: Stretch,
  gets: Int,
  given: [Minutes],
) -> Bool {
  Stretch { first, past_last, .. } = stretch
  if not (first <= past_last <= day.planned.slots.size and given.size == past_last - first) {
    return false
  }

  had = day.planned.slots[first..past_last]
  left_out = losers(day, first, past_last, given)
  match outcome {
    :has_room(minutes, others_lose) => 0 < minutes == gets
      and left_out.is_empty()
      and others_lose == had.sum(slot => slot.minutes) - given.sum()
    :displaces(minutes, displaced) =>
      0 < minutes == gets and not left_out.is_empty() and displaced == left_out
    :does_not_fit => gets == 0
  }
}

// The positions of the topics that have time, and would be given none.
pub spec fn losers(day: Timetable, first: Int, past_last: Int, given: [Minutes]) -> [Int] {
  range_list(first, past_last).filter(i => has_time(day, i) and given.get(i - first) == 0)
}

pub spec fn has_time(day: Timetable, at: Int) -> Bool {
  day.planned.slots.get(at) is some(slot) and slot.minutes > 0
}

// One topic has moved, and isn't parked. The other items keep their order and depth.
pub spec fn is_taken(items: [Item], from: Int, moved: Arranged) -> Bool {
  was = items.get(from) else return false
  now = moved.items.get(moved.at) else return false
  moved.items.without(moved.at) == items.without(from)
    and now.title == was.title
    and was.kind is :topic(topic)
    and now.kind == :topic(Topic { ..topic, is_parked: false })
}

// Only a topic that's proposed for parking is sent anywhere, and that's to another stretch.
pub spec fn are_for_proposals(day: Timetable, destinations: [Size?]) -> Bool {
  destinations.size == day.agenda.items.size and every at, destination in destinations {
    if destination is some(number) {
      is_proposed(day, at)
        and day.planned.stretches.get(number) is some(stretch)
        and not (stretch.first <= at <= stretch.past_last)
    }
  }
}

pub spec fn is_proposed(day: Timetable, at: Int) -> Bool {
  day.agenda.items.get(at)?.kind is some(:topic(topic))
    and not topic.is_parked
    and day.spans.get(at) == some(none)
}
