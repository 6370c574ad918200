// Why a topic gets what it was offered, and why finding room costs no topic its place.
part of room

proof fn is_apart(day: Timetable, at: Size, number: Size) {
  require is_topic(day, at), number < day.planned.stretches.size, number != stretch_of(day, at)

  spec stretch = day.planned.stretches[number]
  claim outline.is_another_stretch(day.agenda.items, at, stretch.first, stretch.after)

  schedule.stretches_cover_the_day(day.agenda)
}

spec fn is_offered(day: Timetable, at: Size, offer: Offer) -> Bool {
  stretch = day.planned.stretches.get(offer.stretch) else return false
  offer.stretch != stretch_of(day, at) and is_foreseen(day, at, stretch, offer.outcome)
}

spec fn is_foreseen(day: Timetable, at: Size, stretch: Stretch, outcome: Outcome) -> Bool {
  Stretch { first, after, start, end, .. } = stretch
  items = day.agenda.items
  if not (outline.is_another_stretch(items, at, first, after) and start <= end) { return false }
  offset = outline.landing(items, at, first, after).0 - first
  given = sharing.share(needs_with(items, at, stretch, offset), end - start)
  describes(outcome, day, stretch, given[offset], given.without(offset))
}

// What a stretch would be asked for, with the topic from `at` put in at this offset.
spec fn needs_with(items: [Item], at: Int, stretch: Stretch, offset: Int) -> [Need] {
  Stretch { first, after, .. } = stretch
  if not (0 <= offset <= after - first and after <= items.size) { return [] }
  needs = items[first..after].map(item => schedule.need_of(item))
  needs[..offset] + [asked_for(items, at)] + needs[offset..]
}

spec fn asked_for(items: [Item], at: Int) -> Need {
  some(:topic(topic)) = items.get(at)?.kind else return sharing.no_need
  Need { shortest: topic.shortest, ideal: topic.ideal, priority: topic.priority }
}

// Whether `reached` is the stretch `offered`, with the topic from `at` in it just where it lands.
spec fn has_taken_in(
  before: Timetable,
  at: Size,
  offered: Stretch,
  after: Timetable,
  reached: Stretch,
) -> Bool {
  items = before.agenda.items
  if not outline.is_another_stretch(items, at, offered.first, offered.after) { return false }
  offset = outline.landing(items, at, offered.first, offered.after).0 - offered.first
  reached.start == offered.start
    and reached.end == offered.end
    and reached.after - reached.first == offered.after - offered.first + 1
    and reached.after <= after.agenda.items.size
    and after.agenda.items[reached.first..reached.after].without(offset)
      == items[offered.first..offered.after]
    and schedule.need_of(after.agenda.items[reached.first + offset]) == asked_for(items, at)
}

proof fn is_reached(before: Timetable, at: Size, number: Size, moved: Arranged, after: Timetable) {
  require is_topic(before, at),
    number < before.planned.stretches.size,
    number != stretch_of(before, at)
  require moved == take_to(before, at, number)
  require after.agenda.meeting == before.agenda.meeting, after.agenda.items == moved.items

  spec offered = before.planned.stretches[number]
  spec reached = after.planned.stretches[stretch_of(after, moved.at)]
  claim has_taken_in(before, at, offered, after, reached)
  claim moved.at - reached.first
    == outline.landing(before.agenda.items, at, offered.first, offered.after).0 - offered.first

  is_apart(before, at, number)
  schedule.stretches_cover_the_day(before.agenda)
  schedule.stretches_cover_the_day(after.agenda)
  shift = if at < offered.first { 1 } else { 0 }
  prove schedule.is_a_stretch(before.agenda, offered)
    and schedule.is_a_stretch(after.agenda, reached)
  prove reached.first == offered.first - shift
  prove reached.after == offered.after - shift + 1
}
