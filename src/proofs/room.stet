// Why a topic gets what it was offered, and why finding room costs no topic its place.
part of room

proof fn is_apart(day: Timetable, at: Size, number: Size) {
  require is_topic(day, at), number < day.planned.stretches.size, number != stretch_of(day, at)

  spec stretch = day.planned.stretches[number]
  claim outline.is_another_stretch(day.agenda.items, at, stretch.first, stretch.after)

  schedule.stretches_cover_the_day(day.agenda)
}
