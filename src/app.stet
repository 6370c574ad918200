// The state of the interface, and what the organizer can do to it. It knows nothing of the screen.
import ./agenda { Agenda, Item, Kind, Meeting, Priority, Topic, end_of }
import ./clock { minutes_per_day, minutes_step }
import ./form { Form }
import ./outline { Arranged, Direction, Reordered }
import ./room { Offer }
import ./timetable { Timetable }

// The whole state is copied for each key, which is why the large parts are frozen.
pub type App {
  pub readonly day: Frozen<Timetable>,
  // Where `find_room` would send each item. It's kept because every frame counts them.
  pub readonly destinations: Frozen<List<Size?>>,
  // The position of an item, or 0 if there are none.
  pub readonly selected: Size = 0,
  pub page: Page = :board,
  pub form: Form? = none,
  pub choice: Choice? = none,
  pub readonly notice: Notice = Notice {},
  // Why the latest changes aren't in the file.
  pub warning: Text = "",
  past: List<Version> = [],
  undone: List<Version> = [],
}
  claim @destinations.value == room.find_destinations(@day)
  claim room.is_room_found(@day, @destinations)
  claim @selected < max(@day.agenda.items.size, 1)
  // Whatever changes the agenda can be undone. `set_agenda` is only the last step of a change.
  claim every method except [undo, redo, set_agenda] {
    if @day.agenda == old @day.agenda {
      @past == old @past and @undone == old @undone
    } else {
      remembers(@past, old @past, old @day.agenda) and @undone.is_empty()
    }
  }

pub type Page = board | handout | help

// What came of the last key. `short` stands in for `text` if that's too long for the screen.
pub data Notice { text: Text = "", short: Text? = none }

// The stretches that the selected topic could go to, and the line that's chosen so far.
pub data Choice { offers: Frozen<List<Offer>>, line: Size }

data Version { agenda: Frozen<Agenda>, selected: Size }

pub fn App.new(take plan: Agenda) -> App {
  claim result.day.agenda == old plan and not result.was_edited()

  day = Timetable(plan)
  App { destinations: Frozen.of(room.find_destinations(day)), day: Frozen.of(day) }
}

// Whether the agenda was ever changed in this run, even if that has been undone.
pub fn App.was_edited(self) -> Bool { not @past.is_empty() or not @undone.is_empty() }

// Replaces any earlier notice.
pub fn App.notify(edit self, take text: Text, take short: Text? = none) {
  @notice = Notice { text, short }
}

pub fn App.clear_notice(edit self) { @notify("") }

// Selects the nearest item to this position.
pub fn App.select(edit self, at: Int) {
  @selected = at.clamp(0, max(@day.agenda.items.size - 1, 0))
}

pub fn App.move(edit self, direction: Direction) {
  spec before = old @day.agenda
  claim @day.agenda.meeting == before.meeting
    and outline.keeps_contents(before.items, @day.agenda.items)

  // Only the order of the fixed items can stop a move.
  claim if not before.items.is_empty()
      and outline.move(before.items, old @selected, direction) is some(moved)
      and agenda.fixed_items_fit(before.meeting, moved.items) {
    @day.agenda.items == moved.items and @selected == moved.at
  } else {
    @day.agenda == before and @selected == old @selected
  }

  items = @day.agenda.items
  if items.is_empty() { return }
  moved = outline.move(items, @selected, direction) else {
    if direction is :inward {
      @notify(agenda.Problem.no_session(items[@selected].title).message())
    }

    return
  }

  proof outline.a_move_loses_nothing(items, @selected, moved)
  @rearrange(moved)
}

pub fn App.offer_stretches(edit self) {
  claim @day.agenda == old @day.agenda and @selected == old @selected
  claim if old @choice is none and @choice is some(choice) {
    choice.offers.value == room.offers(@day, @selected)
  }

  if @day.agenda.items.get(@selected)?.topic() is none { return @notify("Select a topic to move.") }

  offers = room.offers(@day, @selected)
  if offers.is_empty() { return @notify("There's no other stretch.") }
  best = room.best_stretch(@day, @selected)
  line = offers.find_where(offer => offer.stretch == best) else 0
  @choice = Choice { offers: Frozen.of(offers), line }
}

// Takes the selected topic to the stretch with this number, and brings it back if it's parked.
pub fn App.take_to(edit self, stretch: Size) {
  spec before = old self
  claim @day.agenda.meeting == before.day.agenda.meeting
  claim room.take_to(before.day, before.selected, stretch)
    == Arranged { items: @day.agenda.items, at: @selected }

  @rearrange(room.take_to(@day, @selected, stretch))
}

pub fn App.find_room(edit self) {
  spec before = old self
  spec reordered = room.take_all(before.day, before.destinations)
  claim @day.agenda.meeting == before.day.agenda.meeting
  claim if before.day.proposals().is_empty() {
    @day.agenda == before.day.agenda and @selected == before.selected
  } else {
    @day.agenda.items == reordered.items and reordered.origins.get(@selected) == before.selected
  }

  claim before.day.proposals().is_empty()
    or room.keeps_places(before.day, before.destinations, reordered.origins, @day)

  claim room.has_no_room_for_proposals(@day)

  proposed = @day.proposals().size
  if proposed == 0 { return @notify("Everything fits.") }

  destinations = @destinations
  Reordered { items, origins } = room.take_all(@day, destinations)
  selected = origins.find(@selected) else panic("no item is lost")
  @change(@day.agenda.meeting, Arranged { items, at: selected }) catch problem {
    panic("only topics were moved, but: {problem.message()}")
  }

  proof room.no_topic_loses_its_place(before.day, destinations, origins, @day)
  proof room.no_room_is_missed(before.day, destinations, origins, @day)
  var moved = List<Size>()
  for at, origin in origins {
    if destinations[origin] is not none { moved.push(at) }
  }

  @report_moves(moved, left: proposed - moved.size)
}

// Names the topics that are now at these positions, and counts those that were left with no room.
fn App.report_moves(edit self, moved: [Size], left: Int) {
  no_room = "No room for {left.with_noun("topic", "topics")}."
  if moved.is_empty() { return @notify(no_room) }

  moves = moved.map(at => {
    span = @day.spans[at] else panic("a topic only goes where it has room")
    "{@day.agenda.items[at].title} to {clock.time_text(span.start)}"
  })

  ending = if left > 0 { " {no_room}" } else { "" }
  @notify(
    "Moved {moves.join(", ")}.{ending}",
    short: "Moved {moved.size.with_noun("topic", "topics")}.{ending}",
  )
}

pub fn App.remove(edit self) {
  spec before = old @day.agenda
  claim @day.agenda.meeting == before.meeting
  claim if before.items.is_empty() {
    @day.agenda == before
  } else {
    outline.is_only_removed(before.items, old @selected, @day.agenda.items)
  }

  title = @day.agenda.items.get(@selected)?.title else return
  @notify("Deleted “{title}”. Press u to undo.")
  @rearrange(outline.remove(@day.agenda.items, @selected))
}

pub fn App.edit_selected(edit self) {
  item = @day.agenda.items.get(@selected) else return
  @form = form.of_item(item)
}

// Closes the form, or else leaves it open with its error, and returns the field to correct.
pub fn App.submit(edit self) -> form.Field? {
  // What was typed is either in the agenda, or still in the form.
  claim if old @form is some(typed) {
    if @form is some(open) {
      open.answers == typed.answers and @day.agenda == old @day.agenda
    } else {
      is_entered(typed, old self, self)
    }
  }

  typed = @form else return none
  @apply(typed) catch e {
    message = match e {
      form.Mistake(mistake) => mistake.message
      agenda.Problem(problem) => problem.message()
    }

    @form = Form { ..typed, error: message }
    return if e is form.Mistake(mistake) { mistake.field } else { none }
  }

  @form = none
  none
}

fn App.apply(edit self, typed: Form) {
  claim if succeeds { is_entered(typed, old self, self) } else { identical(self, old self) }

  title = typed.title()
  kind: Kind = match typed.subject {
    :topic => :topic(typed.topic())
    :session => :session
    :fixed => :fixed(typed.fixed())
    :meeting =>
      return @change(typed.meeting(), Arranged { items: @day.agenda.items, at: @selected })
  }

  items = @day.agenda.items
  arranged = if typed.is_new {
    outline.add(items, @selected, Item { title, kind })
  } else {
    var changed = copy items
    changed[@selected] = revised(items[@selected], title, kind)
    prove changed.without(@selected) == items.without(@selected)
    Arranged { items: changed, at: @selected }
  }

  @change(@day.agenda.meeting, outline.into_time_order(arranged))
}

// A form doesn't ask where an item is nested, or whether it's parked.
fn revised(item: Item, take title: agenda.Title, kind: Kind) -> Item {
  require (kind is :session) == (item.kind is :session)
  require (kind is :topic(_)) == (item.kind is :topic(_))

  if item.kind is :topic(before) and kind is :topic(after) {
    return Item { ..item, title, kind: :topic(Topic { ..after, is_parked: before.is_parked }) }
  }

  Item { ..item, title, kind }
}

pub fn App.set_priority(edit self, priority: Priority) {
  claim changes_selection(old self, self, topic => Topic { ..topic, priority })

  @change_topics(@selected_topics(), topic => Topic { ..topic, priority })
}

// A length stops when it reaches the topic's other one.
pub fn App.adjust_ideal(edit self, step: Int) {
  claim if step % 5 == 0 { keeps_fives(old self, self) }
  claim changes_selection(old self, self, topic => {
    Topic { ..topic, ideal: min(max(topic.ideal + step, topic.shortest), minutes_per_day) }
  })

  @change_topics(@selected_topics(), topic => {
    Topic { ..topic, ideal: (topic.ideal + step).clamp(topic.shortest, minutes_per_day) }
  })
}

// It stops at `minutes_step`, and a length that was entered as less is never lowered.
pub fn App.adjust_shortest(edit self, step: Int) {
  claim if step % 5 == 0 { keeps_fives(old self, self) }
  claim changes_selection(old self, self, topic => {
    Topic {
      ..topic,
      shortest: min(max(topic.shortest + step, min(topic.shortest, 5)), topic.ideal),
    }
  })

  @change_topics(@selected_topics(), topic => {
    least = min(topic.shortest, minutes_step)
    Topic { ..topic, shortest: (topic.shortest + step).clamp(least, topic.ideal) }
  })
}

// A session is brought back only when all of it is parked.
pub fn App.toggle_parked(edit self) {
  spec before = old self
  spec is_any_active = any at in 0..before.day.agenda.items.size {
    is_selected(before, at)
      and before.day.agenda.items[at].kind is :topic(topic)
      and not topic.is_parked
  }

  claim changes_selection(before, self, topic => Topic { ..topic, is_parked: is_any_active })

  chosen = @selected_topics()
  is_parked = chosen.any(at => @day.agenda.items[at].topic()?.is_parked == false)
  @change_topics(chosen, topic => Topic { ..topic, is_parked })
}

pub fn App.park_proposals(edit self) {
  // Only the topics that had no time are parked.
  claim changes_topics(
    old self,
    self,
    at => (old @day.spans).get(at) == some(none),
    topic => Topic { ..topic, is_parked: true },
  )

  proposed = @day.proposals()
  if proposed.is_empty() {
    return @notify("Everything fits, so there's nothing to park.")
  }

  @change_topics(proposed, topic => Topic { ..topic, is_parked: true })
  @notify("Parked {proposed.size.with_noun("topic", "topics")}.")
}

// Returns the position of the selected topic, or of each one in the selected session.
fn App.selected_topics(self) -> List<Size> {
  claim result == range_list(0, @day.agenda.items.size)
    .filter(at => is_selected(self, at) and @day.agenda.items[at].kind is :topic(_))

  items = @day.agenda.items
  var found = List<Size>()
  if items.is_empty() { return found }
  for at in @selected..end_of(items, @selected) {
    if items[at].kind is :topic(_) { found.push(at) }
  }

  found
}

fn App.change_topics(edit self, positions: [Size], change: fn(Topic) -> Topic) {
  proved require every i in 0..positions.size {
    every j in 0..i { positions[j] < positions[i] }
  }

  claim changes_topics(old self, self, at => positions.has(at), change)

  if positions.is_empty() {
    return @notify("That key is for a topic, or a session's topics.")
  }

  var items = @day.agenda.items
  for done, at in positions {
    invariant are_changed(@day.agenda.items, items, i => positions[..done].has(i), change)

    topic = items[at].topic() else panic("only topics are chosen")
    items[at].kind = :topic(change(topic))
  }

  @rearrange(Arranged { items, at: @selected })
}

pub fn App.undo(edit self) {
  claim @was_edited() == (old self).was_edited()
  claim if (old @past).last() is some(earlier) {
    @day.agenda == earlier.agenda.value
      and @past == (old @past)[..(old @past).size - 1]
      and remembers(@undone, old @undone, old @day.agenda)
  } else {
    @day.agenda == old @day.agenda and @past == old @past and @undone == old @undone
  }

  earlier = @past.pop() else return @notify("There's nothing to undo.")
  @undone.push(@version())
  @set_agenda(earlier.agenda.value, earlier.selected)
}

pub fn App.redo(edit self) {
  claim @was_edited() == (old self).was_edited()
  claim if (old @undone).last() is some(later) {
    @day.agenda == later.agenda.value
      and @undone == (old @undone)[..(old @undone).size - 1]
      and remembers(@past, old @past, old @day.agenda)
  } else {
    @day.agenda == old @day.agenda and @past == old @past and @undone == old @undone
  }

  later = @undone.pop() else return @notify("There's nothing to redo.")
  @past.push(@version())
  @set_agenda(later.agenda.value, later.selected)
}

fn App.rearrange(edit self, take arranged: Arranged) {
  @change(@day.agenda.meeting, arranged) catch problem { @notify(problem.message()) }
}

// Makes a change that can be undone, or fails with its `agenda.Problem` and changes nothing.
fn App.change(edit self, take meeting: Meeting, take arranged: Arranged) {
  spec items = (old arranged).items
  claim @was_edited() == ((old self).was_edited() or @day.agenda != old @day.agenda)
  claim succeeds == (agenda.is_well_nested(items) and agenda.fixed_items_fit(old meeting, items))
  claim if succeeds {
    @day.agenda.meeting == old meeting
      and @day.agenda.items == items
      and @selected == min((old arranged).at, max(items.size - 1, 0))
  } else {
    identical(self, old self)
  }

  changed = Agenda(meeting, arranged.items)

  // Two items that are alike can swap places and change nothing, but the selection still moves.
  if changed == @day.agenda { return @select(arranged.at) }
  @past.push(@version())
  @undone.clear()
  @set_agenda(changed, arranged.at)
}

fn App.version(self) -> Version {
  Version { agenda: Frozen.of(@day.agenda), selected: @selected }
}

// Works out again all that follows from the agenda. It leaves the undo history to its caller.
fn App.set_agenda(edit self, take plan: Agenda, selected: Size) {
  @selected = 0  // The old position may be past the end of the new agenda.
  @day = Frozen.of(Timetable(plan))
  @destinations = Frozen.of(room.find_destinations(@day))
  @select(selected)
}

// The rest of this file states the rules that these actions are proved to follow.

// Whether `versions` is `earlier`, followed by one of this agenda.
spec fn remembers(versions: [Version], earlier: [Version], plan: Agenda) -> Bool {
  last = versions.last() else return false
  versions[..versions.size - 1] == earlier and last.agenda.value == plan
}

// Whether this is the selected item, or is in it at any depth.
spec fn is_selected(app: App, at: Int) -> Bool {
  at == app.selected or agenda.holds(app.day.agenda.items, app.selected, at)
}

spec fn changes_selection(before: App, after: App, change: fn(Topic) -> Topic) -> Bool {
  changes_topics(before, after, at => is_selected(before, at), change)
}

spec fn keeps_fives(before: App, after: App) -> Bool {
  not timetable.is_in_fives(before.day.agenda) or timetable.is_in_fives(after.day.agenda)
}

// Every chosen topic is changed, and nothing else is.
spec fn changes_topics(
  before: App,
  after: App,
  is_chosen: fn(Int) -> Bool,
  change: fn(Topic) -> Topic,
) -> Bool {
  after.selected == before.selected
    and after.day.agenda.meeting == before.day.agenda.meeting
    and are_changed(before.day.agenda.items, after.day.agenda.items, is_chosen, change)
}

spec fn are_changed(
  before: [Item],
  after: [Item],
  is_chosen: fn(Int) -> Bool,
  change: fn(Topic) -> Topic,
) -> Bool {
  after.size == before.size and every at, item in before {
    after[at]
      == if item.kind is :topic(topic) and is_chosen(at) {
        Item { ..item, kind: :topic(change(topic)) }
      } else {
        item
      }
  }
}

// The agenda has what the form says, and every other item is as it was.
spec fn is_entered(typed: Form, before: App, after: App) -> Bool {
  (was, now) = (before.day.agenda, after.day.agenda)
  if typed.subject is :meeting {
    return typed.meeting() returns meeting and now.meeting == meeting and now.items == was.items
  }

  item = now.items.get(after.selected) else return false
  if now.meeting != was.meeting or not says(typed, item) { return false }
  others = now.items.without(after.selected)
  if typed.is_new {
    return others == was.items and item.topic()?.is_parked != true
  }

  // An edit never parks a topic or brings it back, and only a new time can move or unnest an item.
  edited = was.items.get(before.selected) else return false
  others == was.items.without(before.selected)
    and (item.topic()?.is_parked else false) == (edited.topic()?.is_parked else false)
    and if needs_a_new_place(was.items, before.selected, item) {
      outline.is_beside_the_last_one_passed(before.selected, Arranged {
        items: now.items,
        at: after.selected,
      })
    } else {
      after.selected == before.selected and item.depth == edited.depth
    }
}

spec fn says(typed: Form, item: Item) -> Bool {
  typed.title() returns title and item.title == title and match item.kind {
    :topic(topic) => typed.subject is :topic
      and typed.topic() returns asked
      and Topic { ..topic, is_parked: false } == asked
    :fixed(fixed) => typed.subject is :fixed and typed.fixed() returns asked and fixed == asked
    :session => typed.subject is :session
  }
}

spec fn needs_a_new_place(items: [Item], at: Int, item: Item) -> Bool {
  0 <= at < items.size and not outline.is_in_time_order(items.with_item_at(at, item), at)
}
