// What the organizer enters: the meeting's hours, and its running order.
import ./clock { Length, Time }

// A title is printed as it is, so it can't hold anything that would break a line or a terminal.
pub type Title = Text where is_title(it), "must be one line of text, and not blank"

fn is_title(text: Str) -> Bool {
  not text.is_blank() and not text.chars.any(char => char.is_unsafe_to_print())
}

// 1 is the highest priority.
pub type Priority = Int where 1 <= it <= lowest_priority

pub const lowest_priority = 5

pub data Meeting { title: Title, start: Time, end: Time }
  where start < end, "the meeting has to end after it starts"

pub data Topic { shortest: Length, ideal: Length, priority: Priority, is_parked: Bool = false }
  where shortest <= ideal, "the shortest length can't be more than the ideal one"

pub data Fixed { start: Time, minutes: Length }

pub fn Fixed.end(self) -> Int { @start + @minutes }

pub type Kind = topic(Topic) | fixed(Fixed) | session

// The running order is an outline: a session holds the deeper items that follow it.
pub data Item { title: Title, kind: Kind, depth: Size = 0 }

pub fn Item.topic(self) -> Topic? {
  if @kind is :topic(topic) { topic } else { none }
}

pub fn Item.fixed(self) -> Fixed? {
  if @kind is :fixed(fixed) { fixed } else { none }
}

// Returns the position just after this item and all that it holds.
pub fn end_of(items: [Item], at: Size) -> Size {
  require at < items.size

  claim at < result <= items.size
  claim every i in 0..items.size { holds(items, at, i) == (at < i < result) }
  claim result == items.size or items[result].depth <= items[at].depth
  claim if is_well_nested(items) and items[at].kind is not :session { result == at + 1 }

  var end = at + 1
  while end < items.size and items[end].depth > items[at].depth { end += 1 }
  end
}

// Returns the position of the session that this item is directly in.
pub fn parent_of(items: [Item], at: Size) -> Size? {
  require at < items.size

  claim if result is some(parent) { is_directly_in(items, at, parent) }
  claim if is_well_nested(items) { (result is none) == (items[at].depth == 0) }

  if items[at].depth == 0 { return none }
  items[..at].find_last_where(item => item.depth < items[at].depth)
}

// Whether the item at `inner` is in the one at `outer`, at any depth.
pub spec fn holds(items: [Item], outer: Int, inner: Int) -> Bool {
  0 <= outer < inner < items.size
    and every i in outer + 1..inner + 1 { items[i].depth > items[outer].depth }
}

pub spec fn is_directly_in(items: [Item], inner: Int, outer: Int) -> Bool {
  holds(items, outer, inner)
    and every i in outer + 1..inner { items[i].depth >= items[inner].depth }
}

// Only a session holds other items, and no level is skipped.
pub spec fn is_well_nested(items: [Item]) -> Bool {
  every i in 0..items.size { items[i].depth <= deepest_at(items, i) }
}

// How deep an item could be if it were put at this position.
pub spec fn deepest_at(items: [Item], position: Int) -> Int {
  above = items.get(position - 1) else return 0
  if above.kind is :session { above.depth + 1 } else { above.depth }
}

pub type Agenda { pub readonly meeting: Meeting, pub readonly items: List<Item> }
  // Every fixed item can keep its time: it's within the meeting, and after those listed before it.
  claim fixed_items_fit(@meeting, @items)
  claim is_well_nested(@items)

pub spec fn fixed_items_fit(meeting: Meeting, items: [Item]) -> Bool {
  every i in 0..items.size {
    if items[i].kind is :fixed(fixed) {
      meeting.start <= fixed.start
        and fixed.start + fixed.minutes <= meeting.end
        and every j in 0..i {
          if items[j].kind is :fixed(earlier) { earlier.start + earlier.minutes <= fixed.start }
        }
    }
  }
}

// Why a running order can't be an agenda. Each case names the items at fault.
pub type Problem =
  | outside_meeting(Text)
  | overlap(Text, Text)
  | out_of_order(Text, Text)
  | no_session(Text)

pub fn Problem.message(self) -> Text {
  match self {
    :outside_meeting(title) => "“{title}” would be outside the meeting's hours."
    :overlap(first, second) => "“{first}” and “{second}” would overlap."
    :out_of_order(first, second) => "“{first}” can't come before “{second}”, which starts earlier."
    :no_session(title) => "There's no session above “{title}” to put it in."
  }
}

pub fn Agenda.blank() -> Agenda {
  Agenda { meeting: Meeting { title: "Meeting", start: 9 * 60, end: 17 * 60 }, items: [] }
}

// Every change goes through here, so nothing else has to know what makes an agenda valid.
pub fn Agenda.new(take meeting: Meeting, take items: List<Item>) -> Agenda {
  claim succeeds == (is_well_nested(old items) and fixed_items_fit(old meeting, old items))
  claim if succeeds { result.meeting == old meeting and result.items == old items }

  check_nesting(items)
  check_fixed_items(meeting, items)
  Agenda { meeting, items }
}

fn check_nesting(items: [Item]) {
  claim succeeds == is_well_nested(items)

  var deepest_allowed = 0
  for item in items {
    if item.depth > deepest_allowed { fail Problem.no_session(item.title) }
    deepest_allowed = if item.kind is :session { item.depth + 1 } else { item.depth }
  }
}

fn check_fixed_items(meeting: Meeting, items: [Item]) {
  claim succeeds == fixed_items_fit(meeting, items)

  for at, item in items {
    :fixed(fixed) = item.kind else continue
    if fixed.start < meeting.start or fixed.end() > meeting.end {
      fail Problem.outside_meeting(item.title)
    }

    for other in items[..at] {
      :fixed(earlier) = other.kind else continue
      if fixed.end() <= earlier.start { fail Problem.out_of_order(other.title, item.title) }
      if fixed.start < earlier.end() { fail Problem.overlap(other.title, item.title) }
    }
  }
}
