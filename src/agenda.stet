// What the organizer enters: the meeting's hours, and its running order.
import ./clock { Length, Time }

// A title is printed as it is, so it can't hold anything that would break a line or a terminal.
pub type Title = Text where is_title(it), "must be one line of text, and not blank"

fn is_title(text: Str) -> Bool {
  not text.is_blank() and not text.chars.any(char => char.is_unsafe_to_print())
}

// 1 is the highest priority.
pub type Priority = Int where 1 <= it <= lowest_priority

pub const lowest_priority = 5

pub data Meeting { title: Title, start: Time, end: Time }
  where start < end, "the meeting has to end after it starts"

pub data Topic { shortest: Length, ideal: Length, priority: Priority, is_parked: Bool = false }
  where shortest <= ideal, "the shortest length can't be more than the ideal one"

pub data Fixed { start: Time, minutes: Length }

pub fn Fixed.end(self) -> Int { @start + @minutes }

pub type Kind = topic(Topic) | fixed(Fixed) | session

// The running order is an outline: a session holds the deeper items that follow it.
pub data Item { title: Title, kind: Kind, depth: Size = 0 }

pub fn Item.topic(self) -> Topic? {
  if @kind is :topic(topic) { topic } else { none }
}

pub fn Item.fixed(self) -> Fixed? {
  if @kind is :fixed(fixed) { fixed } else { none }
}

// Returns the position just after this item and all that it holds.
pub fn end_of(items: [Item], at: Size) -> Size {
  require at < items.size

  claim at < result <= items.size

  var end = at + 1
  while end < items.size and items[end].depth > items[at].depth { end += 1 }
  end
}

// Returns the position of the session that this item is directly in.
pub fn parent_of(items: [Item], at: Size) -> Size? {
  require at < items.size

  if items[at].depth == 0 { return none }
  items[..at].find_last_where(item => item.depth < items[at].depth)
}

pub type Agenda { pub readonly meeting: Meeting, pub readonly items: List<Item> }
  // Every fixed item can keep its time: it's within the meeting, and after those listed before it.
  claim fixed_items_fit(@meeting, @items)

pub spec fn fixed_items_fit(meeting: Meeting, items: [Item]) -> Bool {
  every i in 0..items.size {
    if items[i].kind is :fixed(fixed) {
      meeting.start <= fixed.start
        and fixed.start + fixed.minutes <= meeting.end
        and every j in 0..i {
          if items[j].kind is :fixed(earlier) { earlier.start + earlier.minutes <= fixed.start }
        }
    }
  }
}

// Why a running order can't be an agenda. Each case names the items at fault.
pub type Problem =
  | outside_meeting(Text)
  | overlap(Text, Text)
  | out_of_order(Text, Text)
  | no_session(Text)

pub fn Problem.message(self) -> Text {
  match self {
    :outside_meeting(title) => "“{title}” would be outside the meeting's hours."
    :overlap(first, second) => "“{first}” and “{second}” would overlap."
    :out_of_order(first, second) => "“{first}” can't come before “{second}”, which starts earlier."
    :no_session(title) => "There's no session above “{title}” to put it in."
  }
}

pub fn Agenda.blank() -> Agenda {
  Agenda { meeting: Meeting { title: "Meeting", start: 9 * 60, end: 17 * 60 }, items: [] }
}

// Every change goes through here, so nothing else has to know what makes an agenda valid.
pub fn Agenda.new(take meeting: Meeting, take items: List<Item>) -> Agenda {
  claim if succeeds { result.meeting == old meeting and result.items == old items }

  check_nesting(items)
  check_fixed_items(meeting, items)
  Agenda { meeting, items }
}

fn check_nesting(items: [Item]) {
  var deepest_allowed = 0
  for item in items {
    if item.depth > deepest_allowed { fail Problem.no_session(item.title) }
    deepest_allowed = if item.kind is :session { item.depth + 1 } else { item.depth }
  }
}

fn check_fixed_items(meeting: Meeting, items: [Item]) {
  claim succeeds == fixed_items_fit(meeting, items)

  for at, item in items {
    :fixed(fixed) = item.kind else continue
    if fixed.start < meeting.start or fixed.end() > meeting.end {
      fail Problem.outside_meeting(item.title)
    }

    for other in items[..at] {
      :fixed(earlier) = other.kind else continue
      if fixed.end() <= earlier.start { fail Problem.out_of_order(other.title, item.title) }
      if fixed.start < earlier.end() { fail Problem.overlap(other.title, item.title) }
    }
  }
}
