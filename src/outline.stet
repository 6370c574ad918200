// Rearranges the running order. A session always takes what it holds along with it.
//
// These only propose a new order. `Agenda.new` decides whether the fixed items allow it.
import ./agenda { Item, end_of, parent_of }

// A new running order, and the position in it of the item that was acted on.
pub data Arranged { items: List<Item>, at: Size }

pub type Direction = up | down | inward | outward

// Returns none if the item has nowhere to go in that direction.
pub fn move(items: [Item], at: Size, direction: Direction) -> Arranged? {
  require at < items.size

  (position, depth) = try match direction {
    :up => place_above(items, at)
    :down => place_below(items, at)
    :inward => place_inside(items, at)
    :outward => place_outside(items, at)
  }

  relocate(items, at, position, depth)
}

// Adds an item below the selected one. A topic joins the session that's there, and anything else
// goes after that whole session.
pub fn add(items: [Item], selected: Size, take item: Item) -> Arranged {
  if items.is_empty() { return insert(items, (0, 0), item) }
  above = items[selected]
  if item.kind is :topic(_) {
    depth = if above.kind is :session { above.depth + 1 } else { above.depth }
    return insert(items, (selected + 1, depth), item)
  }

  var next = selected + 1
  while next < items.size and items[next].depth > 0 { next += 1 }
  insert(items, (next, 0), item)
}

// A fixed item that has just been given its time moves as little as it can, to be in order with the
// other fixed items.
pub fn into_time_order(take arranged: Arranged) -> Arranged {
  (items, at) = (arranged.items, arranged.at)
  start = items[at].fixed()?.start else return arranged
  if items[..at].find_where(item => item.kind is :fixed(other) and other.start > start)
      is some(later) {
    return relocate(items, at, later, items[later].depth)
  }

  earlier = items.find_last_where(item => item.kind is :fixed(other) and other.start < start)
  if earlier is some(last) and last > at { return relocate(items, at, last + 1, items[last].depth) }
  arranged
}

// Removing a session keeps what it held.
pub fn remove(items: [Item], at: Size) -> Arranged {
  require at < items.size

  end = end_of(items, at)
  held = items[at + 1..end].map(item => Item { ..item, depth: item.depth - 1 })
  Arranged { items: items[..at] + held + items[end..], at }
}

fn insert(items: [Item], place: Place, take item: Item) -> Arranged {
  (at, depth) = place
  Arranged { items: items[..at] + [Item { ..item, depth }] + items[at..], at }
}

// A place is the position of the item to go in front of, and the depth to have there.
type Place = (Size, Size)

// A topic or a fixed item steps into and out of the sessions that it meets, so that it can reach
// every place. A session hops over its neighbors.
fn place_above(items: [Item], at: Size) -> Place? {
  item = items[at]
  neighbor = try items[..at].find_last_where(other => other.depth <= item.depth)
  if items[neighbor].depth < item.depth { return (neighbor, item.depth - 1) }
  if item.kind is not :session and items[neighbor].kind is :session { return (at, item.depth + 1) }
  (neighbor, item.depth)
}

fn place_below(items: [Item], at: Size) -> Place? {
  item = items[at]
  next = end_of(items, at)
  if next == items.size or items[next].depth < item.depth { return place_outside(items, at) }
  if item.kind is not :session and items[next].kind is :session {
    return (next + 1, item.depth + 1)
  }

  (end_of(items, next), item.depth)
}

fn place_inside(items: [Item], at: Size) -> Place? {
  depth = items[at].depth
  neighbor = try items[..at].last_where(other => other.depth <= depth)
  if neighbor.depth == depth and neighbor.kind is :session { (at, depth + 1) } else { none }
}

fn place_outside(items: [Item], at: Size) -> Place? {
  parent = try parent_of(items, at)
  (end_of(items, parent), items[parent].depth)
}

fn relocate(items: [Item], at: Size, position: Size, depth: Size) -> Arranged {
  end = end_of(items, at)
  moved = items[at..end].map(item => Item { ..item, depth: item.depth - items[at].depth + depth })
  others = items[..at] + items[end..]
  landing = if position <= at { position } else { position - moved.size }
  Arranged { items: others[..landing] + moved + others[landing..], at: landing }
}
