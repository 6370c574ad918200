// Rearranges the running order. A session always takes what it holds along with it.
//
// These only propose a new order. `Agenda.new` decides whether the fixed items allow it.
part proofs/outline

import ./agenda { Item, deepest_at, end_of, holds, is_well_nested, parent_of }

// A new running order, and the position in it of the item that was acted on.
pub data Arranged { items: List<Item>, at: Size }

// A new running order, and the position that each of its items had before.
pub data Reordered { items: List<Item>, origins: List<Size> }

// Somewhere to put an item: the position of the one to go in front of, and the depth to have there.
pub data Place { position: Size, depth: Size }

pub type Direction = up | down | inward | outward

// Returns none if the item has nowhere to go in that direction.
pub fn move(items: [Item], at: Size, direction: Direction) -> Arranged? {
  require at < items.size
  proved require is_well_nested(items)

  claim if result is some(moved) {
    is_only_moved(items, at, moved) and is_well_nested(moved.items)
  }

  // It goes the way that it was sent, and is stuck only at the edge of the outline.
  claim match direction {
    :up => if result is some(moved) {
      moved.at < at or (moved.at == at and moved.items[at].depth > items[at].depth)
    } else {
      at == 0
    }
    :down => if result is some(moved) {
      moved.at > at or (moved.at == at and moved.items[at].depth < items[at].depth)
    } else {
      items[at].depth == 0 and end_of(items, at) == items.size
    }
    :inward => if result is some(moved) {
      moved.at == at and moved.items[at].depth == items[at].depth + 1
    } else {
      items[at].depth == deepest_at(items, at)
    }
    :outward => if result is some(moved) {
      moved.at >= at and moved.items[moved.at].depth == items[at].depth - 1
    } else {
      items[at].depth == 0
    }
  }

  // A topic or a fixed item goes up or down a step at a time.
  claim if result is some(moved) and direction is :up | :down and items[at].kind is not :session {
    at - 1 <= moved.at <= at + 1
  }

  place = try match direction {
    :up => place_above(items, at)
    :down => place_below(items, at)
    :inward => place_inside(items, at)
    :outward => place_outside(items, at)
  }

  relocate(items, at, place)
}

// Takes a topic to its `landing`.
pub fn land(items: [Item], at: Size, first: Size, last: Size) -> Arranged {
  proved require is_well_nested(items) and is_another_stretch(items, at, first, last)

  claim is_only_moved(items, at, result) and is_well_nested(result.items)
  claim result.items.without(result.at) == items.without(at)
  claim result.at == landing(items, at, first, last).position - if at < first { 1 } else { 0 }

  relocate(items, at, landing(items, at, first, last))
}

// Takes each topic that has a place to it, all at once. Those that share one keep their order.
pub fn land_all(items: [Item], places: [Place?]) -> Reordered {
  require places.size == items.size

  claim are_only_reordered(items, result, at => places[at] is not none)

  // A topic goes in front of the item at its place, and behind all the others above that.
  claim every at, origin in result.origins {
    every other_at, other in result.origins {
      if places[origin] is some(place) and places[other] is none {
        (at < other_at) == (place.position <= other)
      }
    }
  }

  // In front of an item, the sessions above it end one by one, so the deepest arrivals come first.
  origins = List.filled_by(items.size, at => Size(at)).sorted_by(at => {
    if places[at] is some(place) { (place.position, -place.depth) } else { (at, 1) }
  })

  landed = origins.map(at => Item { ..items[at], depth: places[at]?.depth else items[at].depth })
  Reordered { items: landed, origins }
}

// Returns the place for a topic in another stretch, whose positions are `first..=last`. It joins
// the fewest sessions that it can, then goes the least far, and then leaves the fewest of its own.
pub fn landing(items: [Item], at: Size, first: Size, last: Size) -> Place {
  proved require is_well_nested(items) and is_another_stretch(items, at, first, last)

  claim never panics
  claim terminates
  claim first <= result.position <= last and can_go(items, at, result)

  // Its own sessions that reach the stretch are those that hold all that it passes on the way.
  is_later = at < first
  own = if is_later { least_depth(items, at, first - 1) } else { least_depth(items, last, at) }

  // It has to join a session only if that holds the whole stretch.
  depth = max(own, least_depth(items, first, last))
  var position = if is_later { first } else { last }
  while depth_at(items, position) > depth {
    decreases if is_later { last - position } else { position - first }
    invariant first <= position <= last  // Some position in the stretch is shallow enough.
    invariant every passed in first..last + 1 {
      if (if is_later { passed < position } else { passed > position }) {
        depth_at(items, passed) > depth
      }
    }

    position += if is_later { 1 } else { -1 }
  }

  Place { position, depth }
}

fn least_depth(items: [Item], first: Size, last: Size) -> Size {
  require first <= last

  claim every position in first..last + 1 { result <= depth_at(items, position) }
  claim any position in first..last + 1 { result == depth_at(items, position) }

  var least = depth_at(items, first)
  for position in first..last + 1 { least = min(least, depth_at(items, position)) }
  least
}

// The end of the outline is in no session.
fn depth_at(items: [Item], position: Int) -> Size { items.get(position)?.depth else 0 }

// Adds an item below the selected one. A topic joins the session that's there, and anything else
// goes after that whole session.
pub fn add(items: [Item], selected: Size, take item: Item) -> Arranged {
  require selected < max(items.size, 1)
  proved require is_well_nested(items)

  claim is_only_added(items, old item, result) and is_well_nested(result.items)
  claim if items.is_empty() {
    result.at == 0
  } else if (old item).kind is :topic(_) {
    result.at == selected + 1 and result.items[result.at].depth == deepest_at(items, selected + 1)
  } else {
    selected < result.at
      and result.items[result.at].depth == 0
      and every i in selected + 1..result.at { items[i].depth > 0 }
  }

  if items.is_empty() { return insert(items, Place { position: 0, depth: 0 }, item) }
  above = items[selected]
  if item.kind is :topic(_) {
    depth = if above.kind is :session { above.depth + 1 } else { above.depth }
    return insert(items, Place { position: selected + 1, depth }, item)
  }

  var next = selected + 1
  while next < items.size and items[next].depth > 0 { next += 1 }
  insert(items, Place { position: next, depth: 0 }, item)
}

// A fixed item that has just been given its time moves as little as it can, to be in order with the
// other fixed items.
pub fn into_time_order(take arranged: Arranged) -> Arranged {
  require arranged.at < arranged.items.size
  proved require is_well_nested(arranged.items)

  spec given = old arranged
  claim is_only_moved(given.items, given.at, result) and is_well_nested(result.items)
  claim result.items.without(result.at) == given.items.without(given.at)
  claim if is_in_time_order(given.items, given.at) {
    result == given
  } else {
    is_beside_the_last_one_passed(given.at, result)
  }

  (items, at) = (arranged.items, arranged.at)
  start = items[at].fixed()?.start else return arranged
  if items[..at].find_where(item => item.kind is :fixed(other) and other.start > start)
      is some(later) {
    return relocate(items, at, Place { position: later, depth: items[later].depth })
  }

  earlier = items.find_last_where(item => item.kind is :fixed(other) and other.start < start)
  if earlier is some(last) and last > at {
    return relocate(items, at, Place { position: last + 1, depth: items[last].depth })
  }

  arranged
}

// Removing a session keeps what it held.
pub fn remove(items: [Item], at: Size) -> Arranged {
  require at < items.size
  proved require is_well_nested(items)

  claim is_only_removed(items, at, result.items) and is_well_nested(result.items)

  end = end_of(items, at)
  held = items[at + 1..end].map(item => Item { ..item, depth: item.depth - 1 })
  Arranged { items: items[..at] + held + items[end..], at }
}

fn insert(items: [Item], place: Place, take item: Item) -> Arranged {
  at = place.position
  Arranged { items: items[..at] + [Item { ..item, depth: place.depth }] + items[at..], at }
}

// A topic or a fixed item steps into and out of the sessions that it meets, so that it can reach
// every place. A session hops over its neighbors.
fn place_above(items: [Item], at: Size) -> Place? {
  proved require at < items.size and is_well_nested(items)

  claim if result is some(place) { can_go(items, at, place) }

  item = items[at]
  neighbor = try items[..at].find_last_where(other => other.depth <= item.depth)
  if items[neighbor].depth < item.depth {
    return Place { position: neighbor, depth: item.depth - 1 }
  }

  if item.kind is not :session and items[neighbor].kind is :session {
    return Place { position: at, depth: item.depth + 1 }
  }

  Place { position: neighbor, depth: item.depth }
}

fn place_below(items: [Item], at: Size) -> Place? {
  proved require at < items.size and is_well_nested(items)

  claim if result is some(place) { can_go(items, at, place) }

  item = items[at]
  next = end_of(items, at)
  if next == items.size or items[next].depth < item.depth { return place_outside(items, at) }
  if item.kind is not :session and items[next].kind is :session {
    return Place { position: next + 1, depth: item.depth + 1 }
  }

  Place { position: end_of(items, next), depth: item.depth }
}

fn place_inside(items: [Item], at: Size) -> Place? {
  proved require at < items.size and is_well_nested(items)

  claim if result is some(place) { can_go(items, at, place) }

  depth = items[at].depth
  neighbor = try items[..at].last_where(other => other.depth <= depth)
  if neighbor.depth != depth or neighbor.kind is not :session { return none }
  Place { position: at, depth: depth + 1 }
}

fn place_outside(items: [Item], at: Size) -> Place? {
  proved require at < items.size and is_well_nested(items)

  claim if result is some(place) { can_go(items, at, place) }

  parent = try parent_of(items, at)
  Place { position: end_of(items, parent), depth: items[parent].depth }
}

fn relocate(items: [Item], at: Size, place: Place) -> Arranged {
  proved require is_well_nested(items) and can_go(items, at, place)

  claim is_only_moved(items, at, result) and is_well_nested(result.items)
  claim result.at == place.position - if place.position <= at { 0 } else { end_of(items, at) - at }
  claim result.items[result.at].depth == place.depth
  claim if end_of(items, at) == at + 1 { result.items.without(result.at) == items.without(at) }

  Place { position, depth } = place
  end = end_of(items, at)
  moved = items[at..end].map(item => Item { ..item, depth: item.depth - items[at].depth + depth })
  others = items[..at] + items[end..]
  landing = if position <= at { position } else { position - moved.size }
  prove is_well_nested(others)
  prove every i in 1..moved.size { depth < moved[i].depth <= deepest_at(moved, i) }
  Arranged { items: others[..landing] + moved + others[landing..], at: landing }
}

// The rest of this file states the rules that these changes are proved to follow.

// The item at `at` is a topic, and a fixed item parts it from the positions `first..=last`.
pub spec fn is_another_stretch(items: [Item], at: Int, first: Int, last: Int) -> Bool {
  0 <= at < items.size
    and items[at].kind is :topic(_)
    and 0 <= first <= last <= items.size
    and if at < first {
      items[first - 1].kind is :fixed(_)
    } else {
      last < at and items[last].kind is :fixed(_)
    }
}

// What the organizer entered for each item, wherever it's nested.
pub spec fn contents(items: [Item]) -> [Item] { items.map(item => Item { ..item, depth: 0 }) }

// Nothing is lost, repeated or altered.
pub spec fn keeps_contents(before: [Item], after: [Item]) -> Bool {
  is_permutation(contents(before), contents(after))
}

// One item has moved, with all that it held and nothing more. The rest keep their order and depth,
// and so their sessions.
pub spec fn is_only_moved(items: [Item], from: Int, moved: Arranged) -> Bool {
  if not (0 <= from < items.size == moved.items.size) { return false }
  (to, count) = (moved.at, end_of(items, from) - from)
  to + count <= items.size
    and moved.items[..to] + moved.items[to + count..] == items[..from] + items[from + count..]
    and not holds(moved.items, to, to + count)
    and every i in 0..count {
      (before, after) = (items[from + i], moved.items[to + i])
      after.title == before.title
        and after.kind == before.kind
        and after.depth - moved.items[to].depth == before.depth - items[from].depth
    }
}

// Every item is there once, unaltered. Those that weren't to move keep their order and depth.
pub spec fn are_only_reordered(items: [Item], new: Reordered, may_move: fn(Int) -> Bool) -> Bool {
  new.items.size == new.origins.size == items.size
    and is_permutation(new.origins.map(origin => Int(origin)), range_list(0, items.size))
    and every at, origin in new.origins {
      origin < items.size
        and new.items[at].title == items[origin].title
        and new.items[at].kind == items[origin].kind
        and (may_move(origin) or new.items[at].depth == items[origin].depth)
        and every earlier in new.origins[..at] {
          earlier < origin or (earlier < items.size and may_move(earlier)) or may_move(origin)
        }
    }
}

// The other items are as they were, and the new one takes none of them in.
pub spec fn is_only_added(items: [Item], item: Item, added: Arranged) -> Bool {
  new = added.items.get(added.at) else return false
  new.title == item.title
    and new.kind == item.kind
    and added.items.without(added.at) == items
    and not holds(added.items, added.at, added.at + 1)
}

// The other items are as they were, except that those which it held come out by one level.
pub spec fn is_only_removed(items: [Item], at: Int, left: [Item]) -> Bool {
  0 <= at < items.size and left.size == items.size - 1 and every i in 0..left.size {
    was_at = if i < at { i } else { i + 1 }
    left[i].title == items[was_at].title
      and left[i].kind == items[was_at].kind
      and left[i].depth == items[was_at].depth - if holds(items, at, was_at) { 1 } else { 0 }
  }
}

// Whether this item is in order with every fixed item, as one that isn't fixed always is.
pub spec fn is_in_time_order(items: [Item], at: Int) -> Bool {
  item = items.get(at) else return true
  :fixed(fixed) = item.kind else return true
  every i in 0..items.size {
    if items[i].kind is :fixed(other) {
      if i < at { other.start <= fixed.start } else { fixed.start <= other.start }
    }
  }
}

// A fixed item ends up next to one that it had to pass, in the same session, and passes them all.
pub spec fn is_beside_the_last_one_passed(from: Int, moved: Arranged) -> Bool {
  item = moved.items.get(moved.at) else return false
  went_up = moved.at < from
  passed = moved.items.get(if went_up { moved.at + 1 } else { moved.at - 1 }) else return false
  :fixed(fixed) = item.kind else return false
  :fixed(neighbor) = passed.kind else return false
  item.depth == passed.depth
    and if went_up { fixed.start < neighbor.start } else { neighbor.start < fixed.start }
    and every i in 0..moved.items.size {
      if moved.items[i].kind is :fixed(other) {
        if i < moved.at and went_up {
          other.start <= fixed.start
        } else if i > moved.at and not went_up {
          fixed.start <= other.start
        } else {
          true
        }
      }
    }
}

pub proof fn a_move_loses_nothing(items: [Item], from: Int, moved: Arranged) {
  require is_only_moved(items, from, moved)

  claim keeps_contents(items, moved.items)

  (to, count) = (moved.at, end_of(items, from) - from)
  (before, after) = (contents(items), contents(moved.items))
  block_moves(before, from, after, to, count)
}
