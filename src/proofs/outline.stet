// Why a change to the outline loses nothing, and leaves it well nested.
part of outline

// Whether an item can be put in this place without going into itself, into something that isn't a
// session, or between a session and what that holds.
spec fn can_go(items: [Item], at: Int, place: Place) -> Bool {
  Place { position, depth } = place
  if not (0 <= at < items.size and position <= items.size) { return false }
  end = end_of(items, at)
  (position <= at or end <= position)
    and depth <= deepest_at(items, if position == end { at } else { position })
    and (items.get(if position == at { end } else { position })?.depth else 0) <= depth
}

proof fn block_moves<T: Exact>(before: [T], from: Int, after: [T], to: Int, count: Int) {
  require 0 <= from <= from + count <= before.size, 0 <= to <= to + count <= after.size
  require after[to..to + count] == before[from..from + count]
  require after[..to] + after[to + count..] == before[..from] + before[from + count..]

  claim is_permutation(before, after)

  // Each list is the same block, and the same items around it.
  prove every x in before + after { before.count_of(x) == after.count_of(x) } by {
    count_around(before, from, from + count, x)
    count_around(after, to, to + count, x)  // The same, after the move.
  }
}

proof fn count_around<T: Exact>(xs: [T], from: Int, to: Int, x: T) {
  require 0 <= from <= to <= xs.size

  claim xs.count_of(x) == xs[from..to].count_of(x) + (xs[..from] + xs[to..]).count_of(x)
}
