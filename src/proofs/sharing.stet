// Why the needs that get time are known from their shortest lengths, priorities and order alone.
part of sharing

spec fn admitted(kept: [Need]) -> [Bool] { kept.map(need => need.shortest > 0) }

// Each need ahead of this priority and position was kept, or didn't fit when its turn came.
spec fn are_refused_in_turn(
  needs: [Need],
  kept: [Need],
  room: Int,
  priority: Int,
  at: Int,
) -> Bool {
  opaque
  kept.size == needs.size and every i, need in needs {
    if goes_ahead(need, i, priority, at) {
      kept[i] == need
        or (kept[i] == no_need
          and need.shortest + minimums_ahead(needs, admitted(kept), need.priority, i) > room)
    } else {
      kept[i] == no_need
    }
  }
}

proof fn takes_its_turn(needs: [Need], kept: [Need], room: Int, priority: Int, at: Int) {
  require 0 <= at < needs.size, are_refused_in_turn(needs, kept, room, priority, at)

  spec need = needs[at]
  spec fits = need.priority == priority and need.shortest <= room - kept.sum(each => each.shortest)
  claim are_refused_in_turn(
    needs,
    if fits { kept.with_item_at(at, need) } else { kept },
    room,
    priority,
    at + 1,
  )
}

// The first need that two answers disagreed on would have the same ones ahead of it in both.
pub proof fn admissions_agree(
  needs: [Need],
  one: [Bool],
  other: [Bool],
  room: Int,
  priority: Int,
  at: Int,
) {
  require are_admitted(needs, one, room), are_admitted(needs, other, room)
  require 0 <= priority, 0 <= at <= needs.size
  decreases (priority, at)

  claim every i, need in needs {
    if goes_ahead(need, i, priority, at) { one[i] == other[i] }
  }

  if at > 0 {
    last = at - 1
    admissions_agree(needs, one, other, room, priority, last)
    if needs[last].priority == priority {
      // It has the same needs ahead of it in both, so if it fitted in either, it does in the other.
      prove minimums_ahead(needs, one, priority, last)
        == minimums_ahead(needs, other, priority, last)
      fitted_in_turn(needs, one, last)
      fitted_in_turn(needs, other, last)  // The same, the other way around.
    }
  } else if priority > 0 {
    admissions_agree(needs, one, other, room, priority - 1, needs.size)
  }
}

proof fn fitted_in_turn(needs: [Need], is_in: [Bool], at: Int) {
  require 0 <= at < needs.size == is_in.size

  claim if is_in[at] {
    needs[at].shortest + minimums_ahead(needs, is_in, needs[at].priority, at)
      <= minimums_ahead(needs, is_in, lowest_priority + 1, 0)
  }

  if is_in[at] {
    prove minimums_ahead(needs, is_in, needs[at].priority, at + 1)
      <= minimums_ahead(needs, is_in, lowest_priority + 1, 0)
  }
}
