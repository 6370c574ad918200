// Why rounding keeps the rules that sharing follows, and is held back by nothing else.
part of rounding

spec fn are_allowed(leeways: [Leeway], shifts: [Shift]) -> Bool {
  shifts.size == leeways.size and every i, leeway in leeways {
    -leeway.shorter <= shifts[i] - (if i == 0 { 0 } else { shifts[i - 1] }) <= leeway.longer
  }
}

spec fn favor_moving(prospects: [Prospect]) -> Bool {
  every prospect in prospects {
    prospect.if_moved is some(rounded) and rounded >= prospect.if_left
  }
}

// From this position on, a start is only said to be movable if the item's end can follow.
spec fn are_prospects_from(
  first: Int,
  wanted: [Shift],
  leeways: [Leeway],
  prospects: [Prospect],
) -> Bool {
  prospects.size == wanted.size == leeways.size and every i in max(first, 1)..leeways.size {
    prospects[i - 1].if_moved is none
      or best_ending(leeways[i], wanted[i - 1], wanted[i], prospects[i]) is not none
  }
}

proof fn shifts_do_not_pile_up(exact: [Minutes], shifts: [Shift], rounded: [Minutes], at: Int) {
  require 0 <= at <= exact.size, exact.size == rounded.size == shifts.size
  require every i, minutes in exact { rounded[i] == minutes + shifts[i] - shift_before(shifts, i) }
  decreases at

  claim rounded[..at].sum() == exact[..at].sum() + shift_before(shifts, at)

  if at > 0 { shifts_do_not_pile_up(exact, shifts, rounded, at - 1) }
}

spec fn is_well_shared(needs: [Need], exact: [Minutes]) -> Bool {
  exact.size == needs.size and every i, need in needs {
    (exact[i] == 0 or need.shortest <= exact[i] <= need.ideal) and every j, other in needs {
      if 0 < exact[i] < need.ideal and need.priority < other.priority { exact[j] <= other.shortest }
    }
  }
}

proof fn rounded_lengths_add_up(exact: [Minutes], start: Int, at: Int) {
  require 0 <= at <= exact.size
  decreases at

  claim start + range_list(0, at).sum(i => rounded_length(exact, start, i))
    == rounded_start(exact, start, at)

  if at > 0 { rounded_lengths_add_up(exact, start, at - 1) }
}

proof fn only_the_squeezed_change(needs: [Need], exact: [Minutes], start: Int, at: Int) {
  require 0 <= at < needs.size, is_well_shared(needs, exact), can_round_all(needs, exact, start)

  claim start_of(exact, start, at + 1) == start_of(exact, start, at) + exact[at]
  claim rounded_length(exact, start, at) == exact[at]
    or (exact[at] > 0 and needs[at].priority == highest_shortened(needs, exact))

  if needs[at].priority != highest_shortened(needs, exact) {
    if rounded_length(exact, start, at) < exact[at] {
      // If a higher priority lost a minute, the rules would let no topic gain one.
      prove every i, minutes in exact { rounded_length(exact, start, i) <= minutes }
      changes_cancel_out(exact, start, at)  // But the total stays the same.
    } else if rounded_length(exact, start, at) > exact[at] {
      // If a lower one gained, they'd let none lose.
      prove every i, minutes in exact { rounded_length(exact, start, i) >= minutes }
      changes_cancel_out(exact, start, at)  // The same, the other way around.
    }
  }
}

proof fn changes_cancel_out(exact: [Minutes], start: Int, at: Int) {
  require 0 <= at < exact.size
  require (every i, minutes in exact { rounded_length(exact, start, i) <= minutes })
    or every i, minutes in exact { rounded_length(exact, start, i) >= minutes }

  claim rounded_length(exact, start, at) == exact[at]

  rounded_lengths_add_up(exact, start, exact.size)
  lengths = range_list(0, exact.size).map(i => rounded_length(exact, start, i))
  prove lengths.sum() == exact.sum()
  if every i, minutes in exact { rounded_length(exact, start, i) <= minutes } {
    prove lengths.without(at).sum() <= exact.without(at).sum()
  } else {
    prove lengths.without(at).sum() >= exact.without(at).sum()
  }
}

proof fn fives_add_up(exact: [Minutes]) {
  require every minutes in exact { minutes % 5 == 0 }

  claim exact.sum() % 5 == 0

  if not exact.is_empty() { fives_add_up(exact[..exact.size - 1]) }
}

// A length goes to the five just below it or just above, so it can't pass a limit that's in fives.
proof fn goes_to_a_five(exact: [Minutes], start: Time, at: Int) {
  require 0 <= at < exact.size, start % 5 == 0, exact.sum() % 5 == 0

  claim rounded_start(exact, start, at + 1) % 5 == 0 and rounded_length(exact, start, at) % 5 == 0
  claim exact[at] - 5 < rounded_length(exact, start, at) < exact[at] + 5
}

proof fn fives_can_all_be_rounded(needs: [Need], exact: [Minutes], start: Time) {
  require are_in_fives(needs), is_well_shared(needs, exact), start % 5 == 0, exact.sum() % 5 == 0

  claim can_round_all(needs, exact, start)
  claim every i in 0..exact.size + 1 { rounded_start(exact, start, i) % 5 == 0 }

  prove every i, need in needs {
    length = rounded_length(exact, start, i)
    (exact[i] == 0 or need.shortest <= length <= need.ideal)
      and (exact[i] > need.shortest or length == exact[i])
      and (exact[i] < need.ideal or length == exact[i])
  } by {
    goes_to_a_five(exact, start, i)
  }
}
