// Why rounding keeps the rules that sharing follows.
part of rounding

// From this position on, a start is only said to be movable if the item's end can follow.
spec fn are_prospects_from(
  first: Int,
  wanted: [Shift],
  leeways: [Leeway],
  prospects: [Prospect],
) -> Bool {
  prospects.size == wanted.size == leeways.size and every i in max(first, 1)..leeways.size {
    prospects[i - 1].if_moved is none
      or best_ending(leeways[i], wanted[i - 1], wanted[i], prospects[i]) is not none
  }
}

proof fn shifts_do_not_pile_up(exact: [Minutes], shifts: [Shift], rounded: [Minutes], at: Int) {
  require 0 <= at <= exact.size, exact.size == rounded.size == shifts.size
  require every i, minutes in exact { rounded[i] == minutes + shifts[i] - shift_before(shifts, i) }
  decreases at

  claim rounded[..at].sum() == exact[..at].sum() + shift_before(shifts, at)

  if at > 0 { shifts_do_not_pile_up(exact, shifts, rounded, at - 1) }
}
