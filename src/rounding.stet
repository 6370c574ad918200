// Moves the handovers in one stretch, where a topic ends and the next starts, to the nearest five
// minutes on the clock. The rules about lengths and priorities come first, so some may stay.
part proofs/rounding

import ./agenda { Priority }
import ./clock { Time, minutes_per_day, minutes_step }
import ./sharing { Minutes, Need }

// No moment is further than this from the nearest step.
const max_shift = minutes_step / 2

// How many minutes later a moment becomes.
type Shift = Int where -max_shift <= it <= max_shift

// How much a topic's length may change.
data Leeway { shorter: Minutes, longer: Minutes }

fn Leeway.allows(self, change: Int) -> Bool { -@shorter <= change <= @longer }

// Returns the minutes that each need gets in a stretch, once its handovers are rounded.
pub fn share(needs: [Need], start: Time, end: Time) -> List<Minutes> {
  require start <= end

  claim never panics
  claim terminates

  // The same topics get time, and the last one ends when it did.
  spec unrounded = sharing.share(needs, end - start)
  claim result.size == needs.size and result.sum() == unrounded.sum()
  claim every i in 0..needs.size { (result[i] > 0) == (unrounded[i] > 0) }

  claim every i in 0..needs.size + 1 {
    is_kept_or_rounded(start_of(unrounded, start, i), start_of(result, start, i))
  }

  // A handover is only left if rounding them all would break a rule.
  claim if can_round_all(needs, unrounded, start) {
    every i in 0..needs.size + 1 {
      start_of(result, start, i) == rounded_start(unrounded, start, i)
    }
  }

  // The rules about lengths and priorities still hold.
  claim every i in 0..needs.size {
    result[i] == 0 or needs[i].shortest <= result[i] <= needs[i].ideal
  }

  claim result.sum() == end - start
    or every i in 0..needs.size { result[i] == 0 or result[i] == needs[i].ideal }

  claim every i in 0..needs.size {
    every j in 0..needs.size {
      if 0 < result[i] < needs[i].ideal and needs[i].priority < needs[j].priority {
        result[j] <= needs[j].shortest
      }
    }
  }

  exact = sharing.share(needs, end - start)
  wanted = wanted_shifts(exact, start)
  leeways = leeways_of(needs, exact)
  shifts = allowed_shifts(exact, wanted, leeways)
  prove if can_round_all(needs, exact, start) { are_allowed(leeways, wanted) } by {
    prove every i, leeway in leeways { leeway.allows(wanted[i] - shift_before(wanted, i)) } by {
      only_the_squeezed_change(needs, exact, start, i)
    }
  }

  rounded =
    List.filled_by(exact.size, at => Minutes(exact[at] + shifts[at] - shift_before(shifts, at)))
  prove every i in 0..exact.size + 1 {
    start_of(rounded, start, i) == start_of(exact, start, i) + shift_before(shifts, i)
  }

  proof shifts_do_not_pile_up(exact, shifts, rounded, exact.size)
  rounded
}

// `shifts` are those of the items' ends. An item starts when the one before it ends.
fn shift_before(shifts: [Shift], at: Size) -> Shift {
  if at == 0 { 0 } else { shifts[at - 1] }
}

// Returns how far each item's end would move, if no rule stood in the way.
fn wanted_shifts(exact: [Minutes], start: Time) -> List<Shift> {
  require start + exact.sum() <= minutes_per_day

  claim result.size == exact.size and shift_before(result, exact.size) == 0
  claim every i, shift in result {
    start_of(exact, start, i + 1) + shift == rounded_start(exact, start, i + 1)
  }

  end = start + exact.sum()
  var wanted = List<Shift>(), now: Int = start
  for at, minutes in exact {
    invariant wanted.size == at and now == start + exact[..at].sum()
    invariant every i, shift in wanted {
      start_of(exact, start, i + 1) + shift == rounded_start(exact, start, i + 1)
    }

    now += minutes
    wanted.push(if start < now < end { clock.nearest_step(now) - now } else { 0 })
  }

  wanted
}

// Only the highest priority that's been shortened can trade minutes. Those above it have to keep
// their ideal lengths, and those below it their shortest.
fn leeways_of(needs: [Need], exact: [Minutes]) -> List<Leeway> {
  require exact.size == needs.size
  proved require every i, need in needs { exact[i] == 0 or need.shortest <= exact[i] <= need.ideal }

  squeezed = highest_shortened(needs, exact)
  List.filled_by(needs.size, at => {
    if exact[at] > 0 and needs[at].priority == squeezed {
      Leeway {
        shorter: exact[at] - max(needs[at].shortest, 1),
        longer: needs[at].ideal - exact[at],
      }
    } else {
      Leeway { shorter: 0, longer: 0 }
    }
  })
}

fn highest_shortened(needs: [Need], exact: [Minutes]) -> Priority? {
  require exact.size == needs.size

  claim every i, need in needs {
    if 0 < exact[i] < need.ideal { result is some(priority) and priority <= need.priority }
  }

  claim result is none
    or any i, need in needs { 0 < exact[i] < need.ideal and need.priority == result }

  var highest: Priority? = none
  for at, need in needs {
    if 0 < exact[at] < need.ideal { highest = min(highest else need.priority, need.priority) }
  }

  highest
}

// Returns each wanted shift, or 0 in its place. A topic with no leeway needs both of its ends to
// move together, so the handovers can't be decided one at a time.
fn allowed_shifts(exact: [Minutes], wanted: [Shift], leeways: [Leeway]) -> List<Shift> {
  require exact.size == leeways.size == wanted.size

  claim result.size == wanted.size
  claim every i, shift in result { shift == 0 or shift == wanted[i] }
  claim are_allowed(leeways, result)
  claim if are_allowed(leeways, wanted) { result == wanted }

  prospects = prospects_of(exact, wanted, leeways)
  var shifts = List<Shift>()
  for at, leeway in leeways {
    invariant if are_allowed(leeways, wanted) { shifts == wanted[..at] }

    // This is why there's always an ending.
    invariant shift_before(shifts, at) == 0 or prospects[at - 1].if_moved is not none

    ending = best_ending(leeway, shift_before(shifts, at), wanted[at], prospects[at])
    shifts.push(ending?.shift else panic("a start only moves if the rest can follow"))
  }

  shifts
}

// The most handovers that can be rounded from some moment on, if it stays and if it moves.
// `if_moved` is none if the topics after it leave no way to move it.
data Prospect { if_left: Size, if_moved: Size? }

// Works back from the end of the stretch, to give a prospect for each wanted shift.
fn prospects_of(exact: [Minutes], wanted: [Shift], leeways: [Leeway]) -> List<Prospect> {
  require exact.size == leeways.size == wanted.size

  claim are_prospects_from(1, wanted, leeways, result)
  claim if are_allowed(leeways, wanted) { favor_moving(result) }

  var prospects = List.filled(wanted.size, Prospect { if_left: 0, if_moved: 0 })
  for at in reverse 1..leeways.size {
    invariant every prospect in prospects {
      max(prospect.if_left, prospect.if_moved else 0) <= leeways.size - at
    }

    shift = wanted[at - 1]
    left = best_ending(leeways[at], 0, wanted[at], prospects[at])
    moved = best_ending(leeways[at], shift, wanted[at], prospects[at])

    // Items with no time share their start with the next topic, and it counts only once.
    here = if exact[at] > 0 and shift != 0 { 1 } else { 0 }
    prospects[at - 1] = Prospect {
      if_left: left?.rounded else panic("a topic can always stay as it is"),
      if_moved: moved.map(ending => Size(ending.rounded + here)),
    }
  }

  prospects
}

// How far an item's end moves, and how many handovers are then rounded from there on.
data Ending { shift: Shift, rounded: Size }

// Returns none if the item's start can't move this far, whatever its end does. On a tie the end
// moves, which favors the earlier handovers.
fn best_ending(leeway: Leeway, start_shift: Shift, wanted: Shift, prospect: Prospect) -> Ending? {
  can_stay = leeway.allows(-start_shift)
  if prospect.if_moved is some(rounded)
      and leeway.allows(wanted - start_shift)
      and (rounded >= prospect.if_left or not can_stay) {
    return Ending { shift: wanted, rounded }
  }

  if can_stay { Ending { shift: 0, rounded: prospect.if_left } } else { none }
}

// The rest of this file states the rules that `share` is proved to follow.

// In a stretch that's wholly in fives, no rule ever stands in the way.
pub proof fn fives_stay_fives(needs: [Need], start: Time, end: Time) {
  require start <= end, start % 5 == 0, end % 5 == 0, are_in_fives(needs)

  claim every i in 0..needs.size + 1 { start_of(share(needs, start, end), start, i) % 5 == 0 }

  exact = sharing.share(needs, end - start)
  if exact.sum() != end - start { fives_add_up(exact) }
  fives_can_all_be_rounded(needs, exact, start)
}

pub spec fn are_in_fives(needs: [Need]) -> Bool {
  every need in needs {
    need.shortest % 5 == 0 and need.ideal % 5 == 0 and (need.shortest > 0 or need.ideal == 0)
  }
}

pub spec fn is_kept_or_rounded(exact: Int, time: Int) -> Bool {
  time == exact or (time % 5 == 0 and exact - 2 <= time <= exact + 2)
}

// When the items before this position are over.
pub spec fn start_of(lengths: [Minutes], start: Int, at: Int) -> Int {
  if 0 <= at <= lengths.size { start + lengths[..at].sum() } else { start }
}

// The same, if every handover were rounded.
pub spec fn rounded_start(exact: [Minutes], start: Int, at: Int) -> Int {
  time = start_of(exact, start, at)
  if time == start or time == start + exact.sum() { return time }
  if time % 5 < 3 { time - time % 5 } else { time - time % 5 + 5 }
}

pub spec fn rounded_length(exact: [Minutes], start: Int, at: Int) -> Int {
  rounded_start(exact, start, at + 1) - rounded_start(exact, start, at)
}

// With every handover rounded, each topic that has time would be within its lengths, and none would
// be shortened while a lower priority has more than its shortest.
pub spec fn can_round_all(needs: [Need], exact: [Minutes], start: Int) -> Bool {
  exact.size == needs.size and every i, need in needs {
    if exact[i] > 0 {
      max(need.shortest, 1) <= rounded_length(exact, start, i) <= need.ideal
        and every j, other in needs {
          if rounded_length(exact, start, i) < need.ideal and need.priority < other.priority {
            rounded_length(exact, start, j) <= other.shortest
          }
        }
    }
  }
}
