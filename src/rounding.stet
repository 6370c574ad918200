// Moves the handovers in one stretch, where a topic ends and the next starts, to the nearest five
// minutes on the clock. The rules about lengths and priorities come first, so some may stay.
import ./agenda { Priority }
import ./clock { Time, minutes_per_day }
import ./sharing { Minutes, Need }

// How many minutes later a moment becomes.
type Shift = Int where -2 <= it <= 2

// How much a topic's length may change.
data Leeway { shorter: Minutes, longer: Minutes }

fn Leeway.allows(self, change: Int) -> Bool { -@shorter <= change <= @longer }

// Returns the minutes that each need gets in a stretch, once its handovers are rounded.
pub fn share(needs: [Need], start: Time, end: Time) -> List<Minutes> {
  require start <= end

  exact = sharing.share(needs, end - start)
  shifts = allowed_shifts(exact, wanted_shifts(exact, start), leeways_of(needs, exact))
  List.filled_by(exact.size, at => Minutes(exact[at] - shifts[at] + shifts[at + 1]))
}

// Returns a shift for the start of each item, and one for the end of the last.
fn wanted_shifts(exact: [Minutes], start: Time) -> List<Shift> {
  require start + exact.sum() <= minutes_per_day

  end = start + exact.sum()
  var wanted: List<Shift> = [0], now: Int = start
  for minutes in exact {
    now += minutes
    wanted.push(if start < now < end { 2 - (now + 2) % 5 } else { 0 })
  }

  wanted
}

// Only the highest priority that's been shortened can trade minutes. Those above it have to keep
// their ideal lengths, and those below it their shortest.
fn leeways_of(needs: [Need], exact: [Minutes]) -> List<Leeway> {
  require exact.size == needs.size

  squeezed = highest_shortened(needs, exact)
  List.filled_by(needs.size, at => {
    if exact[at] > 0 and needs[at].priority == squeezed {
      Leeway {
        shorter: exact[at] - max(needs[at].shortest, 1),
        longer: needs[at].ideal - exact[at],
      }
    } else {
      Leeway { shorter: 0, longer: 0 }
    }
  })
}

fn highest_shortened(needs: [Need], exact: [Minutes]) -> Priority? {
  require exact.size == needs.size

  var highest: Priority? = none
  for at, need in needs {
    if 0 < exact[at] < need.ideal { highest = min(highest else need.priority, need.priority) }
  }

  highest
}

// Returns each wanted shift, or 0 in its place. A topic with no leeway needs both of its ends to
// move together, so the handovers can't be decided one at a time.
fn allowed_shifts(exact: [Minutes], wanted: [Shift], leeways: [Leeway]) -> List<Shift> {
  prospects = prospects_of(exact, wanted, leeways)
  var shifts: List<Shift> = [0]
  for at, leeway in leeways {
    ending = best_ending(leeway, shifts[at], wanted[at + 1], prospects[at + 1])
    shifts.push(ending?.shift else panic("a start only moves if the rest can follow"))
  }

  shifts
}

// The most handovers that can be rounded from some moment on, if it stays and if it moves.
// `if_moved` is none if the topics after it leave no way to move it.
data Prospect { if_left: Size, if_moved: Size? }

// Works back from the end of the stretch, to give a prospect for each wanted shift.
fn prospects_of(exact: [Minutes], wanted: [Shift], leeways: [Leeway]) -> List<Prospect> {
  var prospects = List.filled(wanted.size, Prospect { if_left: 0, if_moved: 0 })
  for at in reverse 0..leeways.size {
    left = best_ending(leeways[at], 0, wanted[at + 1], prospects[at + 1])
    moved = best_ending(leeways[at], wanted[at], wanted[at + 1], prospects[at + 1])

    // Items with no time share their start with the next topic, and it counts only once.
    here = if exact[at] > 0 and wanted[at] != 0 { 1 } else { 0 }
    prospects[at] = Prospect {
      if_left: left?.rounded else panic("a topic can always stay as it is"),
      if_moved: moved.map(ending => Size(ending.rounded + here)),
    }
  }

  prospects
}

// How far an item's end moves, and how many handovers are then rounded from there on.
data Ending { shift: Shift, rounded: Size }

// Returns none if the item's start can't move this far, whatever its end does. On a tie the end
// moves, which favors the earlier handovers.
fn best_ending(leeway: Leeway, start_shift: Shift, wanted: Shift, prospect: Prospect) -> Ending? {
  can_stay = leeway.allows(-start_shift)
  if prospect.if_moved is some(rounded)
      and leeway.allows(wanted - start_shift)
      and (rounded >= prospect.if_left or not can_stay) {
    return Ending { shift: wanted, rounded }
  }

  if can_stay { Ending { shift: 0, rounded: prospect.if_left } } else { none }
}
