// Shares out the minutes of one stretch, which is the time between two fixed points.
part proofs/sharing

import ./agenda { Priority, lowest_priority }
import ./clock { minutes_per_day }

pub type Minutes = Int where 0 <= it <= minutes_per_day

// What an item asks of its stretch. A session's heading or a parked topic asks for no minutes.
pub data Need { shortest: Minutes, ideal: Minutes, priority: Priority } where shortest <= ideal

pub const no_need = Need { shortest: 0, ideal: 0, priority: lowest_priority }

// Returns the minutes that each need gets, which are 0 for one that doesn't fit.
pub fn share(needs: [Need], room: Minutes) -> List<Minutes> {
  claim never panics
  claim terminates
  claim result.size == needs.size and result.sum() <= room
  claim every i in 0..needs.size {
    result[i] == 0 or needs[i].shortest <= result[i] <= needs[i].ideal
  }

  // Time is left free only when nothing that was kept has been shortened.
  claim result.sum() == room
    or every i in 0..needs.size { result[i] == 0 or result[i] == needs[i].ideal }

  claim every i in 0..needs.size {
    every j in 0..needs.size {
      if 0 < result[i] < needs[i].ideal and needs[i].priority < needs[j].priority {
        result[j] <= needs[j].shortest
      }
    }
  }

  // A need is left out only if it wouldn't fit even with every lower priority gone, and everything
  // else that was kept at its shortest.
  claim every i in 0..needs.size {
    if result[i] < needs[i].shortest {
      needs[i].shortest + kept_minimums(needs, result, needs[i].priority) > room
    }
  }

  // This says just which needs get time. An item asks for a minute at least, or else for none.
  spec are_real = every need in needs { need.shortest > 0 or need.ideal == 0 }
  claim if are_real {
    are_admitted(needs, result.map(minutes => minutes > 0), room)
  }

  kept = keep_what_fits(needs, room)
  given = stretch_out(kept, room)
  prove if are_real { given.map(minutes => minutes > 0) == admitted(kept) }
  given
}

// The shortest lengths of the needs that were given time, down to this priority.
pub spec fn kept_minimums(needs: [Need], given: [Minutes], priority: Int) -> Int {
  range_list(0, min(needs.size, given.size))
    .sum(i => if given[i] > 0 and needs[i].priority <= priority { needs[i].shortest } else { 0 })
}

// Whether these are the needs that get time. They fit together at their shortest, and no other one
// fits beside those of them that go ahead of it.
pub spec fn are_admitted(needs: [Need], is_in: [Bool], room: Int) -> Bool {
  is_in.size == needs.size
    and minimums_ahead(needs, is_in, lowest_priority + 1, 0) <= room
    and every i, need in needs {
      if is_in[i] {
        need.shortest > 0
      } else {
        need.shortest == 0 or need.shortest + minimums_ahead(needs, is_in, need.priority, i) > room
      }
    }
}

// The shortest lengths of the admitted needs that go ahead of one with this priority and position.
pub spec fn minimums_ahead(needs: [Need], is_in: [Bool], priority: Int, at: Int) -> Int {
  range_list(0, min(needs.size, is_in.size)).sum(i => {
    if is_in[i] and goes_ahead(needs[i], i, priority, at) { needs[i].shortest } else { 0 }
  })
}

pub spec fn goes_ahead(need: Need, position: Int, priority: Int, at: Int) -> Bool {
  need.priority < priority or (need.priority == priority and position < at)
}

spec fn minimums(needs: [Need], priority: Int) -> Int {
  needs.sum(need => if need.priority <= priority { need.shortest } else { 0 })
}

// Admits the highest priorities first, and the earlier of two equals. Those that no longer fit at
// their shortest are replaced by `no_need`.
fn keep_what_fits(needs: [Need], room: Minutes) -> List<Need> {
  claim result.size == needs.size and result.sum(need => need.shortest) <= room
  claim every i in 0..needs.size { is_settled(needs[i], result[i], result, room) }
  claim are_admitted(needs, result.map(need => need.shortest > 0), room)

  var kept = List.filled(needs.size, no_need), left: Int = room
  for priority in 1..lowest_priority + 1 {
    invariant kept.size == needs.size and 0 <= left == room - kept.sum(need => need.shortest)
    invariant are_refused_in_turn(needs, kept, room, priority, 0)

    for at, need in needs {
      invariant kept.size == needs.size and 0 <= left == room - kept.sum(each => each.shortest)

      // Those that have had their turn are settled, and the rest aren't in yet.
      invariant every i in 0..needs.size {
        if needs[i].priority < priority or (needs[i].priority == priority and i < at) {
          is_settled(needs[i], kept[i], kept, room)
        } else {
          kept[i] == no_need
        }
      }

      // One that was refused didn't fit even beside just those ahead of it.
      invariant are_refused_in_turn(needs, kept, room, priority, at)

      prove minimums(kept, priority) == room - left
      proof takes_its_turn(needs, kept, room, priority, at)
      if need.priority == priority and need.shortest <= left {
        kept[at] = need
        left -= need.shortest
      }
    }
  }

  kept
}

spec fn is_settled(need: Need, outcome: Need, kept: [Need], room: Int) -> Bool {
  outcome == need or (outcome == no_need and need.shortest + minimums(kept, need.priority) > room)
}

// Starts everything at its shortest, and hands out the rest of the room a minute at a time.
fn stretch_out(needs: [Need], room: Minutes) -> List<Minutes> {
  proved require needs.sum(need => need.shortest) <= room

  claim result.size == needs.size and result.sum() <= room
  claim every i in 0..needs.size { needs[i].shortest <= result[i] <= needs[i].ideal }
  claim result.sum() == room or every i in 0..needs.size { result[i] == needs[i].ideal }
  claim shortens_lowest_first(needs, result)

  var given: List<Minutes> = needs.map(need => need.shortest)
  var spare = room - given.sum()
  while spare > 0 {
    invariant given.size == needs.size and spare >= 0 and given.sum() + spare == room

    // The rule holds after every minute, so it holds wherever the room runs out.
    invariant shortens_lowest_first(needs, given)

    next = next_in_line(needs, given) else break
    given[next] += 1
    spare -= 1
  }

  given
}

spec fn shortens_lowest_first(needs: [Need], given: [Minutes]) -> Bool {
  every i in 0..needs.size {
    every j in 0..needs.size {
      if given[i] < needs[i].ideal and needs[i].priority < needs[j].priority {
        given[j] == needs[j].shortest
      }
    }
  }
}

// Returns who gets the next minute, or none if everything has its ideal length.
fn next_in_line(needs: [Need], given: [Minutes]) -> Size? {
  require given.size == needs.size

  claim is_first_in_line(needs, given, needs.size, result)

  var best: Size? = none
  for at, need in needs {
    if given[at] >= need.ideal { continue }
    if best is some(rival) and not goes_before(need, given[at], needs[rival], given[rival]) {
      continue
    }

    best = at
  }

  best
}

// Whether `best` has the highest priority of those among the first `count` that want more.
spec fn is_first_in_line(needs: [Need], given: [Minutes], count: Int, best: Size?) -> Bool {
  at = best else return every i in 0..count { given[i] >= needs[i].ideal }
  at < count and given[at] < needs[at].ideal and every i in 0..count {
    given[i] >= needs[i].ideal or needs[at].priority <= needs[i].priority
  }
}

// Between equal priorities, the minute goes to whichever is least of the way from its shortest
// length to its ideal one, measured at the middle of that minute. This is the Sainte-Laguë method,
// under which more room never makes a topic shorter.
fn goes_before(need: Need, given: Minutes, rival: Need, rival_given: Minutes) -> Bool {
  if need.priority != rival.priority { return need.priority < rival.priority }
  (2 * (given - need.shortest) + 1) * (rival.ideal - rival.shortest)
    < (2 * (rival_given - rival.shortest) + 1) * (need.ideal - need.shortest)
}
