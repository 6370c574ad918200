// Shares out the minutes of one stretch, which is the time between two fixed points.
import ./agenda { Priority }
import ./clock { minutes_per_day }

pub type Minutes = Int where 0 <= it <= minutes_per_day

// What an item asks of its stretch. A session's heading or a parked topic asks for no minutes.
pub data Need { shortest: Minutes, ideal: Minutes, priority: Priority } where shortest <= ideal

pub const no_need = Need { shortest: 0, ideal: 0, priority: 5 }

// Starts everything at its shortest, and hands out the rest of the room a minute at a time.
fn stretch_out(needs: [Need], room: Minutes) -> List<Minutes> {
  proved require needs.sum(need => need.shortest) <= room

  claim result.size == needs.size and result.sum() <= room
  claim every i in 0..needs.size { needs[i].shortest <= result[i] <= needs[i].ideal }
  claim result.sum() == room or every i in 0..needs.size { result[i] == needs[i].ideal }
  claim shortens_lowest_first(needs, result)

  var given: List<Minutes> = needs.map(need => need.shortest)
  var spare = room - given.sum()
  while spare > 0 {
    invariant given.size == needs.size and spare >= 0 and given.sum() + spare == room
    invariant every i in 0..needs.size { needs[i].shortest <= given[i] <= needs[i].ideal }
    invariant shortens_lowest_first(needs, given)

    next = next_in_line(needs, given) else break
    given[next] += 1
    spare -= 1
  }

  given
}

spec fn shortens_lowest_first(needs: [Need], given: [Minutes]) -> Bool {
  every i in 0..needs.size {
    every j in 0..needs.size {
      if given[i] < needs[i].ideal and needs[i].priority < needs[j].priority {
        given[j] == needs[j].shortest
      }
    }
  }
}

// Returns who gets the next minute, or none if everything has its ideal length.
fn next_in_line(needs: [Need], given: [Minutes]) -> Size? {
  require given.size == needs.size

  claim is_first_in_line(needs, given, needs.size, result)

  var best: Size? = none
  for at, need in needs {
    invariant is_first_in_line(needs, given, at, best)

    if given[at] >= need.ideal { continue }
    if best is some(rival) and not goes_before(need, given[at], needs[rival], given[rival]) {
      continue
    }

    best = at
  }

  best
}

// Whether `best` has the highest priority of those among the first `count` that want more.
spec fn is_first_in_line(needs: [Need], given: [Minutes], count: Int, best: Size?) -> Bool {
  at = best else return every i in 0..count { given[i] >= needs[i].ideal }
  at < count and given[at] < needs[at].ideal and every i in 0..count {
    given[i] >= needs[i].ideal or needs[at].priority <= needs[i].priority
  }
}

// Between equal priorities, the minute goes to whichever is least of the way from its shortest
// length to its ideal one, measured at the middle of that minute. This is the Sainte-Laguë method,
// under which more room never makes a topic shorter.
fn goes_before(need: Need, given: Minutes, rival: Need, rival_given: Minutes) -> Bool {
  if need.priority != rival.priority { return need.priority < rival.priority }
  (2 * (given - need.shortest) + 1) * (rival.ideal - rival.shortest)
    < (2 * (rival_given - rival.shortest) + 1) * (need.ideal - need.shortest)
}
