import random
import ./samples { at, need }

// Returns the minutes in a stretch from 09:00, before rounding and after it.
fn before_and_after(needs: [Need], room: Minutes) -> (List<Minutes>, List<Minutes>) {
  (sharing.share(needs, room), share(needs, at(9), at(9, room)))
}

test "each handover is rounded from its own time, by the clock" {
  needs = [need(10, 30), need(10, 30), need(10, 30)]
  expect before_and_after(needs, 50) == ([17, 17, 16], [15, 20, 15])
  expect share(needs, at(9, 1), at(9, 51)) == [19, 15, 16]
  expect share(needs, at(23, 10), at(24)) == [15, 20, 15]
}

test "the first start and the last end stay, whatever lies around them" {
  idle = each(sharing.no_need, need(90, 90))
  expect share([idle, need(5, 17), idle], at(9, 2), at(10)) == [0, 17, 0]
  expect share([idle, need(5, 30), idle], at(9, 2), at(9, 19)) == [0, 17, 0]
  expect share([idle], at(9, 2), at(9, 2)) == [0] and share([], at(9), at(10)) == []
}

test "a handover stays if a topic would pass its shortest or its ideal length" {
  expect before_and_after([need(11, 13), need(10, 26)], 30) == ([12, 18], [12, 18])
  expect before_and_after([need(12, 14), need(10, 24)], 30) == ([13, 17], [13, 17])
  expect before_and_after([need(10, 24), need(12, 14)], 30) == ([17, 13], [17, 13])
  expect before_and_after([need(10, 26), need(11, 13)], 30) == ([18, 12], [18, 12])
  expect before_and_after([need(5, 18), need(5, 20)], 60) == ([18, 20], [18, 20])
}

test "a handover stays if a topic would be shortened for a lower priority" {
  expect before_and_after([need(10, 22, 1), need(10, 40)], 50) == ([22, 28], [22, 28])
  expect before_and_after([need(10, 40, 1), need(8, 40)], 30) == ([22, 8], [22, 8])
}

test "a handover that has to stay doesn't hold back the others" {
  expect before_and_after([need(7, 7), need(10, 30), need(10, 30)], 50)
    == ([7, 22, 21], [7, 23, 20])
}

test "a topic that can't change its length moves whole" {
  expect before_and_after([need(7, 7), need(10, 30), need(5, 10, 1), need(10, 30)], 60)
    == ([7, 22, 10, 21], [7, 23, 10, 20])
}

test "of two handovers that can't both move, the earlier does, unless the later brings more" {
  (first, tight, last) = (need(10, 26), need(11, 17), need(10, 26))
  expect before_and_after([first, tight, last], 50) == ([18, 14, 18], [20, 12, 18])
  expect before_and_after([first, tight, sharing.no_need, last], 50).1 == [20, 12, 0, 18]
  expect before_and_after([first, tight, need(5, 5), last], 55).1 == [18, 12, 5, 20]
}

// Rules 2 and 4 of NOTES.md, for topics that all have time.
fn is_permitted(needs: [Need], lengths: [Int]) -> Bool {
  for i, one in needs {
    if not (one.shortest <= lengths[i] <= one.ideal) { return false }
    for j, other in needs {
      if lengths[i] < one.ideal and one.priority < other.priority and lengths[j] > other.shortest {
        return false
      }
    }
  }

  true
}

// A plain version of `share`, written from the rules in README.md and NOTES.md. It tries every set
// of handovers.
fn plainly_rounded(needs: [Need], start: Time, end: Time) -> List<Minutes> {
  var given = sharing.share(needs, end - start), ways = List<((Int, List<Bool>), List<Int>)>()
  timed = List.filled_by(needs.size, i => i).filter(i => given[i] > 0)
  if timed.is_empty() { return given }
  for chosen in 0..1 << (timed.size - 1) {
    var lengths = List<Int>(), are_round = List<Bool>(), now: Int = start
    for rank, i in timed {
      exact = start + given[..i + 1].sum()
      nearby = [exact - exact % 5, exact - exact % 5 + 5].sorted_by(time => (time - exact).abs())
      ends = if ((chosen >> rank) & 1) == 1 { nearby[0] } else { exact }
      lengths.push(ends - now)
      are_round.push(ends % 5 == 0)
      now = ends
    }

    if is_permitted(timed.map(i => needs[i]), lengths) {
      ways.push(((are_round.count(is_round => is_round), are_round), lengths))
    }
  }

  best = ways.max_by(way => way.0)?.1 else panic("the exact times break a rule")
  for rank, i in timed { given[i] = best[rank] }
  given
}

test "a stretch is rounded as the plain version rounds it" (seed: u64) {
  set_time_limit(120s)
  var rng = random.new(seed)
  for _ in 0..20 {
    // Few priorities and little slack make it common for one handover to stand in another's way.
    priorities = 1 + rng.below(3)
    needs = List.filled_by(rng.below(9), _ => {
      if rng.below(6) == 0 { return sharing.no_need }
      shortest = 1 + rng.below(10)
      need(shortest, shortest + rng.below(12), 1 + rng.below(priorities))
    })

    start = rng.below(at(20))
    end = start + rng.below(needs.sum(one => Int(one.ideal)) + 5)
    expect share(needs, start, end) == plainly_rounded(needs, start, end)
  }
}
