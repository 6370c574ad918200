import ./samples { need }

test "with room to spare, nothing grows past its ideal length" {
  expect stretch_out([need(10, 20), no_need, need(5, 5)], 60) == [20, 0, 5]
  expect stretch_out([], 60) == []
}

test "the lowest priority is squeezed first, wherever it's listed" {
  needs = [need(10, 30, 2), need(10, 30, 3), need(10, 30, 1)]
  expect stretch_out(needs, 85) == [30, 25, 30]
  expect stretch_out(needs, 69) == [29, 10, 30]
  expect stretch_out(needs, 49) == [10, 10, 29]
  expect stretch_out(needs, 30) == [10, 10, 10]
}

test "equal priorities give up the same share of what they can spare" {
  expect stretch_out([need(10, 50), need(20, 30)], 55) == [30, 25]
}

test "an odd minute goes to the earlier topic" {
  expect stretch_out([need(10, 20), need(10, 20), need(10, 20)], 44) == [15, 15, 14]
}

test "when the minimums don't fit, the lowest priority is left out" {
  needs = [need(20, 30, 2), need(20, 30, 3), need(20, 30, 1)]
  expect share(needs, 60) == [20, 20, 20]
  expect share(needs, 59) == [29, 0, 30]
  expect share(needs, 39) == [0, 0, 30]
  expect share(needs, 0) == [0, 0, 0]
}

test "between equal priorities, the later one is left out" {
  expect share([need(20, 20), need(20, 20)], 30) == [20, 0]
}

test "a topic that could never fit doesn't take others with it" {
  expect share([need(90, 90, 1), need(10, 20, 5)], 60) == [0, 20]
}

test "one higher priority outweighs any number of lower ones" {
  expect share([need(10, 10), need(10, 10), need(25, 25, 2)], 30) == [0, 0, 25]
}

test "one more minute of room shortens nothing, unless it lets another topic in" (
  asked: List<(u8, u8, Priority)>,
  room: u8,
) {
  needs = asked.map(((shortest, slack, priority)) => {
    need(1 + Int(shortest) % 20, 1 + Int(shortest) % 20 + Int(slack) % 40, priority)
  })

  before = share(needs, Int(room))
  after = share(needs, Int(room) + 1)
  if before.map(minutes => minutes > 0) == after.map(minutes => minutes > 0) {
    for at, minutes in before { expect after[at] >= minutes }
  }
}

// A plain version of `share`, written from the rules in NOTES.md. It sorts the topics, and then all
// the minutes that they could gain, where `share` scans for one at a time.
fn plainly_shared(needs: [Need], room: Int) -> List<Int> {
  var given = List.filled(needs.size, 0), wishes = List<(Int, F64, Int)>()
  for at in List.filled_by(needs.size, i => i).sorted_by(i => needs[i].priority) {
    Need { shortest, ideal, priority } = needs[at]
    if given.sum() + shortest > room { continue }
    given[at] = shortest
    slack = ideal - shortest
    for minute in 0..slack {
      wishes.push((priority, (F64(minute) + 0.5) / F64(slack), at))
    }
  }

  for (_, _, at) in wishes.sorted_by(wish => wish).first_items(room - given.sum()) {
    given[at] += 1
  }

  given
}

test "a stretch is shared as the plain version shares it, ties included" (
  asked: List<(u8, u8, Priority)>,
  room: u8,
) {
  needs = asked.map(((shortest, slack, priority)) => {
    need(1 + Int(shortest) % 20, 1 + Int(shortest) % 20 + Int(slack) % 40, priority)
  })

  expect share(needs, Int(room)).map(minutes => Int(minutes)) == plainly_shared(needs, Int(room))
}
