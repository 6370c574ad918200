fn need(shortest: Minutes, ideal: Minutes, priority: Priority = 3) -> Need {
  Need { shortest, ideal, priority }
}

test "with room to spare, nothing grows past its ideal length" {
  expect stretch_out([need(10, 20), no_need, need(5, 5)], 60) == [20, 0, 5]
  expect stretch_out([], 60) == []
}

test "the lowest priority is squeezed first, wherever it's listed" {
  needs = [need(10, 30, 2), need(10, 30, 3), need(10, 30, 1)]
  expect stretch_out(needs, 85) == [30, 25, 30]
  expect stretch_out(needs, 69) == [29, 10, 30]
  expect stretch_out(needs, 49) == [10, 10, 29]
  expect stretch_out(needs, 30) == [10, 10, 10]
}

test "equal priorities give up the same share of what they can spare" {
  expect stretch_out([need(10, 50), need(20, 30)], 55) == [30, 25]
}

test "an odd minute goes to the earlier topic" {
  expect stretch_out([need(10, 20), need(10, 20), need(10, 20)], 44) == [15, 15, 14]
}
