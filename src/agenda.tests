import ./samples { at, fixed, morning, session, topic }

test "fixed items may touch each other and the ends of the meeting" {
  expect morning([fixed("A", at(9), 60), fixed("B", at(10), 120)]).items.size == 2
}

test "fixed items that can't all keep their times are refused" {
  expect morning([fixed("A", at(8, 59), 10)]) fails Problem.outside_meeting("A")
  expect morning([fixed("A", at(11), 61)]) fails Problem.outside_meeting("A")
  expect morning([fixed("A", at(9), 61), fixed("B", at(10), 5)]) fails Problem.overlap("A", "B")
  expect morning([
    fixed("A", at(11), 5),
    topic("T"),
    fixed("B", at(10), 5),
  ]) fails Problem.out_of_order("A", "B")
}

test "only a session can hold other items" {
  expect morning([session("S"), session("T", 1), topic("A", depth: 2), topic("B")]).items.size == 4
  expect morning([topic("A", depth: 1)]) fails Problem.no_session("A")
  expect morning([topic("A"), topic("B", depth: 1)]) fails Problem.no_session("B")
  expect morning([session("S"), topic("A", depth: 2)]) fails Problem.no_session("A")
}

test "a title is one line that isn't blank" {
  expect is_title("Q&A – 日本語")
  expect not is_title(each("", "  ", "a\nb", "\x1b[2J"))
}
