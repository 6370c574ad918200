import ./samples { Sketch, fixed, session, sketched, topic }

// In "a S .b", a capital is a session, and each dot is one level of nesting. A number is
// a fixed item at that hour.
fn parse(outline: Str) -> List<Item> {
  outline.words().map(word => {
    depth = word.count(".")
    title = word.trim_chars(".")
    if title.to_int() is some(hour) { return fixed(title, samples.at(hour), 30, depth) }
    if title == title.upper_ascii() { session(title, depth) } else { topic(title, depth: depth) }
  })
}

fn written(items: [Item]) -> Text {
  items.map(item => "{".".repeat(item.depth)}{item.title}").join(" ")
}

// Moves an item until it can go no further, and returns the outline after each step.
fn journey(outline: Str, from: Size, direction: Direction) -> List<Text> {
  var current = Arranged { items: parse(outline), at: from }, steps = List<Text>()
  loop {
    current = move(current.items, current.at, direction) else return steps
    steps.push(written(current.items))
  }
}

test "a topic walks through a session" {
  expect journey("x a S .b c", 0, :down)
    == ["a x S .b c", "a S .x .b c", "a S .b .x c", "a S .b x c", "a S .b c x"]
  expect journey("a S .b c x", 4, :up)
    == ["a S .b x c", "a S .b .x c", "a S .x .b c", "a x S .b c", "x a S .b c"]
}

test "a session hops over its neighbors, with all that it holds" {
  expect journey("S .a T .b c", 0, :down) == ["T .b S .a c", "T .b c S .a"]
  expect journey("c T .b .S ..a", 3, :up) == ["c T .S ..a .b", "c S .a T .b", "S .a c T .b"]
}

test "an item nests in the session above it, and leaves without breaking that up" {
  expect journey("S .T ..a U .b", 3, :inward) == ["S .T ..a .U ..b", "S .T ..a ..U ...b"]
  expect journey("S .T ..x ..a .b", 2, :outward) == ["S .T ..a .x .b", "S .T ..a .b x"]
  expect journey("a b", each(0, 1), each(Direction.inward, Direction.outward)).is_empty()
}

// Returns each item, less its depth, and the title of the session that it's in.
fn by_title(items: [Item]) -> Map<Text, (agenda.Kind, Text?)> {
  var found = Map<Text, (agenda.Kind, Text?)>()
  for at, item in items {
    parent: Text? = if parent_of(items, at) is some(above) { items[above].title } else { none }
    found[item.title] = (item.kind, parent)
  }

  found
}

test "a move loses nothing, and puts no other item in a different session" (
  sketches: List<Sketch>,
  pick: u8,
  direction: Direction,
) {
  items = sketched(sketches).items
  if items.is_empty() { return }
  at = Int(pick) % items.size
  moved = move(items, at, direction) else return
  expect moved.items.size == items.size and moved.items[moved.at].title == items[at].title

  after = by_title(moved.items)
  for title, (kind, parent) in by_title(items) {
    expect after[title].0 == kind and (title == items[at].title or after[title].1 == parent)
  }

  _ = samples.morning(moved.items) catch problem { expect problem is :out_of_order(_, _) }
}

test "a new topic joins the selected session, and a new session comes after it" {
  expect written(add([], 0, topic("x")).items) == "x"
  expect written(add(parse("S .a b"), 0, topic("x")).items) == "S .x .a b"
  expect written(add(parse("S .a b"), 1, topic("x")).items) == "S .a .x b"
  expect written(add(parse("S .a .b c"), each(0..3), session("X")).items) == "S .a .b X c"
}

test "a new session or fixed item comes after the outermost session" {
  expect written(add(parse("S .T ..a .b c"), each(0..4), parse("9")[0]).items) == "S .T ..a .b 9 c"
}

fn in_time_order(outline: Str, at: Size) -> Text {
  ordered = into_time_order(Arranged { items: parse(outline), at })
  expect ordered.items[ordered.at].title == parse(outline)[at].title
  written(ordered.items)
}

test "a fixed item that's out of order joins the session of the last one that it passes" {
  expect in_time_order("8 S .a .T ..10 .11 b 9", 7) == "8 S .a .T ..9 ..10 .11 b"
  expect in_time_order("11 S .9 .T ..10 ..a 12", 0) == "S .9 .T ..10 ..11 ..a 12"
  expect in_time_order("10 S .9 .a", 2) == "9 10 S .a"
  expect in_time_order("S .10 .a 9", 1) == "S .a 9 10"
  expect in_time_order("9 a S .10 .b 11", each(1, 2, 3)) == "9 a S .10 .b 11"
}

test "removing a session keeps what it held" {
  expect written(remove(parse("S .T ..a .b c"), 0).items) == "T .a b c"
  expect written(remove(parse("S .T ..a .b c"), 2).items) == "S .T .b c"
}

// Takes the topic x to the stretch that follows this many fixed items.
fn landed(outline: Str, stretch: Size) -> Text {
  items = parse(outline)
  cuts = List.filled_by(items.size, at => at).filter(at => items[at].kind is :fixed(_))
  first = if stretch == 0 { 0 } else { cuts[stretch - 1] + 1 }
  from = items.find_where(item => item.title == "x") else panic("there's no x")
  moved = land(items, from, first, cuts.get(stretch) else items.size)
  expect moved.items[moved.at].title == "x"
  written(moved.items)
}

test "a topic lands at the near end of another stretch" {
  expect landed("x a 9 b c 10 d", 1) == "a 9 x b c 10 d"
  expect landed("a 9 b c 10 d x", 1) == "a 9 b c x 10 d"
  expect landed("x 9 10", 2) == "9 10 x" and landed("9 10 x", 0) == "x 9 10"
}

test "a topic goes further to stay out of a session, unless that holds the whole stretch" {
  expect landed("S .x T .9 .a b", 1) == "S T .9 .a x b"
  expect landed("a T .b .9 S .x", 0) == "a x T .b .9 S"
  expect landed("x T .9 .10", 1) == "T .9 .x .10"
  expect landed("x T .U ..9 ..a .b .10", 1) == "T .U ..9 ..a .x .b .10"
  expect landed("T .9 .b .U ..a ..10 x", 1) == "T .9 .b .x .U ..a ..10"
}

test "a topic stays in those of its sessions that reach its new stretch" {
  expect landed("S .a .x .9 b", 1) == "S .a .9 .x b"
  expect landed("S .T ..x .9 b", 1) == "S .T .9 .x b"
  expect landed("S .x .T ..9 ..a b", 1) == "S .T ..9 ..a .x b"
  expect landed("a S .9 .T ..x", 0) == "a S .x .9 .T"
}
