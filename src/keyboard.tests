fn is_listed(code: Int) -> Bool {
  code is 0x61c | 0x200e | 0x200f | 0x202a..=0x202e | 0x2066..=0x2069
}

test "of all the characters, just the twelve marks are removed" {
  var all = "", others = ""
  for code in 0..=0x10ffff {
    char = Char.of(u32(code)) else continue
    all.push_char(char)
    if not is_listed(code) { others.push_char(char) }
  }

  expect Marks.remove(all.bytes) == others.bytes
}

test "it makes no difference where the input is split" {
  input = "\u{202a}a–\u{61c}\u{200e}ب😀\u{2069}".bytes
  first = each(0..=input.size)
  second = each(first..=input.size)
  pieces = [input[..first], input[first..second], input[second..]]
  expect pieces.flat_map(piece => Marks.remove(piece)) == "a–ب😀".bytes
}
