// Takes the invisible marks that change the direction of text out of what's typed or pasted.
//
// It's done before any widget gets the input, since a mark that reached a field would still take a
// Backspace or an arrow key, and editing the field's text afterward would move its cursor.
import screen_io { ScreenIo }

const direction_marks: List<Text> = [
  "\u{61c}",
  "\u{200e}",
  "\u{200f}",
  "\u{202a}",
  "\u{202b}",
  "\u{202c}",
  "\u{202d}",
  "\u{202e}",
  "\u{2066}",
  "\u{2067}",
  "\u{2068}",
  "\u{2069}",
]

// Wraps the enclosing `ScreenIo`. A read can return up to three bytes more than it asked for, which
// were held over from the one before.
pub data WithoutMarks {}

pub WithoutMarks is ScreenIo {
  forward size, palette, is_full_screen, hold, release, draw, write, wait_for_resize, suspend

  fn read(self, max_bytes: Size) -> ScreenIo.read {
    loop {
      input = ScreenIo.read(max_bytes)
      :bytes(arrived) = input else return input
      kept = Marks.remove(arrived)
      if not kept.is_empty() { return :bytes(kept) }
    }
  }
}

// It's a port because the terminal's provider is used by several tasks, and so can't edit itself.
pub shared port Marks = Filter { remove }
default Marks = Filter {}

type Filter {
  // The start of a character whose other bytes haven't arrived yet.
  partial: List<u8> = [],
}

fn Filter.remove(edit self, arrived: [u8]) -> List<u8> {
  var kept = concat([@partial, arrived])
  @partial = kept.split_off(kept.trim_partial_char().size)
  for mark in direction_marks { kept = kept.replace(mark, "") }
  kept
}
