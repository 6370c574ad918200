// Decides which of the terminal's input reaches the view. It has two rules:
//
// - What's typed or pasted loses the invisible marks that change the direction of text.
// - A key that's held with Alt can edit a form's text, and does nothing else.
import screen_io { ScreenIo }
import extra/term_ui as ui

const direction_marks: List<Text> = [
  "\u{61c}",
  "\u{200e}",
  "\u{200f}",
  "\u{202a}",
  "\u{202b}",
  "\u{202c}",
  "\u{202d}",
  "\u{202e}",
  "\u{2066}",
  "\u{2067}",
  "\u{2068}",
  "\u{2069}",
]

const escape_byte: u8 = 0x1b

// This is how long term_ui waits for another key before it reports an Esc.
const alt_interval = 50ms

// The enclosing `ScreenIo`, with its input's Escs counted and its direction marks taken out.
//
// The marks go before any widget gets the input, since one that reached a field would still take a
// Backspace or an arrow key, and editing the field's text afterward would move its cursor.
pub data Filtered {}

pub Filtered is ScreenIo {
  forward size, palette, is_full_screen, hold, release, draw, write, wait_for_resize, suspend

  // It can return up to three bytes more than `max_bytes`, which were held over from the last read.
  fn read(self, max_bytes: Size) -> ScreenIo.read {
    loop {
      input = ScreenIo.read(max_bytes)
      :bytes(arrived) = input else return input

      // The Escs are counted with the marks still in, or Alt and a mark would look like Esc alone.
      Escapes.count(arrived, Clock.monotonic())
      kept = Marks.remove(arrived)
      if not kept.is_empty() { return :bytes(kept) }
    }
  }
}

// Call this at the top of the view, under `Filtered`.
pub fn drop_alt_keys(is_form_open: Bool) {
  ui.intercept_keys(event => match event {
    // A terminal sends Alt as Esc and then the key. term_ui reads most such keys itself, but it
    // reports Alt-Esc as two Escs, and of Alt with a direction mark it only ever gets the Esc.
    :key(:escape, :plain) => not Escapes.is_last_alone()

    // Only a form's fields have a use for Alt.
    :key(_, mods) => mods.has_alt and not is_form_open
    else => false
  })
}

// These hold what's remembered from one read to the next. They're ports because the terminal's
// provider is used by several tasks, and so can't edit itself.
pub shared port Marks = MarkRemover { remove }
default Marks = MarkRemover {}

pub shared port Escapes = EscapeCounter { count, is_last_alone }
default Escapes = EscapeCounter {}

type MarkRemover {
  // The start of a character whose other bytes haven't arrived yet.
  partial: List<u8> = [],
}

fn MarkRemover.remove(edit self, arrived: [u8]) -> List<u8> {
  var kept = concat([@partial, arrived])
  @partial = kept.split_off(kept.trim_partial_char().size)
  for mark in direction_marks { kept = kept.replace(mark, "") }
  kept
}

// Tells an Esc that was pressed alone from one that's part of an Alt key.
type EscapeCounter {
  // How many Escs the input ends in, each of which followed the one before at once.
  trailing: Int = 0,
  last_arrival: MonotonicTime? = none,
}

fn EscapeCounter.count(edit self, arrived: [u8], now: MonotonicTime) {
  if @last_arrival is some(earlier) and now - earlier >= alt_interval { @trailing = 0 }
  @last_arrival = now
  for byte in arrived {
    @trailing = if byte == escape_byte { @trailing + 1 } else { 0 }
  }
}

// Whether the input ends in an Esc that was pressed by itself.
fn EscapeCounter.is_last_alone(self) -> Bool { @trailing == 1 }
