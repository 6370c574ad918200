// Tells an Esc that was pressed alone from one that's part of an Alt key.
//
// term_ui reads most Alt keys itself. But it reports Alt-Esc as two Escs, and of Alt with a
// direction mark it only ever gets the Esc.
import screen_io { ScreenIo }
import extra/term_ui as ui

const escape: u8 = 0x1b

// This is how long term_ui waits for another key before it reports an Esc.
const alt_interval = 50ms

// Call this at the top of the view, under `Watched`.
pub fn ignore_unless_alone() {
  ui.intercept_keys(event => event is :key(:escape, :plain) and not Input.ends_in_lone_escape())
}

// Wraps the terminal's own `ScreenIo`, and passes its input on unchanged.
pub data Watched {}

pub Watched is ScreenIo {
  forward size, palette, is_full_screen, hold, release, draw, write, wait_for_resize, suspend

  fn read(self, max_bytes: Size) -> ScreenIo.read {
    input = ScreenIo.read(max_bytes)
    if input is :bytes(arrived) { Input.add(arrived, Clock.monotonic()) }
    input
  }
}

pub shared port Input = Tail { add, ends_in_lone_escape }
default Input = Tail {}

type Tail {
  // How many Escs the input ends in, each of which followed the one before at once.
  escapes: Int = 0,
  arrival: MonotonicTime? = none,
}

fn Tail.add(edit self, arrived: [u8], now: MonotonicTime) {
  if @arrival is some(earlier) and now - earlier >= alt_interval { @escapes = 0 }
  @arrival = now
  for byte in arrived {
    @escapes = if byte == escape { @escapes + 1 } else { 0 }
  }
}

fn Tail.ends_in_lone_escape(self) -> Bool { @escapes == 1 }
