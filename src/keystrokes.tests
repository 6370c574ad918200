// What a terminal sends for each key, for tests to type. Enter is "\r", and Tab is "\t".

pub const up = "\x1b[A"
pub const down = "\x1b[B"
pub const right = "\x1b[C"
pub const left = "\x1b[D"
pub const shift_up = "\x1b[1;2A"
pub const shift_down = "\x1b[1;2B"
pub const home = "\x1b[H"
pub const end = "\x1b[F"
pub const page_up = "\x1b[5~"
pub const page_down = "\x1b[6~"
pub const shift_tab = "\x1b[Z"
pub const backspace = "\x7f"
pub const delete = "\x1b[3~"
pub const escape = "\x1b"
pub const ctrl_c = "\x03"

// In a form, these cut the field's text before the cursor, cut a word, and undo an edit.
pub const ctrl_u = "\x15"
pub const ctrl_w = "\x17"
pub const ctrl_underscore = "\x1f"

// A terminal sends Alt as Esc and then the key.
pub fn alt(key: Str) -> Text { "{escape}{key}" }

pub fn pasted(text: Str) -> Text { "\x1b[200~{text}\x1b[201~" }
