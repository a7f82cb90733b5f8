// What a terminal sends for the keys that have no letter. Enter is just "\r".
pub const up = "\x1b[A"
pub const down = "\x1b[B"
pub const left = "\x1b[D"
pub const right = "\x1b[C"
pub const page_up = "\x1b[5~"
pub const page_down = "\x1b[6~"
pub const end = "\x1b[F"

pub const escape = "\x1b"
pub const delete = "\x1b[3~"
pub const backspace = "\x7f"
pub const ctrl_c = "\x03"

// This is on the second row of the Swaps page's list.
pub const click = "\x1b[<0;20;4M"

pub fn paste(text: Str) -> Text { "\x1b[200~{text}\x1b[201~" }
