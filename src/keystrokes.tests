// What a terminal sends for each key, for the tests that type into the screen.
pub const enter = "\r"
pub const tab = "\t"
pub const shift_tab = "\x1b[Z"
pub const escape = "\x1b"
pub const backspace = "\x7f"
pub const alt_backspace = "\x1b\x7f"
pub const delete = "\x1b[3~"
pub const up = "\x1b[A"
pub const down = "\x1b[B"
pub const left = "\x1b[D"
pub const home = "\x1b[H"
pub const end = "\x1b[F"
pub const ctrl_end = "\x1b[1;5F"
pub const page_up = "\x1b[5~"
pub const page_down = "\x1b[6~"
pub const ctrl_shift_left = "\x1b[1;6D"
pub const ctrl_shift_right = "\x1b[1;6C"
pub const f1 = "\x1bOP"

pub fn ctrl(letter: u8) -> Text { "{Char(letter - 96)}" }

pub fn pasted(text: Str) -> Text { "\x1b[200~{text}\x1b[201~" }
