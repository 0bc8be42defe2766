// What a terminal sends for the keys that aren't characters.
pub const up = "\x1b[A"
pub const down = "\x1b[B"
pub const right = "\x1b[C"
pub const left = "\x1b[D"
pub const home = "\x1b[H"
pub const end = "\x1b[F"
pub const page_up = "\x1b[5~"
pub const page_down = "\x1b[6~"
pub const f5 = "\x1b[15~"
pub const enter = "\r"
pub const escape = "\x1b"
pub const tab = "\t"
pub const ctrl_c = "\x03"
pub const ctrl_u = "\x15"  // This empties a text field.
pub const ctrl_x = "\x18"
