// What a terminal sends for the keys that have no character, and for the wheel.
pub const up = "\x1b[A"
pub const down = "\x1b[B"
pub const right = "\x1b[C"
pub const left = "\x1b[D"
pub const backspace = "\x7f"
pub const delete = "\x1b[3~"
pub const page_up = "\x1b[5~"
pub const page_down = "\x1b[6~"
pub const home_key = "\x1b[H"
pub const end_key = "\x1b[F"
pub const wheel_up = "\x1b[<64;9;12M"
pub const wheel_down = "\x1b[<65;9;12M"

// Arrows, and every other key that does something.
pub const useful_keys: List<Text> =
  [up, down, right, left, backspace] + "\t \rhurnpwsxq?m+-[]ykb".char_list().map(key => "{key}")
