// What a terminal sends for the keys that the tests press, apart from Enter and Tab.
pub const up = "\x1b[A"
pub const down = "\x1b[B"
pub const page_up = "\x1b[5~"
pub const page_down = "\x1b[6~"
pub const shift_tab = "\x1b[Z"
pub const escape = "\x1b"
pub const backspace = "\x7f"
pub const ctrl_c = "\x03"
pub const ctrl_n = "\x0e"
pub const ctrl_q = "\x11"
pub const ctrl_u = "\x15"  // clears the input
pub const ctrl_x = "\x18"
