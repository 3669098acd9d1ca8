// What a terminal sends for each key that the tests press.

pub const up = "\x1b[A"
pub const down = "\x1b[B"
pub const right = "\x1b[C"
pub const left = "\x1b[D"
pub const page_up = "\x1b[5~"
pub const page_down = "\x1b[6~"
pub const to_line_end = "\x1b[F"  // End
pub const to_top = "\x1b[1;5H"    // Ctrl-Home
pub const to_end = "\x1b[1;5F"    // Ctrl-End

pub const enter = "\r"
pub const backspace = "\x7f"
pub const cut = "\x0b"        // Ctrl-K
pub const paste_cut = "\x19"  // Ctrl-Y
pub const undo = "\x1a"       // Ctrl-Z
pub const redo = "\x12"       // Ctrl-R

pub const tab = "\t"
pub const help_key = "\x1bOP"  // F1
pub const redraw = "\x0c"      // Ctrl-L
pub const save_now = "\x13"    // Ctrl-S
pub const export_now = "\x05"  // Ctrl-E
pub const quit = "\x11"        // Ctrl-Q
pub const interrupt = "\x03"   // Ctrl-C

// These do nothing.
pub const ctrl_g = "\x07"
pub const f5 = "\x1b[15~"

pub fn pasted(text: Str) -> Text { "\x1b[200~{text}\x1b[201~" }
