// What the tests of several modules share: the example lists, and what a terminal sends for a key.
const broadcast_file: [u8] = embed "../examples/broadcast.txt"
const documentary_file: [u8] = embed "../examples/documentary.txt"

pub const broadcast: Text = broadcast_file.utf8_lossy()
pub const documentary: Text = documentary_file.utf8_lossy()

pub const up = "\x1b[A"
pub const down = "\x1b[B"
pub const left = "\x1b[D"
pub const right = "\x1b[C"
pub const word_left = "\x1bb"
pub const home = "\x1b[H"
pub const page_up = "\x1b[5~"
pub const page_down = "\x1b[6~"
pub const wheel_up = "\x1b[<64;10;6M"
pub const wheel_down = "\x1b[<65;10;6M"
pub const escape = "\x1b"
pub const backspace = "\x7f"
pub const ctrl_u = "\x15"
pub const yank = "\x19"
pub const undo = "\x1f"

// The border, the search field, the count and the dividing line.
pub const lines_above_list = 4

// A click on a line of the list, counted from 0. The terminal counts its lines from 1.
pub fn click(list_line: Int) -> Text {
  line = lines_above_list + list_line + 1
  "\x1b[<0;10;{line}M\x1b[<0;10;{line}m"
}
