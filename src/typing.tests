// What tests type: keys, the mouse's reports, and the keys that draw a few small campuses.

pub const escape = "\x1b"

// These turn the wheel over the map.
pub const wheel_up = "\x1b[<64;9;6M"
pub const wheel_down = "\x1b[<65;9;6M"

// Moves the cursor so many cells right and down.
pub fn go(dx: Int, dy: Int) -> Text {
  (if dx < 0 { "h" } else { "l" }).repeat(dx.abs())
    + (if dy < 0 { "k" } else { "j" }).repeat(dy.abs())
}

// What the terminal reports of the left button, at a column and a row of the screen.
pub fn mouse_press(at: (Int, Int)) -> Text { "\x1b[<0;{at.0 + 1};{at.1 + 1}M" }
pub fn mouse_move(to: (Int, Int)) -> Text { "\x1b[<32;{to.0 + 1};{to.1 + 1}M" }
pub fn mouse_release(at: (Int, Int)) -> Text { "\x1b[<0;{at.0 + 1};{at.1 + 1}m" }

pub fn mouse_drag(from: (Int, Int), to: (Int, Int)) -> Text {
  mouse_press(from) + mouse_move(to) + mouse_release(to)
}

pub fn click(at: (Int, Int)) -> Text { mouse_press(at) + mouse_release(at) }

// Draws a building from 0,0 to 8,4, and leaves the cursor at 8,4.
pub const gym = "bLJ\rGym\r"

// Draws a frame from -8,-4 to 16,8, around the gym, and leaves the cursor at 16,8.
pub const poster = gym + "HHKKcLLLJJJ\rPoster\r"

// Adds a second frame, from -16,-8 to 24,12, and leaves the cursor at 24,12.
pub const poster_and_card = poster + "HHHHKKKKcLLLLLJJJJJ\rCard\r"

// Pins the gym's label at 3,-2, above the building, and stays on the poster with it selected.
pub const pinned = poster + "\t]pK\r"

// What generated sessions are made of. These are mostly whole commands, since single keys at
// random would seldom finish one.
pub const commands: List<Text> = [
  "h",
  "j",
  "k",
  "l",
  "H",
  "J",
  "K",
  "L",
  "]",
  "[",
  "f",
  "\t",
  "\t]",
  "\r",
  "\x1b",
  "?",
  "b",
  "bLJ\rArt\r",
  "bl\rOld Main Hall\r",
  "cLLJJ\rCard\r",
  "c\rDot\r",
  "w",
  "wLj\r",
  "d",
  "]jjd",
  "x",
  "]x",
  "p",
  "pLj\r",
  "]pk\r",
  "]pw",
  "m",
  "mlj\r",
  "r",
  "rhk\r",
  "n",
  "n 図書館\r",
  "1",
  "3",
  "+",
  "-",
  "y",
  "\ty",
  "g",
  "\tg",
  ">",
  "<",
  "u",
  "U",
  "\x1b[<0;9;6M",
  "\x1b[<32;14;3M",
  "\x1b[<32;90;30M",
  "\x1b[<0;14;3m",
]
