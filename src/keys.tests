// What a terminal sends for the keys that tests press.
pub const enter = "\r"
pub const tab = "\t"
pub const back_tab = "\x1b[Z"
pub const up = "\x1b[A"
pub const home = "\x1b[H"
pub const down = "\x1b[B"
pub const escape = "\x1b"
pub const backspace = "\x7f"
pub const clear = "\x15"  // Ctrl-U
pub const ctrl_c = "\x03"

// Fills in the form for a new pledge, and leaves just Enter to be pressed.
pub fn new_pledge(donor: Str, amount: Str, cause: Str) -> Text {
  "a{donor}{enter}{amount}{enter}{cause}"
}

// Retypes the last pledge's amount, and leaves just Enter to be pressed.
pub fn new_amount(amount: Str) -> Text { "p{enter}{tab}{clear}{amount}" }
