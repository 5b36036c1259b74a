// Draws an amount large enough to read from the back of the hall.
import extra/tui { Frame, Style }

pub const rows = 5

const figures = "0123456789,.$"

// The figures side by side, one in every four columns. A dot is two cells, which makes it square.
const font: [Str; rows] = [
  "###  #  ### ### # # ### ### ### ### ###          ####",
  "# # ##    #   # # # #   #     # # # # #         # #  ",
  "# #  #  ###  ## ### ### ###  #  ### ###          ### ",
  "# #  #  #     #   #   # # #  #  # #   #  #        # #",
  "### ### ### ###   # ### ###  #  ### ### #   #   #### ",
]

table width_of(figure: u8) -> Int {
  ','  => 2
  '.'  => 1
  '$'  => 5
  else => 3
}

fn line(amount: Str, row: Size) -> Text {
  parts = amount.bytes.map(figure => {
    start = 4 * (figures.find(figure) else panic("an amount has no other characters"))
    font[row][start..start + width_of(figure)]
  })

  parts.join(" ").replace(" ", "  ").replace("#", "██")
}

pub fn columns(amount: Str) -> Size { line(amount, 0).char_count() }

pub fn draw_centered(edit frame: Frame, amount: Str, style: Style) {
  left = (frame.columns - columns(amount)) / 2
  for row in 0..rows { frame.put(left, row, line(amount, row), style) }
}

expect line("1,7.", 4) == "██████  ██      ██    ██"
expect columns(figures) == 100
