// Returns the middle of a tube of four rows, from the bottom up, with a goal of $32.
fn tube(given: Money, matched: Money) -> Text {
  var frame = Frame.new((7, 7))
  draw(edit frame, Fund { given, matched }, 32, :red)
  drawn = frame.text()
  drawn.lines()[1..5].reversed().map(line => "{line.char_list()[3]}").join("")
}

test "sponsors' money sits on top of donors' money" {
  expect tube(0, 0) == "    "
  expect tube(12, 0) == "█▄  "
  expect tube(8, 18) == "█▓▓▂"
}

test "the tube is full at the goal, and not a cent before" {
  expect tube(31.99, 0) == "███▇"
  expect tube(32, 0) == "████"
  expect tube(16, 900) == "██▓▓"
}
