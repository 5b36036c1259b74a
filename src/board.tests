import ./samples { at, night_of, sponsor }

fn drawn(night: Night, size: (Int, Int) = (80, 22), elapsed: Duration = 0s) -> Text {
  var session = ui.Session.new(size)
  session.advance(elapsed)
  session
    .render((edit provider) => with ui.View = edit provider { show(night, at("20:00"), 400) })
    .text()
}

fn under_way() -> Night {
  bank =
    sponsor("Bank", [`"percent": 100, "cap": 500, "cause": "Roof"`, `"bonus": 25, "at_donor": 4`])
  night_of([bank], ["19:00,Ann,200,Roof", "19:01,,499.99,Youth"])
}

test "the board shows the totals and the latest gifts" {
  expect drawn(under_way()).contains(
    each(
      "$899.99 raised",
      "█ $699.99 from 2 donors   ▓ $200 from sponsors",
      "40% of $1,000",
      "99% of $500",
      "Ann gave $200 to Roof and unlocked $200",
      "Someone gave $499.99 to Youth",
      "HOST  2 new donors will win $25 from Bank.",
    )
  )
}

test "each cause shows what the next gift would become" {
  expect drawn(under_way()).contains(each("$400 → $700", "$400 → $400"))
}

test "offers stand beside the thermometers, and take turns on a short screen" {
  expect drawn(under_way())
    .contains(each("Doubles gifts to Roof", "$300 left", "$25 at the 4th donor"))
  expect not drawn(under_way(), (80, 13)).contains("$25 at the 4th donor")
  expect drawn(under_way(), (80, 13), turn_time).contains("$25 at the 4th donor")
}

test "causes take turns on a narrow screen" {
  expect drawn(under_way(), (40, 22)).contains("40% of $1,000")
  expect drawn(under_way(), (40, 22), turn_time).contains("99% of $500")
}

test "a board of any size can be drawn" (columns: u8, rows: u8) {
  _ = drawn(under_way(), (Int(columns), Int(rows)))
}

test "the total is in big figures where there's room" {
  expect not drawn(under_way(), (80, 40)).contains("raised")
  expect drawn(under_way(), (80, 40)).contains("████  ██████  ██████  ██████      ██████  ██████")
  expect drawn(under_way(), (45, 40)).contains("$899.99 raised")
}

test "a bonus is celebrated for a while after it's won" {
  lee = sponsor("Lee", [`"bonus": 25, "at_donor": 1`])
  expect drawn(night_of([lee], ["19:59:41,Ann,5,Roof"])).contains("BONUS WON: $25 from Lee")
  expect not drawn(night_of([lee], ["19:59:40,Ann,5,Roof", "20:00,Bo,5,Roof"])).contains("BONUS")
}

test "an offer that's over gives its place to one that can still pay" {
  bank = sponsor("Bank", [`"percent": 100, "cap": 5`, `"percent": 200, "cap": 99`])
  night = night_of([bank], ["19:00,Ann,5,Roof"])
  expect drawn(night).contains("Ran out, paid $5")
  expect drawn(night, (80, 13), each(0s, turn_time)).contains("$89 left")
}

test "a bonus that's out of reach isn't shown as money that's left" {
  bank = sponsor("Bank", [`"percent": 100, "cap": 1000`, `"bonus": 500, "at_total": 1000`], "1000")
  screen = drawn(night_of([bank], ["19:00,Ann,400,Roof"]))
  expect screen.contains(each("$600 left", "Out of reach", "HOST  No bonus is within reach."))
  expect not screen.contains("$500 left")
}
