import ./samples { at, night_of, sponsor }
import ./screens { squeezed }

// The page's lines that have words, with single spaces.
fn page_lines(night: Night) -> List<Text> {
  var session = ui.Session.new((80, 24))
  drawn = session
    .render((edit provider) => with ui.View = edit provider { page(night, at("20:00")) })
    .text()
  drawn.lines().filter(line => line.bytes.any(byte => byte.is_letter())).map(line => squeezed(line))
}

test "the page has each sponsor's bill, and where each of their offers stands" {
  bank = sponsor("Bank", [`"percent": 100, "cap": 1000`, `"bonus": 500, "at_total": 1000`], "1000")
  lee = sponsor("Lee", [`"bonus": 7, "at_donor": 1`, `"bonus": 9, "at_donor": 1, "from": "21:00"`])
  expect page_lines(night_of([bank, lee], ["19:00,Ann,400,Roof"])) == [
    "Bank pays $400 of at most $1,000",
    "Doubles gifts $600 left",
    "$500 at $1,000 in gifts Out of reach",
    "Lee pays $7",
    "$7 at the 1st donor Won, paid $7",
    "$9 at the 1st donor, from 21:00 Starts at 21:00",
  ]
}

test "the page says if there are no sponsors" {
  expect page_lines(night_of([], [])) == ["There are no sponsors yet."]
}
