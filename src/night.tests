import time { TimeOfDay }
import ./money { dollars }
import ./pledge_list { Entry }
import ./samples { at, night_of, sponsor, supper }
import ./tally { Fund }

fn doubling() -> Text { sponsor("Bank", [`"percent": 100, "cap": 100`]) }

test "an earlier gift is matched first, even if it was entered later" {
  night = night_of([doubling()], ["19:05,Bo,80,youth", "19:00,Ann,70,Roof"])
  expect night.tally.funds == [Fund { given: 70, matched: 70 }, Fund { given: 80, matched: 30 }]
  expect night.raised() == 250
}

test "gifts that have the same time are matched in the list's order" {
  night = night_of([doubling()], ["19:00,Bo,80,Youth", "19:00,Ann,70,Roof"])
  expect night.tally.funds == [Fund { given: 70, matched: 20 }, Fund { given: 80, matched: 80 }]
}

test "a pledge waits for its time" {
  lines: [Str] = ["20:00,Ann,70,Roof"]
  early = night_of([], lines, "19:59:59")
  expect early.raised() == 0 and early.pledges[0].standing is :waiting(_)
  expect night_of([], lines, "20:00").raised() == 70
}

test "a donor is known by name, however it's spaced or capitalized" {
  expect night_of([], ["19:00,Zoë Li,1,Roof", "19:00,ZOË  LI,1,Youth"]).donor_count == 1
  expect night_of([], ["19:00,Zo\u{eb},1,Roof", "19:00,Zoe\u{308},1,Roof"]).donor_count == 1
  line = "19:00,{each("", "Anon", "anonymous")},1,Roof"
  expect night_of([], [line, line]).donor_count == 2
}

test "a withdrawn pledge doesn't make a donor" {
  night = night_of([sponsor("Lee", [`"bonus": 9, "at_donor": 1`])], ["19:00,Ann,0,Roof"])
  expect night.pledges[0].standing == :withdrawn and night.donor_count == 0 and night.raised() == 0
}

test "a row with a mistake counts nowhere, and says why" {
  (line, reason) = each(
    ("19:00,Ann,50,Rof", `there's no cause called "Rof"`),
    ("19:00,Ann,50", `there's no cause called ""`),
    ("19:00,Ann,-50,Roof", `"-50" isn't an amount like 1,250.50`),
    ("7pm,Ann,50,Roof", `"7pm" isn't a time like 19:30`),
    ("19:00,Ann,1,000,Roof", "it has more cells than the first row"),
  )
  night = night_of([doubling()], [line, "19:01,Bo,5,Roof"])
  expect night.pledges[0].standing == :faulty(reason) and night.raised() == 10
}

test "a name that was pasted with another kind of space is the same donor" {
  space = each("\u{a0}", "\u{3000}", "\u{202f}", " \u{a0}")
  night = night_of(
    [sponsor("Lee", [`"bonus": 9, "at_donor": 2`])],
    ["19:00,Ann Chen,1,Roof", "19:00,Ann{space}Chen,1,Roof"],
  )
  expect night.donor_count == 1 and night.raised() == 2
}

fn night_from(list: Str) -> Night { supper().with_list(list).night() }

test "an amount without quotes counts in full or is marked to fix, in any order of columns" (
  amount: Amount,
  places: [u8; 5],
) {
  cells = Cells {
    time: "19:05",
    donor: each("Ann", "", "007"),
    amount: dollars(amount),
    cause: "Roof",
  }

  headings = ["time", "donor", "cause", "amount", "table"]
  typed = [cells.time, cells.donor, cells.cause, cells.amount, each("", "7", "100")]
  order = [0, 1, 2, 3, 4].sorted_by(column => places[column])
  list = order.map(column => headings[column]).join(",")
    + "\n"
    + order.map(column => typed[column]).join(",")

  night = night_from(list)
  if amount < 1_000 {
    expect night.raised() == amount
  } else {
    expect night.pledges[0].standing is :faulty(_) and night.raised() == 0
  }

  (corrected, _) = pledge_list.with_entry(list, Entry { cells, original: night.pledges[0].row })
  expect night_from(corrected).raised() == amount
}

fn clock_with(hour: Int, clock: TimeOfDay) -> Text {
  "{hour.zero_pad(2)}:{clock.minute.zero_pad(2)}:{clock.second.zero_pad(2)}"
}

test "a pledge that's typed on the 12-hour clock never goes ahead of its real time" (
  clock: TimeOfDay,
) {
  hour = each(0..24)
  typed = clock_with((hour + 11) % 12 + 1, clock)
  standing = night_of([], ["{typed},Ann,5,Roof"]).pledges[0].standing
  if standing is :counted(gift) | :waiting(gift) { expect gift.at >= at(clock_with(hour, clock)) }
}

test "a pledge has the time that was typed, if that has its date or is from 13:00 to 04:59" (
  clock: TimeOfDay,
) {
  hour = each(0..24)
  date = if 5 <= hour <= 12 { "2027-03-06 " } else { each("", "2027-03-06 ") }
  typed = "{date}{clock_with(hour, clock)}"
  night = night_of([], ["{typed},Ann,5,Roof"], "2027-03-08 00:00")
  expect night.arrivals.map(arrival => arrival.gift.at) == [at(typed)]
}

test "an offer's times and a withdrawn pledge's need no date in the morning" {
  bank = sponsor("Bank", [`"percent": 100, "cap": 100, "from": "10:00", "until": "11:00"`])
  night = night_of([bank], ["10:15,Ann,0,Roof", "2027-03-06 10:15,Bo,5,Roof"])
  expect night.pledges[0].standing == :withdrawn and night.raised() == 10
}

// Each line has the ways to write one letter, and no two lines are the same letter.
const letters: List<List<Text>> = [
  ["e", "E", "é", "È", "e\u{308}", "ễ", "E\u{323}\u{302}"],
  ["i", "I", "ı", "İ", "í", "ı\u{302}"],
  ["s", "S", "ş", "Š", "ș"],
  ["o", "O", "ö", "Ő", "ơ"],
  ["ø", "Ø", "ǿ"],
  ["и", "И"],
  ["й", "Й", "и\u{306}"],
  ["α", "Α"],
  ["ά", "Ά", "α\u{301}"],
  ["か"],
  ["が", "か\u{3099}"],
  ["क"],
  ["कु"],
  ["-"],
  [" x", "  X", "\u{a0}x", " . x"],
]

const ignored: [Str] = ["", "'", "‘", "’", "."]

// A letter of a name, and two ways to write it.
data Letter { letter: u8, first: (u8, u8), second: (u8, u8) }

fn spelled(letter: Int, way: (u8, u8)) -> Text {
  ways = letters[letter % letters.size]
  ways[way.0 % ways.size] + ignored[way.1 % ignored.size]
}

// `change` turns one letter of the donor's name into another, unless it's 0.
test "a listed person's gift is matched under any spelling of theirs, and nobody else's is" (
  name: List<Letter>,
  changed_at: u8,
) {
  change = each(0..letters.size)
  var listed = "Al", donor = "al"
  for index, written in name {
    listed += spelled(written.letter, written.first)
    shift = if index == changed_at % name.size { change } else { 0 }
    donor += spelled(written.letter + shift, written.second)
  }

  bank = sponsor("Bank", [samples.staff_match("\"{listed}\"")])
  night = night_of([bank], ["19:00,{donor},5,Roof", "19:01,{listed},1,Youth"])
  is_same = change == 0 or name.is_empty()
  expect night.tally.funds[0].matched == if is_same { 5 } else { 0 }
  expect night.donor_count == if is_same { 1 } else { 2 }
  expect night.receipt(0).donor == donor
}
