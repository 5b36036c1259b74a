import ./model { SmallRow, SmallSponsor, appeal_of, rows_of }
import ./roster { Roster }
import ./samples { auction, night_of, sponsor, staff_lines, staff_match }
import ./wall_time { WallTime }

fn letter_to(index: Size, night: Night) -> List<Text> {
  appeal = night.appeal
  gifts = night.arrivals.map(arrival => arrival.gift)
  written = text(Statement.new(appeal.sponsors[index], appeal.causes.size, gifts), night)
  written.lines().map(line => copy line)
}

test "a statement has the bill, where it goes, and each gift that an offer paid on" {
  expect letter_to(0, auction().night()) == [
    "Auction",
    "2027-03-06",
    "",
    "Bank pays $1,000 of at most $1,000",
    "  $649.99 to Roof",
    "  $350.01 to Youth",
    "",
    "Doubles gifts, adding up to $300 each: paid $800",
    "  Row 2, 2027-03-06 19:00, Roof, gift of $500: paid $300 (limit per gift)",
    "  Row 4, 2027-03-06 19:10, Youth, gift of $250: paid $250",
    "  Row 3, 2027-03-06 19:20, Youth, gift of $100.01: paid $100.01",
    "  Row 5, 2027-03-06 19:30, Roof, gift of $400: paid $149.99 (offer's cap)",
    "",
    "$400 at the 3rd donor: paid $200",
    "  Row 5, 2027-03-06 19:30, Roof, gift of $400: paid $200 (sponsor's cap)",
  ]
}

test "a cause that gets nothing is left out, and a bonus that wasn't reached says how far it got" {
  expect letter_to(1, auction().night())[3..] == [
    "Dental pays $100",
    "  $100 to Youth",
    "",
    "Adds 50% to gifts to Youth: paid $100",
    "  Row 4, 2027-03-06 19:10, Youth, gift of $250: paid $100 (offer's cap)",
    "",
    "$250 at $5,000 in gifts: paid $0",
    "  Not reached: $1,270.01 of $5,000",
  ]
}

test "both caps can run out at once, and leave a bonus nothing" {
  letter = letter_to(0, auction(bank_cap: 800).night())
  expect letter[3..6]
    == ["Bank pays $800 of at most $800", "  $449.99 to Roof", "  $350.01 to Youth"]
  expect letter[11..] == [
    "  Row 5, 2027-03-06 19:30, Roof, gift of $400: paid $149.99 (offer's cap)",
    "",
    "$400 at the 3rd donor: paid $0",
    "  Row 5, 2027-03-06 19:30, Roof, gift of $400: paid $0 (sponsor's cap)",
  ]
}

test "a sponsor who owes nothing gets a statement too" {
  expect letter_to(0, auction([]).night())[3..] == [
    "Bank pays $0 of at most $1,000",
    "",
    "Doubles gifts, adding up to $300 each: paid $0",
    "",
    "$400 at the 3rd donor: paid $0",
    "  Not reached: 0 of 3 donors",
  ]
}

test "a bonus got only as far as the gifts that it covers" {
  lee = sponsor("Lee", [
    `"bonus": 9, "at_donor": 1000, "cause": "Roof"`,
    `"bonus": 9, "at_total": 1000, "until": "19:30"`,
  ])
  rows: [Str] = ["19:00,Ann,700,Roof", "19:30,ANN,900,Roof", "19:40,Bo,1,Youth", "19:50,,1,Roof"]
  expect letter_to(0, night_of([lee], rows))[5..] == [
    "$9 at the 1,000th donor to Roof: paid $0",
    "  Not reached: 2 of 1,000 donors",
    "",
    "$9 at $1,000 in gifts, until 19:30: paid $0",
    "  Not reached: $700 of $1,000",
  ]
}

test "a line has the row that the pledges page shows, and the gift's own date" {
  doubling = sponsor("Bank", [`"percent": 100, "cap": 100`])
  night = night_of([doubling], [",,,", "00:30:05,Ann,5,roof"], "01:00")
  expect night.pledges[0].row.number == 3
  expect letter_to(0, night).last() == "  Row 3, 2027-03-07 00:30:05, Roof, gift of $5: paid $5"
}

test "a statement says that a match is for listed people, and names none of them" {
  expect letter_to(0, night_of([sponsor("Bank", [staff_match()])], staff_lines))[3..] == [
    "Bank pays $600",
    "  $200 to Roof",
    "  $400 to Youth",
    "",
    "Doubles gifts by 2 listed people: paid $600",
    "  Row 2, 2027-03-06 19:00, Roof, gift of $200: paid $200",
    "  Row 4, 2027-03-06 19:20, Youth, gift of $150: paid $150",
    "  Row 6, 2027-03-06 19:40, Youth, gift of $400: paid $250 (offer's cap)",
  ]
}

test "a name can't add a line to a statement" {
  expect letter_to(0, night_of([sponsor(`A\nB\u001b`, [])], []))[3..]
    == ["A\u{fffd}B\u{fffd} pays $0"]
}

test "a statement is the same whatever the donors are called, and whoever else sponsors" (
  own: SmallSponsor,
  others: List<SmallSponsor>,
  small: List<SmallRow>,
) {
  var appeal = appeal_of(others + [own]), renamed = rows_of(small)
  for index in 0..others.size { appeal.sponsors[index].name = "Rival" }
  for edit offer in appeal.sponsors[others.size].offers {
    if edit offer.scope.donors is some(roster) {
      roster = Roster.new(roster.names.map(name => name.replace("donor", "Someone")))
    }
  }

  for edit row in renamed {
    row.cells.donor = row.cells.donor.replace("donor", "Someone")
  }

  expect letter_to(others.size, Night.new(appeal, renamed, WallTime(5)))
    == letter_to(0, Night.new(appeal_of([own]), rows_of(small), WallTime(5)))
}
