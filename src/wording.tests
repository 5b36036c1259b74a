import ./samples { at, night_of, sponsor, staff_match }

expect [1, 2, 3, 4, 11, 22, 113, 1_000].map(ordinal).join(" ")
  == "1st 2nd 3rd 4th 11th 22nd 113th 1,000th"

test "every term of an offer is put into words" {
  (fields, words) = each(
    (`"percent": 100, "cap": 9, "cause": "Roof", "min_gift": 50`, "Doubles gifts of $50+ to Roof"),
    (
      `"percent": 200, "cap": 9, "from": "19:00", "until": "21:00"`,
      "Triples gifts, from 19:00, until 21:00",
    ),
    (`"percent": 25, "cap": 9, "per_gift": 5`, "Adds 25% to gifts, adding up to $5 each"),
    (`"bonus": 9, "at_donor": 100`, "$9 at the 100th donor"),
    (
      `"bonus": 9, "at_donor": 2, "cause": "Roof", "min_gift": 5`,
      "$9 at the 2nd donor of $5+ to Roof",
    ),
    (`"bonus": 9, "at_total": 100, "cause": "Youth"`, "$9 at $100 in gifts to Youth"),
  )
  appeal = night_of([sponsor("Bank", [fields])], []).appeal
  expect full_terms(appeal.sponsors[0].offers[0], appeal, each(People.all)) == words
}

fn terms_of(fields: Str, people: People) -> Text {
  appeal = night_of([sponsor("Bank", [fields])], []).appeal
  full_terms(appeal.sponsors[0].offers[0], appeal, people)
}

test "a match that lists people names them, or else counts them" {
  (names, named, counted) = each(
    (`"Ann Chen"`, "Ann Chen", "1 listed person"),
    (`"Cy Diaz", "cy  diaz"`, "Cy Diaz", "1 listed person"),
    (`"Ann Chen", "Bo Reyes"`, "Ann Chen or Bo Reyes", "2 listed people"),
    (`"bo REYES", "Ann Chen", "Bo Reyes"`, "bo REYES or Ann Chen", "2 listed people"),
    (`"Cy Diaz", "Ann Chen", "Di Fox"`, "Cy Diaz or 2 others", "3 listed people"),
  )
  expect terms_of(staff_match(names), :named) == "Doubles gifts by {named}"
  expect terms_of(staff_match(names), :counted) == "Doubles gifts by {counted}"
}

test "a long list is counted with commas" {
  offer = staff_match(List.filled_by(5_000, n => "\"Staff {n + 1}\"").join(", "))
  expect terms_of(offer, :named) == "Doubles gifts by Staff 1 or 4,999 others"
  expect terms_of(offer, :counted) == "Doubles gifts by 5,000 listed people"
}

test "the people come after the minimum and the cause" {
  offer = staff_match() + `, "min_gift": 200, "cause": "Youth", "per_gift": 300`
  words = "Doubles gifts of $200+ to Youth by Ann Chen or Bo Reyes, adding up to $300 each"
  expect terms_of(offer, :named) == words
  expect terms_of(offer + `, "until": "21:00"`, :named) == "{words}, until 21:00"
}

fn statuses(offers: [Str], cap: Str, clock: Str) -> List<Text> {
  night = night_of([sponsor("Bank", offers, cap)], ["20:10,Ann,40,Roof"], clock)
  bank = night.tally.accounts[0]
  bank.offers.map(progress => status(bank, progress, night.appeal, at(clock)))
}

test "an offer starts, counts down and expires" {
  (clock, words) = each(
    ("19:00", "Starts at 20:00"),
    ("19:59:59", "Starts in 0:01"),
    ("20:00", "$100 left, ends at 21:00"),
    ("20:58:55", "$60 left, ends in 1:05"),
    ("21:00", "Expired, paid $40"),
  )
  expect statuses(
    [`"percent": 100, "cap": 100, "from": "20:00", "until": "21:00"`],
    "null",
    clock,
  )[0] == words
}

test "all of a sponsor's offers run out with the sponsor's cap" {
  offers = [`"bonus": 10, "at_donor": 1`, `"percent": 100, "cap": 99`, `"bonus": 5, "at_donor": 1`]
  expect statuses(offers, "30", "21:00")
    == ["Won, paid $10", "Ran out, paid $20", "Ran out, paid $0"]
}

test "an offer has no more left than its sponsor's cap does" {
  expect statuses([`"percent": 100, "cap": 99`], "50", "21:00") == ["$10 left"]
}
