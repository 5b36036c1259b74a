import ./model { Second, SmallGift, SmallOffer, SmallRow, SmallSponsor }
import ./samples { at, night_of }

const third_donor = `"bonus": 30, "at_donor": 3`

// The host's line at 20:00, after one gift of $40.
fn line_for(offers: [Str], cap: Str = "null") -> Text {
  line(night_of([samples.sponsor("Lee", offers, cap)], ["19:00,Ann,40,Roof"]), at("20:00"))
}

test "the line gives every condition" {
  expect line_for([third_donor]) == "2 new donors will win $30 from Lee."
  expect line_for([
    `"bonus": 9, "at_total": 99.5, "cause": "Roof", "min_gift": 20, "until": "21:00"`,
  ]) == "$59.50 more in gifts of $20+ to Roof before 21:00 will win $9 from Lee."
}

test "donors are reckoned at the median gift, and the larger prize breaks a tie" {
  expect line_for([third_donor, `"bonus": 9, "at_total": 119.99`]).starts_with("$79.99 more")
  expect line_for([`"bonus": 9, "at_total": 120`, third_donor]).starts_with("2 new donors")
  expect line_for([`"bonus": 99, "at_donor": 1, "min_gift": 81`, third_donor])
    .starts_with("2 new donors")
}

// Checks that the line reckons a donor at exactly this many dollars, after these gifts.
fn reckons_a_donor_at(typical: Int, amounts: [Int]) -> Bool {
  lines = amounts.map(amount => "19:00,Ann,{amount},Roof") + ["21:00,Bo,1,Roof", "19:00,Cy,0,Roof"]
  [("{typical - 1}.99", "${typical - 1}.99 more"), ("{typical}.01", "1 new donor")].all(
    ((total, start)) => {
      offers = [
        `"bonus": 9, "cause": "Youth", "at_donor": 1`,
        `"bonus": 9, "cause": "Youth", "at_total": ` + total,
      ]
      night = night_of([samples.sponsor("Lee", offers)], lines)
      line(night, at("20:00")).starts_with(start)
    }
  )
}

test "the median is the middle gift by size, or the larger of two, or $50 before the first" {
  expect reckons_a_donor_at(30, [900, 10, 20, 30, 70])
  expect reckons_a_donor_at(70, [900, 70, 10, 20])
  expect reckons_a_donor_at(50, [])
}

test "a bonus that hasn't started is named only if none is open" {
  later = `"bonus": 9, "at_donor": 1, "from": "20:30"`
  expect line_for([later]) == "From 20:30, 1 new donor will win $9 from Lee."
  expect line_for([later, third_donor]).starts_with("2 new donors")
}

test "of the bonuses that haven't started, the soonest is named, however much it needs" {
  expect line_for([
    `"bonus": 900, "at_donor": 1, "from": "20:31"`,
    `"bonus": 100, "at_total": 50000, "from": "20:30"`,
  ]) == "From 20:30, $50,000 more in gifts will win $100 from Lee."
}

test "a bonus that's won, expired or beyond its sponsor's cap isn't named" {
  nothing = "There's no bonus left to win."
  expect line_for([`"bonus": 9, "at_donor": 1`, third_donor + `, "until": "20:00"`]) == nothing
  expect line_for([`"percent": 100, "cap": 99`, third_donor], "40") == nothing
}

test "the line promises no more than the sponsor's cap leaves" {
  expect line_for([third_donor], "20") == "2 new donors will win $20 from Lee."
  expect line_for([`"percent": 100, "cap": 99`, third_donor], "128.99").contains("win up to $30")
  expect line_for([`"percent": 100, "cap": 99`, third_donor], "129").contains("win $30")
}

// The host's line after one gift of $400, when Bank's cap is $1,000.
fn bank_line(offers: [Str]) -> Text {
  line(night_of([samples.sponsor("Bank", offers, "1000")], ["19:00,Ann,400,Roof"]), at("20:00"))
}

const doubling = `"percent": 100, "cap": 1000`
const at_thousand = `"bonus": 500, "at_total": 1000`

test "a bonus isn't named if the gifts that reach it would spend its sponsor's cap first" {
  expect bank_line([doubling, at_thousand]) == "No bonus is within reach."
  expect bank_line([doubling, `"bonus": 500, "at_donor": 601`]) == "No bonus is within reach."
  expect bank_line([doubling, `"bonus": 5, "at_donor": 3, "min_gift": 300`])
    == "No bonus is within reach."
  expect bank_line([doubling, at_thousand, `"bonus": 5, "at_donor": 9, "min_gift": 50`])
    == "8 new donors of $50+ could win $5 from Bank, if their cap lasts."
}

test "the prize is what's left once the winning gifts have been matched" {
  expect bank_line([doubling, `"bonus": 500, "at_total": 999.99`])
    == "$599.99 more in one gift could win $0.01 from Bank, if their cap lasts."
  expect bank_line([doubling, `"bonus": 500, "at_total": 700`])
    == "$300 more in gifts could win $300 from Bank, if their cap lasts."
  expect bank_line([`"percent": 100, "cap": 700`, at_thousand])
    == "$600 more in gifts will win $300 from Bank."
}

test "the line says which gifts would win, if others would win nothing" {
  (limit, gifts) = each(
    (`"cause": "Roof"`, "gifts to Youth"),
    (`"per_gift": 400`, "one gift"),
    (`"min_gift": 250`, "small gifts"),
  )
  expect bank_line(["{doubling}, {limit}", `"bonus": 200, "at_total": 1000`])
    == "$600 more in {gifts} could win $200 from Bank, if their cap lasts."
}

test "a match that has expired leaves the prize whole, though not assured" {
  expect bank_line([doubling + `, "until": "20:00"`, at_thousand])
    == "$600 more in gifts could win $500 from Bank, if their cap lasts."
}

test "the gifts that are asked for are from people who aren't listed, though they may not be" {
  staff = doubling + `, "donors": ["Ann", "Bo"]`
  expect bank_line([staff, at_thousand])
    == "$600 more in gifts could win $500 from Bank, if their cap lasts."
  expect bank_line([`"percent": 100, "cap": 500, "donors": ["Ann"]`, at_thousand])
    == "$600 more in gifts will win $500 from Bank."
}

test "the largest milestone doesn't overflow" {
  expect bank_line([doubling, `"bonus": 5, "at_donor": 9223372036854775807, "min_gift": 999999999`])
    == "No bonus is within reach."
}

test "the nearest bonus is found among all the sponsors" {
  far = samples.sponsor("Far", [`"bonus": 99, "at_total": 500`])
  near = samples.sponsor("Near", [`"bonus": 9, "at_total": 50`])
  expect line(night_of(each([far, near], [near, far]), []), at("20:00"))
    == "$50 more in gifts will win $9 from Near."
}

test "a total is no nearer than the smallest gift that counts toward it" {
  expect line_for([`"bonus": 99, "at_total": 1, "min_gift": 81`, third_donor])
    .starts_with("2 new donors")
}

test "once a bonus is open, it doesn't matter when it started" {
  early = `"bonus": 99, "at_donor": 9, "from": "18:00"`
  expect line_for([early, `"bonus": 9, "at_donor": 1, "from": "20:00"`])
    == "1 new donor will win $9 from Lee."
}

test "a bonus for any of the causes can be named" {
  cause = each(0..3)
  pledged = SmallOffer {
    reward: :donors(0),
    cap: 50,
    cause,
    min_gift: none,
    from: none,
    until: none,
  }

  appeal = model.appeal_of([SmallSponsor { cap: none, offers: [pledged] }])
  expect line(Night.new(appeal, [], WallTime(0)), WallTime(0))
    == "1 new donor to {model.cause_names[cause]} will win $1 from Bank."
}

// The host's line at 20:30, after Ann's $100, and the night once two more cards have come in.
fn with_late_cards(first_offer: Str, cap: Str) -> (Text, Night) {
  offers = [first_offer + `, "until": "20:00"`, `"bonus": 500, "at_donor": 3`]
  bank = [samples.sponsor("Bank", offers, cap)]
  cards = ["19:00,Ann,100,Roof", "19:55,Bo,900,Roof", "20:30,Cy,20,Roof"]
  (line(night_of(bank, cards[..1], "20:30"), at("20:30")), night_of(bank, cards, "20:30"))
}

test "the line allows for a late card that draws on a match that has ended" {
  (cap, words, bonus, bill) = each(
    ("1000", "could win $500 from Bank, if their cap lasts", "$0", "$1,000"),
    ("1200", "will win up to $500 from Bank", "$200", "$1,200"),
    ("1500", "will win $500 from Bank", "$500", "$1,500"),
    ("null", "will win $500 from Bank", "$500", "$1,500"),
  )
  (said, after) = with_late_cards(doubling, cap)
  bank = after.tally.accounts[0]
  expect dollars(bank.offers[1].paid) == bonus and dollars(bank.paid) == bill
  expect after.raised() == 1_020 + bank.paid
  expect said == "2 new donors {words}."
}

test "the line allows for a late card that wins a bonus that has ended" {
  (said, after) = with_late_cards(at_thousand, "500")
  expect after.tally.accounts[0].offers.map(progress => progress.paid) == [500, 0]
  expect said == "2 new donors could win $500 from Bank, if their cap lasts."
}

// The smallest gifts that do what the chance asks, as soon as it's open.
fn asked_for(chance: Chance, now: Second) -> List<SmallRow> {
  cents = chance.scope.min_gift?.units else 1
  count = match chance.need {
    :donors(donors) => donors
    :total(total) => total.units.ceil_div(cents)
  }

  start = max(Int(chance.scope.from else WallTime(now)), now)
  List.filled(count, :sound(SmallGift {
    at: start,
    donor: none,
    cents,
    cause: chance.scope.cause else 0,
  }))
}

test "the line's words come true, whatever is entered afterwards and at whatever times" (
  small: SmallSponsor,
  earlier: List<SmallRow>,
  later: List<SmallRow>,
  second: Second,
) {
  (appeal, now) = (model.appeal_of([small]), WallTime(second))
  before = Night.new(appeal, model.rows_of(earlier), now)
  chance = nearest(before, now) else return
  after = Night.new(appeal, model.rows_of(earlier + later + asked_for(chance, second)), WallTime(5))
  said = line(before, now)
  for index, progress in after.tally.accounts[0].offers {
    if Chance.of(before.tally.accounts[0], index, 3, now) != chance { continue }
    expect progress.is_won()
    if said.contains("will win {dollars(chance.prize)}") { expect progress.paid >= chance.prize }
    if said.contains("will win up to") { expect progress.paid > 0 }
  }
}
