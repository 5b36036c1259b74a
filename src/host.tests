import ./gift { Gift }
import ./model { Second, SmallGift, SmallSponsor }
import ./samples { at, night_of }

const third_donor = `"bonus": 30, "at_donor": 3`

// The host's line at 20:00, after one gift of $40.
fn line_for(offers: [Str], cap: Str = "null") -> Text {
  line(night_of([samples.sponsor("Lee", offers, cap)], ["19:00,Ann,40,Roof"]), at("20:00"))
}

test "the line gives every condition" {
  expect line_for([third_donor]) == "2 new donors will win $30 from Lee."
  expect line_for([
    `"bonus": 9, "at_total": 99.5, "cause": "Roof", "min_gift": 20, "until": "21:00"`,
  ]) == "$59.50 more in gifts of $20+ to Roof before 21:00 will win $9 from Lee."
}

test "donors are reckoned at the median gift, and the larger prize breaks a tie" {
  expect line_for([third_donor, `"bonus": 9, "at_total": 119.99`]).starts_with("$79.99 more")
  expect line_for([`"bonus": 9, "at_total": 120`, third_donor]).starts_with("2 new donors")
  expect line_for([`"bonus": 99, "at_donor": 1, "min_gift": 81`, third_donor])
    .starts_with("2 new donors")
}

test "a bonus that hasn't started is named only if none is open" {
  later = `"bonus": 9, "at_donor": 1, "from": "20:30"`
  expect line_for([later]) == "From 20:30, 1 new donor will win $9 from Lee."
  expect line_for([later, third_donor]).starts_with("2 new donors")
}

test "a bonus that's won, expired or beyond its sponsor's cap isn't named" {
  nothing = "There's no bonus left to win."
  expect line_for([`"bonus": 9, "at_donor": 1`, third_donor + `, "until": "20:00"`]) == nothing
  expect line_for([`"percent": 100, "cap": 99`, third_donor], "40") == nothing
}

test "the line promises no more than the sponsor's cap leaves" {
  expect line_for([third_donor], "20") == "2 new donors will win $20 from Lee."
  expect line_for([`"percent": 100, "cap": 99`, third_donor], "128.99").contains("win up to $30")
  expect line_for([`"percent": 100, "cap": 99`, third_donor], "129").contains("win $30")
}

// The least that does what a chance asks.
fn Chance.winning_gifts(self, now: WallTime) -> List<Gift> {
  smallest = Gift {
    at: max(@scope.from else now, now),
    donor: none,
    amount: @scope.min_gift else 0.01,
    cause: @scope.cause else 0,
  }

  count = match @need {
    :donors(donors) => donors
    :total(total) => total.units.ceil_div(smallest.amount.units)
  }

  List.filled(count, smallest)
}

test "doing what the line asks wins the prize, and one gift fewer doesn't" (
  small: SmallSponsor,
  earlier: List<SmallGift>,
  second: Second,
) {
  now = WallTime(second)
  var sponsor = Account.new(model.appeal_of([small]).sponsors[0])
  for given in earlier.filter(given => given.at <= second) { _ = sponsor.add(given.full()) }

  for index in 0..sponsor.offers.size {
    chance = chance_of(sponsor, index, now) else continue

    // The appeal's file can't hold an offer that ends before it starts.
    if chance.scope.from is some(start) and chance.scope.has_expired(start) { continue }

    var after = copy sponsor
    for next in chance.winning_gifts(now) {
      expect after.offers[index].paid == 0
      _ = after.add(next)
    }

    paid = after.offers[index].paid
    expect after.offers[index].is_won()
    expect paid == chance.prize
      or (chance.may_shrink and paid < chance.prize and after.cap == after.paid)
  }
}
