import ./model { SmallGift, SmallSponsor, appeal_of, cause_names }
import ./offer { Offer }
import ./wall_time { WallTime }

// The lines of each offer, for gifts from new donors.
fn lines(offers: [Offer], amounts: [Amount], cap: Amount? = none) -> List<List<Line>> {
  gifts = amounts.map(amount => Gift { at: WallTime(0), donor: none, amount, cause: 0 })
  Statement.new(Sponsor { name: "Bank", cap, offers }, 1, gifts).items.map(item => item.lines)
}

test "a line names the limit that set its amount, and the earliest of them in a tie" {
  limits: [(Amount, Amount, Amount, Cut?)] = [
    (50, 50, 50, none),
    (40, 45, 45, :per_gift),
    (40, 40, 40, :per_gift),
    (45, 40, 45, :offer_cap),
    (45, 40, 40, :offer_cap),
    (45, 45, 40, :sponsor_cap),
  ]
  (per_gift, cap, sponsor_cap, cut) = each(limits)
  expect lines([Offer { reward: :share(100, per_gift), cap }], [50], sponsor_cap)
    == [[Line { gift: 0, paid: min(per_gift, min(cap, sponsor_cap)), cut }]]
}

test "rounding down isn't a cut, and a gift that drew nothing has no line" {
  half = Offer { reward: :share(50, 5.02), cap: 5.02 }
  expect lines([half], [0.01, 10.05, 70]) == [[Line { gift: 1, paid: 5.02, cut: none }]]
}

test "a bonus has one line, even if the sponsor's cap left nothing" {
  offers = [
    Offer { reward: :share(100, none), cap: 20 },
    Offer { reward: each(:bonus(:donors(2)), :bonus(:total(20))), cap: 7 },
  ]
  expect lines(offers, [10], 27)[1] == []
  expect lines(offers, [10, 10, 10], 27)[1] == [Line { gift: 1, paid: 7, cut: none }]
  expect lines(offers, [10, 10, 10], 23)[1] == [Line { gift: 1, paid: 3, cut: :sponsor_cap }]
  expect lines(offers, [10, 10, 10], 5)[1] == [Line { gift: 1, paid: 0, cut: :sponsor_cap }]
}

test "a statement has the model's lines, and they add up to each cause's part and to the bill" (
  small: SmallSponsor,
  small_gifts: List<SmallGift>,
) {
  sponsor = appeal_of([small]).sponsors[0]
  gifts = small_gifts.map(gift => gift.full())
  statement = Statement.new(sponsor, cause_names.size, gifts)
  expected = model.payments(sponsor, gifts)
  for index, item in statement.items {
    expect item.lines.map(line => (line.gift, line.paid, line.cut.map(cut => "{cut.words}")))
      == expected
        .filter(paid => paid.offer == index)
        .map(paid => (paid.gift, paid.amount, paid.cut))
    expect item.paid == item.lines.sum(line => line.paid)
  }

  for cause, part in statement.by_cause {
    expect part == expected.filter(paid => gifts[paid.gift].cause == cause).sum(paid => paid.amount)
  }

  bill = model.owed(sponsor, gifts)
  expect statement.account.paid == bill and statement.by_cause.sum() == bill
  expect statement.items.size == sponsor.offers.size
    and statement.items.sum(item => item.paid) == bill
}
