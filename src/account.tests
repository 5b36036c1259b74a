import ./roster { Roster }

fn giving(amount: Amount, donor: Text? = none, cause: Size = 0, at: Int = 0) -> Gift {
  Gift { at: WallTime(at), donor, amount, cause }
}

// Returns what a sponsor pays for each gift.
fn payments(offers: [Offer], gifts: [Gift], cap: Amount? = none) -> List<Money> {
  var account = Account.new(Sponsor { name: "Bank", cap, offers }), paid = List<Money>()
  for next in gifts { paid.push(account.add(next)) }
  paid
}

test "the gift that exhausts a match gets what's left of it" {
  doubling = Offer { reward: :share(100, none), cap: 100 }
  expect payments([doubling], [giving(70), giving(70), giving(70)]) == [70, 30, 0]
}

test "a share is rounded down, and stops at the limit for one gift" {
  half = Offer { reward: :share(50, 20), cap: 100 }
  expect payments([half], [giving(0.01), giving(10.05), giving(500)]) == [0, 5.02, 20]
}

test "a match covers only its cause, its sizes of gift and its time" {
  scope = Scope { cause: 1, min_gift: 10, from: WallTime(5), until: WallTime(8) }
  (amount, cause, at, cents) = each(
    (10, 1, 5, 1000),
    (10, 1, 7, 1000),
    (9, 1, 5, 0),
    (10, 0, 5, 0),
    (10, 1, 4, 0),
    (10, 1, 8, 0),
  )
  expect payments(
    [Offer { reward: :share(100, none), cap: 100, scope }],
    [giving(Money(amount), none, cause, at)],
  ) == [Money.units(cents)]
}

test "a match that lists people covers nobody else, and leaves other offers as they are" {
  scope = Scope { min_gift: 10, donors: Roster.new(["Ann", "Bo"]) }
  staff = Offer { reward: :share(100, 30), cap: 50, scope }
  half = Offer { reward: :share(50, none), cap: 100 }
  gifts = [giving(10, "cy"), giving(10), giving(8, "ann"), giving(40, "ann"), giving(40, "bo")]
  expect payments([staff], gifts) == [0, 0, 0, 30, 20]
  expect payments([staff, half], gifts) == [5, 5, 4, 50, 40]
}

test "a donor counts once toward a bonus, and each anonymous gift counts" {
  fourth = Offer { reward: :bonus(:donors(4)), cap: 500 }
  gifts = [
    giving(1, "ann"),
    giving(1, "ann"),
    giving(1),
    giving(1),
    giving(1, "bo"),
    giving(1, "cy"),
  ]
  expect payments([fourth], gifts) == [0, 0, 0, 0, 500, 0]
}

test "matching money isn't matched, and doesn't count toward a total" {
  doubling = Offer { reward: :share(100, none), cap: 1_000 }
  at_hundred = Offer { reward: :bonus(:total(100)), cap: 500 }
  gifts = [giving(99.99), giving(0.01), giving(1)]
  expect payments([doubling, at_hundred, doubling], gifts) == [199.98, 500.02, 2]
}

test "a sponsor's cap is shared by their offers, and can cut a bonus short" {
  offers = [
    Offer { reward: :share(100, none), cap: 100 },
    Offer { reward: :bonus(:donors(2)), cap: 100 },
  ]
  expect payments(offers, [giving(40), giving(40), giving(40)], cap: 150) == [40, 110, 0]
}

test "the largest gift at the highest rate doesn't overflow" {
  most: Amount = 999_999_999.99
  expect payments([Offer { reward: :share(1_000_000, none), cap: most }], [giving(most)]) == [most]
}
