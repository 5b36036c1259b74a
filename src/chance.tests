import ./model { Second, SmallGift, SmallOffer, SmallSponsor }
import ./money { Money }

// The model's amounts are in cents, and this spreads them on both sides of a small gift.
const scale = 20

fn account_at(now: WallTime, small: SmallSponsor, earlier: [SmallGift], times: Int) -> Account {
  var account = Account.new(model.appeal_of([small], times).sponsors[0])
  for gift in earlier.map(gift => gift.full(times)) {
    if gift.at <= now { _ = account.add(gift) }
  }

  account
}

// Gives until the bonus is reached, and returns the account and the number of gifts.
fn after_giving(account: Account, index: Size, next: Gift) -> (Account, Int) {
  var after = copy account, count = 0
  while not after.offers[index].is_won() {
    expect after.offers[index].paid == 0
    _ = after.add(next)
    count += 1
  }

  (after, count)
}

fn first_gift(scope: Scope, now: WallTime, amount: Amount, cause: Size) -> Gift {
  Gift {
    at: max(scope.from else now, now),
    donor: none,
    amount: max(amount, scope.min_gift else amount),
    cause,
  }
}

test "the smallest gifts that meet the need reach the bonus, and one fewer doesn't" (
  small: SmallSponsor,
  earlier: List<SmallGift>,
  second: Second,
) {
  now = WallTime(second)
  account = account_at(now, small, earlier, 1)
  for index, progress in account.offers {
    chance = Chance.of(account, index, 3, now) else continue
    next = first_gift(chance.scope, now, 0.01, chance.scope.cause else 0)
    (after, count) = after_giving(account, index, next)
    expect count == match chance.need {
      :donors(donors) => donors
      :total(total) => total.units.ceil_div(next.amount.units)
    }

    paid = after.offers[index].paid
    expect chance.assured <= paid <= account.left(progress)
    expect paid == account.left(progress) or after.cap == after.paid
  }
}

// What the bonus really pays, for each way of giving that's in this scope and manner.
fn winnings(
  account: Account,
  index: Size,
  scope: Scope,
  manner: Manner,
  now: WallTime,
) -> List<Money> {
  progress = account.offers[index]
  var amounts: List<Amount> = [1]
  if progress.offer.reward is :bonus(:total(total)) {
    rest = total - progress.given
    amounts = match manner {
      :any_gifts => [rest, min(rest, 1)]
      :one_gift => [rest]
      :small_gifts => [min(rest, 1)]
    }
  }

  amounts
    .flat_map(amount => [0, 1, 2].map(cause => first_gift(scope, now, amount, cause)))
    .filter(next => next.is_in(scope))
    .map(next => after_giving(account, index, next).0.offers[index].paid)
}

fn check_chances(account: Account, now: WallTime) {
  for index, progress in account.offers {
    if progress.offer.reward is not :bonus(_) or progress.is_won() { continue }
    every_way = winnings(account, index, progress.offer.scope, :any_gifts, now)
    chance = Chance.of(account, index, 3, now) else {
      expect every_way.all(paid => paid == 0)
      continue
    }

    as_asked = winnings(account, index, chance.scope, chance.manner, now)
    expect as_asked.all(paid => paid > 0 and paid >= chance.assured)
    expect as_asked.max() == chance.prize and every_way.max() == chance.prize

    // Nothing is asked for beyond the offer's terms, unless it has to be.
    expect as_asked.size == every_way.size or every_way.has(0)
  }
}

test "doing what's asked wins, and a bonus is left out only if no way wins it" (
  small: SmallSponsor,
  earlier: List<SmallGift>,
  second: Second,
) {
  check_chances(account_at(WallTime(second), small, earlier, scale), WallTime(second))
}

test "the same holds for every pair of these offers, under any cap" {
  plain = SmallOffer {
    reward: :total(10),
    cap: 5,
    cause: none,
    min_gift: none,
    from: none,
    until: none,
  }

  doubles = SmallOffer { ..plain, reward: :share(1, none), cap: 60 }
  offers = [
    plain,
    SmallOffer { ..plain, cause: 1, min_gift: 7 },
    SmallOffer { ..plain, from: 3 },
    SmallOffer { ..plain, reward: :donors(2) },
    doubles,
    SmallOffer { ..doubles, cap: 4 },
    SmallOffer { ..doubles, reward: :share(0, 3) },
    SmallOffer { ..doubles, cause: 0 },
    SmallOffer { ..doubles, min_gift: 6 },
    SmallOffer { ..doubles, until: 3 },
    SmallOffer { ..doubles, from: 3 },
    SmallOffer { ..doubles, listed: (0, 1) },
  ]
  earlier = [SmallGift { at: 0, donor: 0, cents: 4, cause: 0 }]
  for first in offers {
    for second in offers {
      for cap in 1..=12 {
        small = SmallSponsor { cap, offers: [first, second] }
        check_chances(account_at(WallTime(1), small, earlier, scale), WallTime(1))
      }
    }
  }
}
