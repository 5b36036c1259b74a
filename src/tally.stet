// Each cause's total and each sponsor's account after a list of gifts. A tally is never adjusted:
// a correction makes a new one, so that nothing of the mistake can linger.
part proofs/tally

import ./account { Account, follows_one_more, pays_what_is_owed, would_pay_what_is_owed }
import ./appeal { Appeal }
import ./gift { Gift }
import ./money { Money }
import ./promise { owed, unlocks }

// What a cause has had from donors, and from sponsors.
pub data Fund { given: Money = 0, matched: Money = 0 }

pub fn Fund.total(self) -> Money { @given + @matched }

// `unlocked` has what the sponsors paid for each gift.
pub type Tally {
  pub readonly funds: List<Fund>,
  pub readonly accounts: List<Account>,
  pub readonly unlocked: List<Money> = [],
}
  // The thermometers hold exactly what the sponsors pay.
  claim @funds.sum(fund => fund.matched) == @accounts.sum(account => account.paid)

// Applies the offers to the gifts, in the order that they're listed.
pub fn Tally.new(appeal: Appeal, gifts: [Gift]) -> Tally {
  require gifts.all(gift => gift.cause < appeal.causes.size)

  claim result.follows(appeal, gifts)

  // **Each sponsor pays just what they promised for these gifts.**
  claim every at, account in result.accounts {
    account.paid.units == owed(appeal.sponsors[at], gifts)
  } by {
    pays_what_is_owed(account, appeal.sponsors[at], gifts)
  }

  var tally = Tally {
    funds: List.filled(appeal.causes.size, Fund {}),
    accounts: appeal.sponsors.map(sponsor => Account.new(sponsor)),
  }

  for index, gift in gifts {
    // At each step, this is the tally of the gifts so far.
    invariant tally.follows(appeal, gifts[..index])

    spec before = tally
    tally.add(gift)
    proof tally_follows_one_more(before, tally, appeal, gifts[..index], gift)
  }

  tally
}

pub spec fn cents_for(cause: Int, gifts: [Gift]) -> Int {
  gifts.sum(gift => if gift.cause == cause { gift.amount.units } else { 0 })
}

pub spec fn unlocked_for(cause: Int, gifts: [Gift], unlocked: [Money]) -> Int {
  require unlocked.size == gifts.size

  range_list(0, gifts.size).sum(at => if gifts[at].cause == cause { unlocked[at].units } else { 0 })
}

// This is the tally of just these gifts, in this order.
pub spec fn Tally.follows(self, appeal: Appeal, gifts: [Gift]) -> Bool {
  @funds.size == appeal.causes.size
    and @accounts.size == appeal.sponsors.size
    and @unlocked.size == gifts.size
    // **Offers count donors' gifts alone,** under the caps that the sponsors promised.
    and (every at, account in @accounts { account.follows(appeal.sponsors[at], gifts) })
    // **A gift unlocks all that it's due,** after the gifts before it.
    and (every at, gift in gifts {
      @unlocked[at].units == unlocks(appeal.sponsors, gifts[..at], gift)
    })
    // **A cause has its own gifts and what they unlock, and nothing else.**
    and every cause, fund in @funds {
      fund.given.units == cents_for(cause, gifts)
        and fund.matched.units == unlocked_for(cause, gifts, @unlocked)
    }
}

spec fn Tally.has_counted(self, gift: Gift, before: Tally) -> Bool {
  paid = @unlocked.last() else return false
  @funds.size == before.funds.size
    and @accounts.size == before.accounts.size
    and @unlocked == before.unlocked + [paid]
    and paid.units == before.cents_due(gift)
    and (every at, account in @accounts { account.has_counted(gift, before.accounts[at]) })
    and every cause, fund in @funds {
      earlier = before.funds[cause]
      if cause == gift.cause {
        fund.given == earlier.given + gift.amount and fund.matched == earlier.matched + paid
      } else {
        fund == earlier
      }
    }
}

fn Tally.add(edit self, gift: Gift) {
  require gift.cause < @funds.size

  claim @has_counted(gift, old self)

  var matched: Money = 0
  for at in 0..@accounts.size {
    invariant matched.units == (old @accounts)[..at].sum(account => account.cents_due(gift))

    matched += @accounts[at].add(gift)
  }

  @funds[gift.cause].given += gift.amount
  @funds[gift.cause].matched += matched
  @unlocked.push(matched)
}

pub spec fn Tally.cents_due(self, gift: Gift) -> Int {
  @accounts.sum(account => account.cents_due(gift))
}

// What the sponsors would pay if this gift came next.
pub fn Tally.would_unlock(self, gift: Gift) -> Money {
  claim result.units == @cents_due(gift)

  @accounts.sum(account => account.would_pay(gift))
}

pub spec fn Tally.has_totals_of(self, other: Tally) -> Bool {
  @funds == other.funds
    and @unlocked == other.unlocked
    and @accounts.size == other.accounts.size
    and every at, account in @accounts { account.paid == other.accounts[at].paid }
}
