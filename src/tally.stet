// Each cause's total and each sponsor's account after a list of gifts. A tally is never adjusted:
// a correction makes a new one, so that nothing of the mistake can linger.
import ./account { Account, follows_one_more }
import ./appeal { Appeal }
import ./gift { Gift }
import ./money { Money }

// What a cause has had from donors, and from sponsors.
pub data Fund { given: Money = 0, matched: Money = 0 }

pub fn Fund.total(self) -> Money { @given + @matched }

// `unlocked` has what the sponsors paid for each gift.
pub type Tally {
  pub readonly funds: List<Fund>,
  pub readonly accounts: List<Account>,
  pub readonly unlocked: List<Money> = [],
}
  // The thermometers hold exactly what the sponsors pay.
  claim @funds.sum(fund => fund.matched) == @accounts.sum(account => account.paid)

// Applies the offers to the gifts, in the order that they're listed.
pub fn Tally.new(appeal: Appeal, gifts: [Gift]) -> Tally {
  require gifts.all(gift => gift.cause < appeal.causes.size)

  claim result.funds.size == appeal.causes.size and result.unlocked.size == gifts.size

  // **A cause has its own gifts, all of them, and no others.**
  claim every cause, fund in result.funds { fund.given.units == cents_for(cause, gifts) }

  // **Offers count donors' gifts alone,** under the caps that the sponsors promised.
  claim result.follows(appeal, gifts)

  var tally = Tally {
    funds: List.filled(appeal.causes.size, Fund {}),
    accounts: appeal.sponsors.map(sponsor => Account.new(sponsor)),
  }

  for index, gift in gifts {
    invariant tally.follows(appeal, gifts[..index])

    spec before = tally.accounts
    tally.add(gift)
    prove every at in 0..before.size {
      tally.accounts[at].follows(appeal.sponsors[at], gifts[..index + 1])
    } by {
      follows_one_more(before[at], tally.accounts[at], appeal.sponsors[at], gifts, index)
    }
  }

  tally
}

spec fn cents_for(cause: Int, gifts: [Gift]) -> Int {
  gifts.sum(gift => if gift.cause == cause { gift.amount.units } else { 0 })
}

spec fn Tally.follows(self, appeal: Appeal, gifts: [Gift]) -> Bool {
  @accounts.size == appeal.sponsors.size
    and every index, account in @accounts { account.follows(appeal.sponsors[index], gifts) }
}

fn Tally.add(edit self, gift: Gift) {
  require gift.cause < @funds.size

  // **Neither a gift nor what it unlocks reaches another cause.**
  claim @funds.size == old @funds.size
  claim every cause, fund in @funds { cause == gift.cause or fund == (old @funds)[cause] }
  claim @accounts.size == old @accounts.size
  claim every at, account in @accounts { account.has_counted(gift, (old @accounts)[at]) }

  var matched: Money = 0
  for edit account in @accounts { matched += account.add(gift) }
  @funds[gift.cause].given += gift.amount
  @funds[gift.cause].matched += matched
  @unlocked.push(matched)
}

// What the sponsors would pay if this gift came next.
pub fn Tally.would_unlock(self, gift: Gift) -> Money {
  @accounts.sum(account => account.would_pay(gift))
}
