// A sponsor's bill in detail: which gifts drew their money, and where it went. The screen needs
// none of this, so it's worked out by going through the gifts again.
part proofs/statement

import ./account { Account, Progress, follows_one_more, pays_what_is_owed, share_of }
import ./appeal { Appeal }
import ./gift { Gift }
import ./money { Amount, Money }
import ./offer { Sponsor }
import ./promise { owed, owed_to, unlocks }
import ./tally { Tally, unlocked_for }

// What set the amount of a payment that was cut short.
pub table Cut | words: Str {
  per_gift    | "limit per gift"
  offer_cap   | "offer's cap"
  sponsor_cap | "sponsor's cap"
}

// What an offer paid on one gift. `gift` is a position in the order counted.
pub data Line { gift: Size, paid: Money, cut: Cut? }

// One offer's part of a statement.
pub type Item { pub readonly lines: List<Line> = [], pub readonly paid: Money = 0 }
  claim @paid == @lines.sum(line => line.paid)

// `progress` has just counted the gift at `position`.
fn Item.add(edit self, progress: Progress, position: Size, amount: Amount) {
  claim @paid == progress.paid

  payment = progress.paid - @paid
  reaches_bonus = progress.is_won() and @lines.is_empty()
  if payment == 0 and not reaches_bonus { return }
  @lines.push(Line { gift: position, paid: payment, cut: cut_of(progress, amount, payment) })
  @paid = progress.paid
}

// `progress` has just made this payment, on a gift of this amount.
fn cut_of(progress: Progress, amount: Amount, payment: Money) -> Cut? {
  if progress.offer.reward is :share(percent, per_gift) {
    if payment == share_of(amount, percent, none) { return none }
    if per_gift is some(most) and payment == most { return :per_gift }
    if progress.unspent() == 0 { return :offer_cap }
  } else if payment == progress.offer.cap {
    return none
  }

  :sponsor_cap
}

// `items` are in the order of the account's offers, and `by_cause` in that of the appeal's causes.
pub type Statement {
  pub readonly account: Account,
  pub readonly items: List<Item>,
  pub readonly by_cause: List<Money>,
}
  claim @items.size == @account.offers.size
    and every index, item in @items { item.paid == @account.offers[index].paid }
  // **The lines, the offers and the causes each add up to the bill.**
  claim @items.sum(item => item.lines.sum(line => line.paid)) == @account.paid
  claim @items.sum(item => item.paid) == @account.paid
  claim @by_cause.sum() == @account.paid

// **The bill is what the sponsor promised for these gifts,** and each cause has what its own drew.
pub spec fn Statement.follows(self, sponsor: Sponsor, cause_count: Int, gifts: [Gift]) -> Bool {
  @account.follows(sponsor, gifts)
    and @account.paid.units == owed(sponsor, gifts)
    and @by_cause.size == cause_count
    and every cause, part in @by_cause { part.units == owed_to(cause, sponsor, gifts) }
}

// The gifts are in the order that they're counted.
pub fn Statement.new(sponsor: Sponsor, cause_count: Size, gifts: [Gift]) -> Statement {
  require gifts.all(gift => gift.cause < cause_count)

  claim result.follows(sponsor, cause_count, gifts)

  var account = Account.new(sponsor)
  var items = List.filled(sponsor.offers.size, Item {})
  var by_cause = List.filled(cause_count, Money(0))
  for position, gift in gifts {
    invariant account.follows(sponsor, gifts[..position])
    invariant items.size == account.offers.size
      and every index, item in items { item.paid == account.offers[index].paid }
    invariant by_cause.size == cause_count and by_cause.sum() == account.paid
    invariant every cause, part in by_cause {
      part.units == owed_to(cause, sponsor, gifts[..position])
    }

    spec before = account
    by_cause[gift.cause] += account.add(gift)
    proof follows_one_more(before, account, sponsor, gifts[..position], gift)
    proof pays_what_is_owed(before, sponsor, gifts[..position])
    proof pays_what_is_owed(account, sponsor, gifts[..position + 1])
    for index in 0..items.size {
      invariant items.size == account.offers.size
        and every done in 0..index { items[done].paid == account.offers[done].paid }

      items[index].add(account.offers[index], position, gift.amount)
    }
  }

  proof pays_what_is_owed(account, sponsor, gifts)
  Statement { account, items, by_cause }
}
