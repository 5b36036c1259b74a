// A sponsor's bill in detail: which gifts drew their money, and where it went. The screen needs
// none of this, so it's worked out by going through the gifts again.
import ./account { Account, Progress, share_of }
import ./gift { Gift }
import ./money { Amount, Money }
import ./offer { Sponsor }

// What set the amount of a payment that was cut short.
pub table Cut | words: Str {
  per_gift    | "limit per gift"
  offer_cap   | "offer's cap"
  sponsor_cap | "sponsor's cap"
}

// What an offer paid on one gift. `gift` is a position in the order counted.
pub data Line { gift: Size, paid: Money, cut: Cut? }

// One offer's part of a statement.
pub type Item { pub readonly lines: List<Line> = [], pub readonly paid: Money = 0 }

// `progress` has just counted the gift at `position`.
fn Item.add(edit self, progress: Progress, position: Size, amount: Amount) {
  payment = progress.paid - @paid
  reaches_bonus = progress.is_won() and @lines.is_empty()
  if payment == 0 and not reaches_bonus { return }
  @lines.push(Line { gift: position, paid: payment, cut: cut_of(progress, amount, payment) })
  @paid = progress.paid
}

// `progress` has just made this payment, on a gift of this amount.
fn cut_of(progress: Progress, amount: Amount, payment: Money) -> Cut? {
  if progress.offer.reward is :share(percent, per_gift) {
    if payment == share_of(amount, percent, none) { return none }
    if per_gift is some(most) and payment == most { return :per_gift }
    if progress.unspent() == 0 { return :offer_cap }
  } else if payment == progress.offer.cap {
    return none
  }

  :sponsor_cap
}

// `items` are in the order of the account's offers, and `by_cause` in that of the appeal's causes.
pub type Statement {
  pub readonly account: Account,
  pub readonly items: List<Item>,
  pub readonly by_cause: List<Money>,
}

// The gifts are in the order that they're counted.
pub fn Statement.new(sponsor: Sponsor, cause_count: Size, gifts: [Gift]) -> Statement {
  require gifts.all(gift => gift.cause < cause_count)

  var account = Account.new(sponsor)
  var items = List.filled(sponsor.offers.size, Item {})
  var by_cause = List.filled(cause_count, Money(0))
  for position, gift in gifts {
    by_cause[gift.cause] += account.add(gift)
    for index in 0..items.size {
      items[index].add(account.offers[index], position, gift.amount)
    }
  }

  Statement { account, items, by_cause }
}
