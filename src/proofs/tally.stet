// Why a tally that takes one gift at a time is right for the whole list.
part of tally

pub proof fn previews_what_is_owed(tally: Tally, appeal: Appeal, gifts: [Gift], gift: Gift) {
  require tally.follows(appeal, gifts)

  claim tally.cents_due(gift) == unlocks(appeal.sponsors, gifts, gift)

  prove every at, account in tally.accounts {
    account.cents_due(gift)
      == owed(appeal.sponsors[at], gifts + [gift]) - owed(appeal.sponsors[at], gifts)
  } by {
    would_pay_what_is_owed(account, appeal.sponsors[at], gifts, gift)
  }
}

proof fn tally_follows_one_more(
  before: Tally,
  after: Tally,
  appeal: Appeal,
  gifts: [Gift],
  gift: Gift,
) {
  require before.follows(appeal, gifts), after.has_counted(gift, before)

  claim after.follows(appeal, gifts + [gift])

  all = gifts + [gift]
  previews_what_is_owed(before, appeal, gifts, gift)
  prove every at, account in after.accounts { account.follows(appeal.sponsors[at], all) } by {
    follows_one_more(before.accounts[at], account, appeal.sponsors[at], gifts, gift)
  }

  // What the gift unlocks goes to its own cause, and to no other.
  prove every cause, fund in after.funds {
    fund.matched.units == unlocked_for(cause, all, after.unlocked)
  } by {
    unlocked_for_one_more(cause, gifts, before.unlocked, gift, after.unlocked[gifts.size])
  }
}

proof fn unlocked_for_one_more(
  cause: Int,
  gifts: [Gift],
  unlocked: [Money],
  gift: Gift,
  paid: Money,
) {
  require unlocked.size == gifts.size

  claim unlocked_for(cause, gifts + [gift], unlocked + [paid])
    == unlocked_for(cause, gifts, unlocked) + if gift.cause == cause { paid.units } else { 0 }
}

pub proof fn same_gifts_give_same_totals(one: Tally, other: Tally, appeal: Appeal, gifts: [Gift]) {
  require one.follows(appeal, gifts), other.follows(appeal, gifts)

  claim one.has_totals_of(other)

  prove every at, account in one.accounts { account.paid == other.accounts[at].paid }
}

pub proof fn cause_rises_by_gift(
  before: Tally,
  after: Tally,
  appeal: Appeal,
  gifts: [Gift],
  gift: Gift,
) {
  require before.follows(appeal, gifts), after.follows(appeal, gifts + [gift])
  require gift.cause < appeal.causes.size

  claim after.funds[gift.cause].given.units
    == before.funds[gift.cause].given.units + gift.amount.units
  claim after.funds[gift.cause].matched.units
    == before.funds[gift.cause].matched.units + unlocks(appeal.sponsors, gifts, gift)

  all = gifts + [gift]
  prove every at in 0..gifts.size { after.unlocked[at] == before.unlocked[at] }

  prove all[..gifts.size] == gifts
}
