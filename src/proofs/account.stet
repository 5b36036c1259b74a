// Why an account that takes one gift at a time pays what's owed for the whole list.
part of account

proof fn offer_follows_one_more(before: Progress, after: Progress, gifts: [Gift], gift: Gift) {
  require before.follows(gifts), after.has_counted(gift, before)

  claim after.follows(gifts + [gift])
}

pub proof fn follows_one_more(
  before: Account,
  after: Account,
  sponsor: Sponsor,
  gifts: [Gift],
  gift: Gift,
) {
  require before.follows(sponsor, gifts), after.has_counted(gift, before)

  claim after.follows(sponsor, gifts + [gift])

  prove every index, progress in after.offers {
    progress.follows(gifts + [gift])
      and progress.paid.units <= earned(progress.offer, gifts + [gift])
      and (progress.paid.units == earned(progress.offer, gifts + [gift]) or after.is_spent())
  } by {
    offer_follows_one_more(before.offers[index], progress, gifts, gift)
  }
}

pub proof fn pays_what_is_owed(account: Account, sponsor: Sponsor, gifts: [Gift]) {
  require account.follows(sponsor, gifts)

  claim account.paid.units == owed(sponsor, gifts)
}

pub proof fn would_pay_what_is_owed(account: Account, sponsor: Sponsor, gifts: [Gift], gift: Gift) {
  require account.follows(sponsor, gifts)

  claim account.cents_due(gift) == owed(sponsor, gifts + [gift]) - owed(sponsor, gifts)

  pays_what_is_owed(account, sponsor, gifts)
  prove every progress in account.offers {
    earned(progress.offer, gifts) <= earned(progress.offer, gifts + [gift])
      and (account.is_spent()
        or progress.paid.units + progress.due_for(gift).units
          == earned(progress.offer, gifts + [gift]))
  }
}
