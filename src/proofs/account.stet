// Why an account that takes one gift at a time pays what's owed for the whole list.
part of account

proof fn due_is_newly_earned(progress: Progress, gifts: [Gift], gift: Gift) {
  require progress.follows(gifts)

  claim earned(progress.offer, gifts) <= earned(progress.offer, gifts + [gift])
  claim if progress.paid.units == earned(progress.offer, gifts) {
    progress.paid.units + progress.due_for(gift).units == earned(progress.offer, gifts + [gift])
  }
}

proof fn offer_follows_one_more(before: Progress, after: Progress, gifts: [Gift], gift: Gift) {
  require before.follows(gifts), after.has_counted(gift, before)

  claim after.follows(gifts + [gift])

  if before.offer.reward is :bonus(:donors(_)) and not before.is_won() {
    donors_follow_one_more(before.donors, after.donors, before.offer.scope, gifts, gift)
  }
}

pub proof fn follows_one_more(
  before: Account,
  after: Account,
  sponsor: Sponsor,
  gifts: [Gift],
  gift: Gift,
) {
  require before.follows(sponsor, gifts), after.has_counted(gift, before)

  claim after.follows(sponsor, gifts + [gift])

  prove if before.is_spent() {
    every index, progress in after.offers { progress.paid == before.offers[index].paid }
  }

  prove every index, progress in after.offers {
    progress.follows(gifts + [gift])
      and progress.paid.units <= earned(progress.offer, gifts + [gift])
      and (progress.paid.units == earned(progress.offer, gifts + [gift]) or after.is_spent())
  } by {
    offer_follows_one_more(before.offers[index], progress, gifts, gift)
  }
}

pub proof fn pays_what_is_owed(account: Account, sponsor: Sponsor, gifts: [Gift]) {
  require account.follows(sponsor, gifts)

  claim account.paid.units == owed(sponsor, gifts)
}

pub proof fn would_pay_what_is_owed(account: Account, sponsor: Sponsor, gifts: [Gift], gift: Gift) {
  require account.follows(sponsor, gifts)

  claim account.cents_due(gift) == owed(sponsor, gifts + [gift]) - owed(sponsor, gifts)

  pays_what_is_owed(account, sponsor, gifts)
  prove every progress in account.offers {
    earned(progress.offer, gifts) <= earned(progress.offer, gifts + [gift])
      and (account.is_spent()
        or progress.paid.units + progress.due_for(gift).units
          == earned(progress.offer, gifts + [gift]))
  } by {
    due_is_newly_earned(progress, gifts, gift)
  }
}
