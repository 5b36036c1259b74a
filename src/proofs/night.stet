// Lemmas about the order of a night's gifts.
part of night

proof fn middle_splits_sorted(amounts: [Amount], middle: Int) {
  require 0 <= middle < amounts.size
  require every later in 0..amounts.size {
    every earlier in 0..later { amounts[earlier] <= amounts[later] }
  }

  claim amounts.count(amount => amount < amounts[middle]) <= middle
  claim amounts.count(amount => amount > amounts[middle]) < amounts.size - middle
}

// **Correcting a pledge gives the same totals as entering it correctly.** Two nights whose lists
// read the same have the same totals, however each came about.
pub proof fn corrections_leave_no_trace(corrected: Night, careful: Night, now: WallTime) {
  require identical(corrected.appeal, careful.appeal)
  require corrected.is_current(now), careful.is_current(now)
  require corrected.pledges.size == careful.pledges.size
  require every index, pledge in corrected.pledges {
    pledged_in(pledge.row, corrected.appeal)
      == pledged_in(careful.pledges[index].row, careful.appeal)
  }

  claim corrected.arrivals == careful.arrivals
  claim corrected.tally.has_totals_of(careful.tally)

  same_members_sorted(
    corrected.arrivals,
    careful.arrivals,
    (first, second) => comes_before(first, second),
  )
  same_gifts_give_same_totals(
    corrected.tally,
    careful.tally,
    careful.appeal,
    gifts_of(careful.arrivals),
  )
}

// **The next gift becomes what the board said.** If a new donor's pledge is added to the list now,
// it's counted last, and its cause rises by just what was previewed. If a match lists them, it may
// rise by more, but never by less.
pub proof fn preview_comes_true(before: Night, after: Night, next: Gift, now: WallTime) {
  require before.is_current(now), identical(after.appeal, before.appeal)
  require after.pledges.size == before.pledges.size + 1
  require after.pledges[..before.pledges.size] == before.pledges
  require after.pledges[before.pledges.size].standing == :counted(next)
  require next.at == now, next.cause < before.appeal.causes.size
  require next.donor is none
    or every arrival in before.arrivals { arrival.gift.donor != next.donor }

  spec rise =
    after.tally.funds[next.cause].total().units - before.tally.funds[next.cause].total().units
  claim rise >= before.preview(next.amount, next.cause, now).units
  claim if is_unlisted(before.appeal.sponsors, next) {
    rise == before.preview(next.amount, next.cause, now).units
  }

  gifts = gifts_of(before.arrivals)
  unnamed = Gift { ..next, donor: none }
  same_members_sorted(
    after.arrivals,
    before.arrivals + [Arrival { gift: next, pledge: before.pledges.size }],
    (first, second) => comes_before(first, second),
  )
  prove gifts_of(after.arrivals) == gifts + [next]
  previews_what_is_owed(before.tally, before.appeal, gifts, unnamed)
  new_name_loses_nothing(before.appeal.sponsors, gifts, next)
  cause_rises_by_gift(before.tally, after.tally, before.appeal, gifts, next)
}

spec fn is_unlisted(sponsors: [Sponsor], next: Gift) -> Bool {
  every sponsor in sponsors {
    every offer in sponsor.offers { not is_listed(offer.scope, next) }
  }
}

proof fn new_name_loses_nothing(sponsors: [Sponsor], gifts: [Gift], next: Gift) {
  require next.donor is none or every gift in gifts { gift.donor != next.donor }

  spec unnamed = Gift { ..next, donor: none }
  claim unlocks(sponsors, gifts, next) >= unlocks(sponsors, gifts, unnamed)
  claim if is_unlisted(sponsors, next) {
    unlocks(sponsors, gifts, next) == unlocks(sponsors, gifts, unnamed)
  }

  prove every offer: Offer {
    earned(offer, gifts + [next]) >= earned(offer, gifts + [unnamed])
  }

  prove every offer: Offer {
    is_listed(offer.scope, next)
      or earned(offer, gifts + [next]) == earned(offer, gifts + [unnamed])
  }
}
