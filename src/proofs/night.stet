// Lemmas about the order of a night's gifts.
part of night

proof fn middle_splits_sorted(amounts: [Amount], middle: Int) {
  require 0 <= middle < amounts.size
  require every later in 0..amounts.size {
    every earlier in 0..later { amounts[earlier] <= amounts[later] }
  }

  claim amounts.count(amount => amount < amounts[middle]) <= middle
  claim amounts.count(amount => amount > amounts[middle]) < amounts.size - middle

  prove amounts[middle..].count(amount => amount < amounts[middle]) == 0
  prove amounts[..middle + 1].count(amount => amount > amounts[middle]) == 0
}

// **Correcting a pledge gives the same totals as entering it correctly.** Two nights whose lists
// read the same have the same totals, however each came about.
pub proof fn corrections_leave_no_trace(corrected: Night, careful: Night, now: WallTime) {
  require corrected.appeal == careful.appeal
  require corrected.is_current(now), careful.is_current(now)
  require corrected.pledges.size == careful.pledges.size
  require every index, pledge in corrected.pledges {
    pledged_in(pledge.row, corrected.appeal)
      == pledged_in(careful.pledges[index].row, careful.appeal)
  }

  claim corrected.arrivals == careful.arrivals
  claim corrected.tally.has_totals_of(careful.tally)

  same_members_sorted(
    corrected.arrivals,
    careful.arrivals,
    (first, second) => comes_before(first, second),
  )
  same_gifts_give_same_totals(
    corrected.tally,
    careful.tally,
    careful.appeal,
    gifts_of(careful.arrivals),
  )
}
