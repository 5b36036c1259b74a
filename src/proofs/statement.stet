// Why the statements agree with the board.
part of statement

// **For each cause, the statements' amounts add up to what the board has from sponsors.**
pub proof fn statements_fill_funds(
  made: [Statement],
  totals: Tally,
  appeal: Appeal,
  gifts: [Gift],
  cause: Size,
) {
  require totals.follows(appeal, gifts), cause < appeal.causes.size
  require made.size == appeal.sponsors.size
  require every at, sponsor in appeal.sponsors {
    made[at].follows(sponsor, appeal.causes.size, gifts)
  }

  claim made.sum(one => one.by_cause[cause].units) == totals.funds[cause].matched.units

  parts_add_up(cause, appeal.sponsors, gifts, totals.unlocked)
}

proof fn parts_add_up(cause: Int, sponsors: [Sponsor], gifts: [Gift], unlocked: [Money]) {
  require unlocked.size == gifts.size
  require every at, gift in gifts { unlocked[at].units == unlocks(sponsors, gifts[..at], gift) }

  claim sponsors.sum(sponsor => owed_to(cause, sponsor, gifts))
    == unlocked_for(cause, gifts, unlocked)

  if gifts.size > 0 {
    parts_add_up(cause, sponsors, gifts[..gifts.size - 1], unlocked[..gifts.size - 1])
  }
}
