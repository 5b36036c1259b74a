// Why the statements agree with the board.
part of statement

// **For each cause, the statements' amounts add up to what the board has from sponsors.**
pub proof fn statements_fill_funds(
  statements: [Statement],
  tally: Tally,
  appeal: Appeal,
  gifts: [Gift],
  cause: Size,
) {
  require tally.follows(appeal, gifts), cause < appeal.causes.size
  require statements.size == appeal.sponsors.size
  require every at, sponsor in appeal.sponsors {
    statements[at].follows(sponsor, appeal.causes.size, gifts)
  }

  claim statements.sum(statement => statement.by_cause[cause].units)
    == tally.funds[cause].matched.units

  parts_add_up(cause, appeal.sponsors, gifts, tally.unlocked)
}

proof fn parts_add_up(cause: Int, sponsors: [Sponsor], gifts: [Gift], unlocked: [Money]) {
  require unlocked.size == gifts.size
  require every at, gift in gifts { unlocked[at].units == unlocks(sponsors, gifts[..at], gift) }

  claim sponsors.sum(sponsor => owed_to(cause, sponsor, gifts))
    == unlocked_for(cause, gifts, unlocked)

  if gifts.size > 0 {
    parts_add_up(cause, sponsors, gifts[..gifts.size - 1], unlocked[..gifts.size - 1])
  }
}
