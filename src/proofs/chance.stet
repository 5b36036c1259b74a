// Why the host can say "will win".
part of chance

// The `later` gifts do what the chance asks, and `all` is those and the `earlier` ones together.
spec fn Chance.is_met(self, offer: Offer, earlier: [Gift], later: [Gift], all: [Gift]) -> Bool {
  match @need {
    :donors(count) =>
      covered_donors(offer.scope, all) >= covered_donors(offer.scope, earlier) + count
    :total(total) => covered_cents(@scope, later) >= total.units
  }
}

// **What the host says will win a bonus does win it.** Once the gifts that were asked for have
// come, the bonus has paid at least what was assured, whatever else was entered meanwhile. The
// `later` gifts may carry any times, and so be counted anywhere among the `earlier` ones.
pub proof fn asked_gifts_win(
  before: Account,
  after: Account,
  sponsor: Sponsor,
  earlier: [Gift],
  later: [Gift],
  all: [Gift],
  index: Size,
  asked: Chance,
  cause_count: Size,
  now: WallTime,
) {
  require before.follows(sponsor, earlier), after.follows(sponsor, all)
  require is_permutation(all, earlier + later)
  require index < before.offers.size
  require Chance.of(before, index, cause_count, now) is some(found) and identical(found, asked)
  require asked.is_met(sponsor.offers[index], earlier, later, all)

  claim before.offers[index].paid == 0 and after.offers[index].paid >= asked.assured

  // The milestone is reached, whatever order the gifts are counted in.
  prove earned(sponsor.offers[index], all) == sponsor.offers[index].cap.units

  // Only a spent cap can cut the bonus short, and no other offer can have taken more than its own.
  if after.is_spent() {
    prove every at, progress in after.offers { progress.paid <= before.offers[at].offer.cap }
  }
}
