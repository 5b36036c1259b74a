// Why the host can say "will win".
part of chance

// These later gifts do what the chance asks. Any others may come among them.
spec fn Chance.is_met(self, offer: Offer, earlier: [Gift], later: [Gift]) -> Bool {
  match @need {
    :donors(count) =>
      covered_donors(offer.scope, earlier + later) >= covered_donors(offer.scope, earlier) + count
    :total(total) => covered_cents(@scope, later) >= total.units
  }
}

// **What the host says will win a bonus does win it.** Once the gifts that were asked for have
// come, the bonus has paid at least what was assured, whatever else was given meanwhile.
pub proof fn asked_gifts_win(
  before: Account,
  after: Account,
  sponsor: Sponsor,
  earlier: [Gift],
  later: [Gift],
  index: Size,
  asked: Chance,
  cause_count: Size,
  now: WallTime,
) {
  require before.follows(sponsor, earlier), after.follows(sponsor, earlier + later)
  require every given in later { given.at >= now }
  require index < before.offers.size, Chance.of(before, index, cause_count, now) == asked
  require asked.is_met(sponsor.offers[index], earlier, later)

  claim before.offers[index].paid == 0 and after.offers[index].paid >= asked.assured

  offer = sponsor.offers[index]

  prove earned(offer, earlier + later) == offer.cap.units

  // Only a spent cap can cut the bonus short, and the other offers can't have taken more than this.
  if after.is_spent() and not before.is_spent() {
    prove every at, progress in after.offers {
      progress.paid.units <= most_cents(before.offers[at], now)
    } by {
      if progress.offer.scope.has_expired(now) {
        expired_earns_no_more(progress.offer, earlier, later)
      }
    }
  }
}

proof fn expired_earns_no_more(offer: Offer, earlier: [Gift], later: [Gift]) {
  require every given in later { not covers(offer.scope, given) }

  claim earned(offer, earlier + later) == earned(offer, earlier)
}
