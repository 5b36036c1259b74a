// What sponsors owe for a whole list of gifts, in cents. The claims hold the program to these
// definitions, so they mustn't call any of its rules.
import ./gift { Gift }
import ./offer { Offer, Scope, Sponsor }

pub spec fn covers(scope: Scope, gift: Gift) -> Bool {
  (if scope.cause is some(cause) { gift.cause == cause })
    and (if scope.min_gift is some(least) { gift.amount >= least })
    and (if scope.from is some(start) { start <= gift.at })
    and (if scope.until is some(end) { gift.at < end })
    and (scope.donors is none or is_listed(scope, gift))
}

// The gift is from one of the people that the scope lists.
pub spec fn is_listed(scope: Scope, gift: Gift) -> Bool {
  scope.donors is some(roster) and gift.donor is some(key) and roster.keys.has(key)
}

pub spec fn covered_cents(scope: Scope, gifts: [Gift]) -> Int {
  gifts.sum(gift => if covers(scope, gift) { gift.amount.units } else { 0 })
}

pub spec fn has_given(name: Text, scope: Scope, gifts: [Gift]) -> Bool {
  any gift in gifts { covers(scope, gift) and gift.donor == name }
}

// Each name counts once, and each anonymous gift counts.
pub spec fn covered_donors(scope: Scope, gifts: [Gift]) -> Int {
  claim result >= 0

  last = gifts.last() else return 0
  earlier = gifts[..gifts.size - 1]
  is_repeat = last.donor is some(name) and has_given(name, scope, earlier)
  covered_donors(scope, earlier) + if covers(scope, last) and not is_repeat { 1 } else { 0 }
}

// What a match adds to one gift, before any cap.
pub spec fn match_cents(offer: Offer, gift: Gift) -> Int {
  :share(percent, per_gift) = offer.reward else return 0
  if not covers(offer.scope, gift) { return 0 }
  share = gift.amount.units * percent / 100
  if per_gift is some(most) { min(share, most.units) } else { share }
}

// What an offer pays, were it not for its sponsor's cap.
pub spec fn earned(offer: Offer, gifts: [Gift]) -> Int {
  cap = offer.cap.units
  match offer.reward {
    :share(_, _) => min(gifts.sum(gift => match_cents(offer, gift)), cap)
    :bonus(:donors(count)) => if covered_donors(offer.scope, gifts) >= count { cap } else { 0 }
    :bonus(:total(total)) => if covered_cents(offer.scope, gifts) >= total.units { cap } else { 0 }
  }
}

pub spec fn owed(sponsor: Sponsor, gifts: [Gift]) -> Int {
  cents = sponsor.offers.sum(offer => earned(offer, gifts))
  if sponsor.cap is some(most) { min(cents, most.units) } else { cents }
}

// What one more gift adds to all the sponsors' bills.
pub spec fn unlocks(sponsors: [Sponsor], earlier: [Gift], gift: Gift) -> Int {
  sponsors.sum(sponsor => owed(sponsor, earlier + [gift]) - owed(sponsor, earlier))
}

// The part of a sponsor's bill that the gifts to one cause added.
pub spec fn owed_to(cause: Int, sponsor: Sponsor, gifts: [Gift]) -> Int {
  last = gifts.last() else return 0
  earlier = gifts[..gifts.size - 1]
  owed_to(cause, sponsor, earlier)
    + if last.cause == cause { owed(sponsor, gifts) - owed(sponsor, earlier) } else { 0 }
}
