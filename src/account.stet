// What one sponsor pays as gifts arrive. An account sees only donors' gifts, and never what any
// other sponsor has paid.
part proofs/account

import ./gift { Donors, Gift }
import ./money { Amount, Money }
import ./offer { DonorCount, Offer, Percent, Scope, Sponsor }
import ./promise { covered_cents, covered_donors, covers, earned, match_cents, owed }
import ./wall_time { WallTime }

// One offer, with the gifts that it has covered and what it has paid for them. Donors are counted
// only while a bonus is waiting for them.
pub type Progress {
  pub readonly offer: Offer,
  pub readonly given: Money = 0,
  pub readonly donors: Donors,
  pub readonly paid: Money = 0,
  pub readonly last_paid_at: WallTime? = none,
}
  // **No offer pays beyond its cap.**
  claim 0 <= @paid <= @offer.cap
  claim @given >= 0
  // **Only donors' money earns anything.** A match pays no more than its share of that, and a bonus
  // pays nothing until the donors reach its milestone.
  claim match @offer.reward {
    :share(percent, _) => @paid.units * 100 <= @given.units * percent
    :bonus(:donors(count)) => @paid == 0 or @donors.count >= count
    :bonus(:total(total)) => @paid == 0 or @given >= total
  }

pub fn Progress.unspent(self) -> Money { @offer.cap - @paid }

pub fn Progress.is_won(self) -> Bool {
  match @offer.reward {
    :share(_, _) => false
    :bonus(:donors(count)) => @donors.count >= count
    :bonus(:total(total)) => @given >= total
  }
}

// A fraction of a cent is dropped, so that a sponsor never pays more than the promised rate.
pub fn share_of(amount: Amount, percent: Percent, per_gift: Amount?) -> Money {
  share = Money.units(amount.units * percent / 100)
  if per_gift is some(most) { min(share, most) } else { share }
}

// What the offer would pay if this gift came next, were it not for its sponsor's cap.
fn Progress.due_for(self, gift: Gift) -> Money {
  claim 0 <= result <= @unspent()

  if not gift.is_in(@offer.scope) { return 0 }
  wins = match @offer.reward {
    :share(percent, per_gift) => return min(share_of(gift.amount, percent, per_gift), @unspent())
    :bonus(:donors(count)) => Int(@donors.is_new(gift)) >= count - @donors.count
    :bonus(:total(total)) => gift.amount >= total - @given
  }

  if wins { @unspent() } else { 0 }
}

// The same, for this many gifts like this one, each from a new donor.
fn Progress.due_for_each(self, gift: Gift, count: Int) -> Money {
  if not gift.is_in(@offer.scope) { return 0 }
  wins = match @offer.reward {
    :share(percent, per_gift) => {
      cents = i128(count) * share_of(gift.amount, percent, per_gift).units
      return Money.units(Int(min(cents, i128(@unspent().units))))
    }
    :bonus(:donors(wanted)) => count >= wanted - @donors.count
    :bonus(:total(total)) => i128(count) * gift.amount.units >= (total - @given).units
  }

  if wins { @unspent() } else { 0 }
}

spec fn Progress.has_counted(self, gift: Gift, before: Progress) -> Bool {
  identical(@offer, before.offer)
    and before.paid <= @paid <= before.paid + before.due_for(gift)
    and @given
      == (if covers(@offer.scope, gift) { before.given + gift.amount } else { before.given })
    and if covers(@offer.scope, gift)
        and @offer.reward is :bonus(:donors(_))
        and not before.is_won() {
          @donors.has_counted(gift, before.donors)
        } else {
          identical(@donors, before.donors)
        }
}

// The offer has counted just these gifts.
spec fn Progress.follows(self, gifts: [Gift]) -> Bool {
  @given.units == covered_cents(@offer.scope, gifts)
    and if @offer.reward is :bonus(:donors(count)) {
      if @is_won() {
        covered_donors(@offer.scope, gifts) >= count
      } else {
        @donors.follows(@offer.scope, gifts)
      }
    }
}

// Returns what the offer pays for this gift, when its sponsor has `room` left to spend.
fn Progress.add(edit self, gift: Gift, room: Money) -> Money {
  require room >= 0

  claim result == min((old self).due_for(gift), room)
  claim 0 <= result <= room and @paid == old @paid + result
  claim @has_counted(gift, old self)

  if not gift.is_in(@offer.scope) { return 0 }
  payment = min(@due_for(gift), room)
  if @offer.reward is :bonus(:donors(_)) and not @is_won() { @donors.add(gift) }
  @given += gift.amount
  @paid += payment
  if payment > 0 { @last_paid_at = gift.at }
  payment
}

pub type Account {
  pub readonly name: Text,
  pub readonly cap: Amount?,
  pub readonly offers: List<Progress>,
  pub readonly paid: Money = 0,
}
  claim @paid == @offers.sum(progress => progress.paid)
  // **No sponsor pays beyond their cap.**
  claim if @cap is some(most) { @paid <= most }

// The account holds the sponsor's own promises, and each offer has counted just these gifts. Each
// has paid all that it has earned, unless the sponsor's cap is spent.
pub spec fn Account.follows(self, sponsor: Sponsor, gifts: [Gift]) -> Bool {
  @cap == sponsor.cap and @offers.size == sponsor.offers.size and every index, progress in @offers {
    identical(progress.offer, sponsor.offers[index])
      and progress.follows(gifts)
      and progress.paid.units <= earned(progress.offer, gifts)
      and (progress.paid.units == earned(progress.offer, gifts) or @is_spent())
  }
}

pub spec fn Account.is_spent(self) -> Bool { @cap is some(most) and @paid == most }

pub fn Account.new(sponsor: Sponsor) -> Account {
  claim result.paid == 0 and result.follows(sponsor, [])

  offers = sponsor.offers.map(offer => Progress { offer, donors: Donors.new() })
  Account { name: sponsor.name, cap: sponsor.cap, offers }
}

// The most that one of the sponsor's offers can still pay.
pub fn Account.left(self, progress: Progress) -> Money {
  if @cap is some(most) { min(progress.unspent(), most - @paid) } else { progress.unspent() }
}

pub type Status = upcoming(start: WallTime) | open | won | used_up | expired

pub fn Status.is_over(self) -> Bool { self is :won | :used_up | :expired }

pub fn Account.status(self, progress: Progress, now: WallTime) -> Status {
  if progress.is_won() and progress.paid > 0 { return :won }
  if @left(progress) == 0 { return :used_up }
  if progress.offer.scope.has_expired(now) { return :expired }
  if progress.offer.scope.from is some(start) and now < start { :upcoming(start) } else { :open }
}

// Whether the offer is a bonus that's open, or still to start.
pub fn Account.is_live_bonus(self, progress: Progress, now: WallTime) -> Bool {
  progress.offer.reward is :bonus(_) and not @status(progress, now).is_over()
}

pub spec fn Account.cents_due(self, gift: Gift) -> Int {
  due = @offers.sum(progress => progress.due_for(gift).units)
  if @cap is some(most) { min(due, most.units - @paid.units) } else { due }
}

// What the sponsor would pay if this gift came next.
pub fn Account.would_pay(self, gift: Gift) -> Money {
  claim result.units == @cents_due(gift)

  due = @offers.sum(progress => progress.due_for(gift))
  if @cap is some(most) { min(due, most - @paid) } else { due }
}

// What the bonus at `index` would pay, if it were won by the last of this many gifts like this one,
// each from a new donor. Offers that are listed before it draw on that last gift first.
pub fn Account.would_win(self, index: Size, gift: Gift, count: DonorCount) -> Money {
  whole = @offers[index].unspent()
  most = @cap else return whole
  drawn = @offers[..index].sum(other => other.due_for_each(gift, count))
    + @offers[index + 1..].sum(other => other.due_for_each(gift, count - 1))
  min(max(most - @paid - drawn, 0), whole)
}

// Returns what the sponsor pays for this gift. Their offers draw on their cap in the listed order.
pub fn Account.add(edit self, gift: Gift) -> Money {
  claim result >= 0 and @paid == old @paid + result

  // **A sponsor pays what the screen said that they would.**
  claim result.units == (old self).cents_due(gift)
  claim @has_counted(gift, old self)

  // **A match that lists people pays nothing on anyone else's gift, or on an anonymous one.**
  claim every index, progress in @offers {
    if progress.offer.scope.donors is some(roster) and progress.paid != (old @offers)[index].paid {
      gift.donor is some(key) and roster.keys.has(key)
    }
  }

  before = @paid
  for index in 0..@offers.size {
    invariant @paid
      == capped(before + (old @offers)[..index].sum(progress => progress.due_for(gift)), @cap)

    room = @left(@offers[index])
    payment = @offers[index].add(gift, room)
    @paid += payment
  }

  @paid - before
}

spec fn capped(amount: Money, cap: Amount?) -> Money {
  if cap is some(most) { min(amount, most) } else { amount }
}

pub spec fn Account.has_counted(self, gift: Gift, before: Account) -> Bool {
  @cap == before.cap
    and @paid >= before.paid
    and @offers.size == before.offers.size
    and every index, progress in @offers {
      earlier = before.offers[index]
      progress.has_counted(gift, earlier)
        and (progress.paid == earlier.paid + earlier.due_for(gift) or @is_spent())
    }
}
