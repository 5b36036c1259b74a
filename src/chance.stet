// What it would take to win a bonus, and what that would pay. The gifts that win it may also draw
// on the sponsor's other offers, and so leave less of the sponsor's cap for the bonus, or none.
part proofs/chance

import ./account { Account, Progress }
import ./gift { Gift }
import ./money { Amount, Money }
import ./offer { CauseId, DonorCount, Milestone, Offer, Scope, Sponsor }
import ./promise { covered_cents, covered_donors, covers, earned, match_cents }
import ./wall_time { WallTime }

// Smaller gifts could slip past a match by rounding down, but nobody would ask a room for them.
const small_gift: Amount = 1

// How the money toward a total has to come.
pub type Manner = any_gifts | one_gift | small_gifts

// A bonus that can still be won, by `need` more in gifts that are in `scope`. The best way of
// giving those wins `prize`. Whatever other pledges are entered, at any times, they win at least
// `assured`.
pub data Chance {
  sponsor_name: Text,
  scope: Scope,
  need: Milestone,
  manner: Manner,
  prize: Money,
  assured: Money,
}

// One way to meet a need, and what the bonus would pay for it.
data Way { cause: CauseId, manner: Manner, prize: Money }

// Returns none unless the offer is a bonus that some way of giving would win.
pub fn Chance.of(account: Account, index: Size, cause_count: Size, now: WallTime) -> Chance? {
  require index < account.offers.size

  claim if result is some(found) { found.prize > 0 and found.describes(account, index, now) }

  progress = account.offers[index]
  if account.status(progress, now).is_over() { return none }
  need = try need_of(progress)
  ways = ways_to_meet(need, account, index, cause_count, now)
  best = try ways.max_by(way => way.prize)
  if best.prize <= 0 { return none }

  var chance = Chance {
    sponsor_name: account.name,
    scope: progress.offer.scope,
    need,
    manner: :any_gifts,
    prize: best.prize,
    assured: assured_of(account, progress),
  }

  // Rule out the ways that would win nothing.
  var losing = ways.filter(way => way.prize == 0)
  if losing.any(way => way.cause == best.cause) {
    chance.manner = best.manner
    losing.retain(way => way.manner == best.manner)
  }

  if not losing.is_empty() { chance.scope.cause = best.cause }
  chance
}

// The chance asks for what the bonus still lacks, in gifts that it covers.
spec fn Chance.describes(self, account: Account, index: Int, now: WallTime) -> Bool {
  require 0 <= index < account.offers.size

  progress = account.offers[index]
  scope = progress.offer.scope
  @sponsor_name == account.name
    and not progress.is_won()
    and not scope.has_expired(now)
    and identical(@scope, Scope { ..scope, cause: scope.cause else @scope.cause })
    and @assured.units == assured_cents(account, progress)
    and match (progress.offer.reward, @need) {
      (:bonus(:donors(count)), :donors(more)) => progress.donors.count + more == count
      (:bonus(:total(total)), :total(more)) => progress.given.units + more.units == total.units
      else => false
    }
}

spec fn assured_cents(account: Account, progress: Progress) -> Int {
  whole = progress.offer.cap.units
  cap = account.cap else return whole
  others = account.offers.sum(other => other.offer.cap.units) - whole
  min(max(cap.units - others, 0), whole)
}

// Whether the offer is a bonus that hasn't ended, but that no way of giving would win at present.
pub fn is_out_of_reach(account: Account, index: Size, cause_count: Size, now: WallTime) -> Bool {
  account.is_live_bonus(account.offers[index], now)
    and Chance.of(account, index, cause_count, now) is none
}

fn need_of(progress: Progress) -> Milestone? {
  match progress.offer.reward {
    :share(_, _) => none
    :bonus(:donors(count)) => Milestone.donors(count - progress.donors.count)
    :bonus(:total(total)) => Milestone.total(total - progress.given)
  }
}

// What the sponsor's cap would leave for this offer, if all their others paid in full first. That
// includes those that have ended, since a card that's entered late can still draw on them.
fn assured_of(account: Account, progress: Progress) -> Money {
  claim result.units == assured_cents(account, progress)

  cap = account.cap else return progress.offer.cap
  shortfall = max(account.offers.sum(other => other.offer.cap) - cap, 0)
  max(progress.offer.cap - shortfall, 0)
}

// Tries each cause that the bonus covers, with gifts that come as soon as it's open, from people
// whom no match lists.
fn ways_to_meet(
  need: Milestone,
  account: Account,
  index: Size,
  cause_count: Size,
  now: WallTime,
) -> List<Way> {
  require index < account.offers.size

  claim every way in result {
    (account.offers[index].offer.scope.cause else way.cause) == way.cause
  }

  scope = account.offers[index].offer.scope
  var ways = List<Way>()
  for (manner, amount, count) in splits(need, scope.min_gift else 0.01) {
    for cause in 0..cause_count {
      next = Gift { at: max(scope.from else now, now), donor: none, amount, cause }
      if next.is_in(scope) {
        ways.push(Way { cause, manner, prize: account.would_win(index, next, count) })
      }
    }
  }

  ways
}

// The sizes and numbers of gifts that are tried. One gift escapes most of a match that has a limit
// for each gift, and small gifts escape one that has a minimum.
fn splits(need: Milestone, least: Amount) -> List<(Manner, Amount, DonorCount)> {
  match need {
    :donors(count) => [(:small_gifts, max(small_gift, least), count)]
    :total(total) => {
      small = max(min(small_gift, total), least)
      [(:one_gift, max(total, least), 1), (:small_gifts, small, total.units.ceil_div(small.units))]
    }
  }
}
