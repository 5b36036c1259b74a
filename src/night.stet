// Where the appeal stands at one moment. It follows from the offers, the list and the time alone.
part proofs/night

import ./appeal { Appeal }
import ./gift { Donors, Gift }
import ./money { Amount, Money, parse_dollars }
import ./offer { CauseId, Offer, Scope, Sponsor }
import ./pledge_list { Cells, Row }
import ./pledge_time
import ./problem { Problem }
import ./promise { covered_donors, earned, is_listed, owed, unlocks }
import ./roster { donor_key }
import ./tally { Tally, cause_rises_by_gift, previews_what_is_owed, same_gifts_give_same_totals }
import ./wall_time { WallTime }

// A pledge is `waiting` until the clock reaches its time.
pub type Standing = counted(Gift) | waiting(Gift) | withdrawn | faulty(Text)

pub data Pledge { row: Row, standing: Standing }

// A gift that has been counted, and the position of its pledge in the list.
pub data Arrival { gift: Gift, pledge: Size }

// `arrivals` are in the order that they were counted, as the tally's `unlocked` is.
pub type Night {
  pub readonly appeal: Appeal,
  pub readonly pledges: List<Pledge>,
  pub readonly arrivals: List<Arrival>,
  pub readonly tally: Tally,
  pub readonly donor_count: Size,
  pub readonly median_gift: Amount?,
}
  // **The gifts are just the pledges that count, each once,** by time and then by place in the
  // list.
  claim are_counted(@arrivals, @pledges) and are_in_order(@arrivals)
  // **The totals come from those gifts,** and from nothing else.
  claim @tally.follows(@appeal, gifts_of(@arrivals))
  claim @donor_count == covered_donors(Scope {}, gifts_of(@arrivals))
  claim is_median(@median_gift, @arrivals)

spec fn are_counted(arrivals: [Arrival], pledges: [Pledge]) -> Bool {
  (every arrival in arrivals {
    arrival.pledge < pledges.size and pledges[arrival.pledge].standing == :counted(arrival.gift)
  })
    and every index, pledge in pledges {
      if pledge.standing is :counted(_) {
        any arrival in arrivals { arrival.pledge == index }
      }
    }
}

spec fn comes_before(first: Arrival, second: Arrival) -> Bool {
  first.gift.at < second.gift.at
    or (first.gift.at == second.gift.at and first.pledge < second.pledge)
}

spec fn are_in_order(arrivals: [Arrival]) -> Bool {
  every later in 0..arrivals.size {
    every earlier in 0..later { comes_before(arrivals[earlier], arrivals[later]) }
  }
}

pub spec fn gifts_of(arrivals: [Arrival]) -> [Gift] { arrivals.map(arrival => arrival.gift) }

// No more than half of the gifts are smaller, and fewer than half are larger.
spec fn is_median(median: Amount?, arrivals: [Arrival]) -> Bool {
  middle = median else return arrivals.size == 0
  2 * arrivals.count(arrival => arrival.gift.amount < middle) <= arrivals.size
    and 2 * arrivals.count(arrival => arrival.gift.amount > middle) < arrivals.size
}

// Each pledge stands as its row does at this time.
pub spec fn Night.is_current(self, now: WallTime) -> Bool {
  every pledge in @pledges { stands_as(pledge.standing, pledge.row, @appeal, now) }
}

// A sound row counts from its time on, and no other row ever does.
spec fn stands_as(standing: Standing, row: Row, appeal: Appeal, now: WallTime) -> Bool {
  match standing {
    :counted(gift) => pledged_in(row, appeal) == gift and gift.at <= now
    :waiting(gift) => pledged_in(row, appeal) == gift and now < gift.at
    :withdrawn | :faulty(_) => pledged_in(row, appeal) is none
  }
}

spec fn pledged_in(row: Row, appeal: Appeal) -> Gift? {
  if row.overflow is not none { return none }
  if read_gift(row.cells, appeal) returns pledged { pledged } else { none }
}

pub spec fn Night.rows(self) -> [Row] { @pledges.map(pledge => pledge.row) }

pub fn Night.new(take appeal: Appeal, rows: [Row], now: WallTime) -> Night {
  claim identical(result.appeal, appeal) and result.rows() == rows and result.is_current(now)

  pledges = rows.map(row => Pledge { row, standing: standing_of(row, appeal, now) })
  arrivals = arrivals_of(pledges)
  gifts = arrivals.map(arrival => arrival.gift)
  tally = Tally.new(appeal, gifts)
  Night {
    appeal,
    pledges,
    tally,
    donor_count: count_donors(gifts),
    median_gift: median_of(arrivals),
    arrivals,
  }
}

fn arrivals_of(pledges: [Pledge]) -> List<Arrival> {
  claim are_counted(result, pledges)
  claim are_in_order(result)

  var arrivals = List<Arrival>()
  for index, pledge in pledges {
    // So far, these are the pledges that count, in the list's order.
    invariant are_counted(arrivals, pledges[..index])
    invariant every later in 0..arrivals.size {
      every earlier in 0..later { arrivals[earlier].pledge < arrivals[later].pledge }
    }

    :counted(gift) = pledge.standing else continue
    arrivals.push(Arrival { gift, pledge: index })
  }

  // The sort is stable, so gifts that have the same time stay in the list's order.
  arrivals.sort_by(arrival => arrival.gift.at)
  arrivals
}

fn count_donors(gifts: [Gift]) -> Size {
  claim result == covered_donors(Scope {}, gifts)

  var donors = Donors.new()
  for index, gift in gifts {
    invariant donors.follows(Scope {}, gifts[..index])

    donors.add(gift)
  }

  donors.count
}

fn median_of(arrivals: [Arrival]) -> Amount? {
  claim is_median(result, arrivals)

  amounts = arrivals.map(arrival => arrival.gift.amount).sorted()
  proof if amounts.size > 0 { middle_splits_sorted(amounts, amounts.size / 2) }
  amounts.get(amounts.size / 2)
}

pub fn Night.raised(self) -> Money { @tally.funds.sum(fund => fund.total()) }

// A gift as the room is told of it. `donor` is the name as it was typed.
pub data Receipt { donor: Text?, gift: Gift, unlocked: Money }

// `index` is a position in `arrivals`.
pub fn Night.receipt(self, index: Size) -> Receipt {
  require index < @arrivals.size

  claim result.gift == @arrivals[index].gift
  claim result.unlocked.units
    == unlocks(@appeal.sponsors, gifts_of(@arrivals)[..index], result.gift)

  arrival = @arrivals[index]
  donor = arrival.gift.donor.map(_ => copy @pledges[arrival.pledge].row.cells.donor)
  Receipt { donor, gift: arrival.gift, unlocked: @tally.unlocked[index] }
}

// What a gift would become with its matching money, if it came now from a new donor whom no match
// lists.
pub fn Night.preview(self, amount: Amount, cause: CauseId, now: WallTime) -> Money {
  next = Gift { at: now, donor: none, amount, cause }
  amount + @tally.would_unlock(next)
}

// Whether the same pledges would be counted at this time.
pub fn Night.holds_at(self, now: WallTime) -> Bool {
  claim every earlier: WallTime {
    if @is_current(earlier) { result == @is_current(now) }
  }

  @pledges.all(pledge => match pledge.standing {
    :counted(gift) => gift.at <= now
    :waiting(gift) => now < gift.at
    :withdrawn | :faulty(_) => true
  })
}

fn standing_of(row: Row, appeal: Appeal, now: WallTime) -> Standing {
  claim stands_as(result, row, appeal, now)

  if row.overflow is some(overflow) { return :faulty(overflow.reason()) }
  pledged = read_gift(row.cells, appeal) catch e { return :faulty(e.message) }
  gift = pledged else return :withdrawn
  if gift.at <= now { :counted(gift) } else { :waiting(gift) }
}

// Returns none for an amount of 0, which is how a pledge is withdrawn.
fn read_amount(cells: Cells) -> Amount? {
  written = parse_dollars(cells.amount)
    else fail Problem { message: "\"{cells.amount}\" isn't an amount like 1,250.50" }
  Amount.of(written)
}

pub fn is_withdrawal(cells: Cells) -> Bool {
  (read_amount(cells) is none) catch _ { false }
}

// Returns none for a withdrawal, whatever its other cells hold.
pub fn read_gift(cells: Cells, appeal: Appeal) -> Gift? {
  amount = try read_amount(cells)
  Gift {
    cause: appeal.read_cause(cells.cause),
    at: pledge_time.read(cells.time, appeal.date),
    donor: donor_key(cells.donor),
    amount,
  }
}
