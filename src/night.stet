// Where the appeal stands at one moment. It follows from the offers, the list and the time alone.
import unicode
import ./appeal { Appeal }
import ./gift { Donors, Gift }
import ./money { Amount, Money, parse_dollars }
import ./pledge_list { Cells, Row }
import ./problem { Problem }
import ./tally { Tally }
import ./wall_time { WallTime }

// A pledge is `waiting` until the clock reaches its time.
pub type Standing = counted(Gift) | waiting(Gift) | withdrawn | faulty(Text)

pub data Pledge { row: Row, standing: Standing }

// A gift that has been counted, and the position of its pledge in the list.
pub data Arrival { gift: Gift, pledge: Size }

// `arrivals` are in the order that they were counted, as the tally's `unlocked` is.
pub type Night {
  pub readonly appeal: Appeal,
  pub readonly pledges: List<Pledge>,
  pub readonly arrivals: List<Arrival>,
  pub readonly tally: Tally,
  pub readonly donor_count: Size,
  pub readonly median_gift: Amount?,
}

pub fn Night.new(take plan: Appeal, rows: [Row], now: WallTime) -> Night {
  pledges = rows.map(row => Pledge { row, standing: standing_of(row, plan, now) })
  var arrivals = List<Arrival>(), donors = Donors.new()
  for index, pledge in pledges {
    :counted(counted) = pledge.standing else continue
    arrivals.push(Arrival { gift: counted, pledge: index })
    donors.add(counted)
  }

  // The sort is stable, so gifts that have the same time stay in the list's order.
  arrivals.sort_by(arrival => arrival.gift.at)
  totals = Tally.new(plan, arrivals.map(arrival => arrival.gift))
  amounts = arrivals.map(arrival => arrival.gift.amount).sorted()
  median_gift = amounts.get(amounts.size / 2)
  Night { appeal: plan, pledges, arrivals, tally: totals, donor_count: donors.count, median_gift }
}

pub fn Night.raised(self) -> Money { @tally.funds.sum(fund => fund.total()) }

// Whether the same pledges would be counted at this time.
pub fn Night.holds_at(self, now: WallTime) -> Bool {
  @pledges.all(pledge => match pledge.standing {
    :counted(given) => given.at <= now
    :waiting(given) => now < given.at
    :withdrawn | :faulty(_) => true
  })
}

fn standing_of(row: Row, plan: Appeal, now: WallTime) -> Standing {
  if row.overflows { return :faulty("it has more cells than the first row") }
  pledged = read_gift(row.cells, plan) catch e { return :faulty(e.message) }
  given = pledged else return :withdrawn
  if given.at <= now { :counted(given) } else { :waiting(given) }
}

// Returns none for an amount of 0, which is how a pledge is withdrawn.
pub fn read_gift(cells: Cells, plan: Appeal) -> Gift? {
  written = parse_dollars(cells.amount)
    else fail Problem { message: "\"{cells.amount}\" isn't an amount like 1,250.50" }
  amount = try Amount.of(written)
  Gift {
    cause: plan.read_cause(cells.cause),
    at: plan.read_time(cells.time),
    donor: donor_key(cells.donor),
    amount,
  }
}

fn donor_key(name: Str) -> Text? {
  key = unicode.name_key(name.words().list().join(" "))
  if key is "" | "anon" | "anonymous" { none } else { key }
}
