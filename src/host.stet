// The host's line: the nearest unclaimed bonus, and what would win it.
import ./account { Account }
import ./appeal { Appeal }
import ./money { Amount, Money, dollars }
import ./night { Night }
import ./offer { Milestone, Scope }
import ./wall_time { WallTime }
import ./wording

// Stands in for the typical gift until the first one arrives.
const assumed_gift: Amount = 50

// A bonus that can still be won, by `need` more in gifts that are in `scope`. The prize
// `may_shrink` if the sponsor's other offers could spend their cap first.
data Chance { sponsor: Text, scope: Scope, need: Milestone, prize: Money, may_shrink: Bool }

fn chance_of(sponsor: Account, index: Size, now: WallTime) -> Chance? {
  progress = sponsor.offers[index]
  :bonus(milestone) = progress.offer.reward else return none
  if sponsor.status(progress, now).is_over() { return none }

  need: Milestone = match milestone {
    :donors(count) => :donors(count - progress.donors.count)
    :total(total) => :total(total - progress.given)
  }

  demands = sponsor.offers.sum(other => if other.offer.scope.has_expired(now) {
    Money(0)
  } else {
    sponsor.left(other)
  })

  may_shrink = sponsor.cap is some(cap) and sponsor.paid + demands > cap
  Chance {
    sponsor: sponsor.name,
    scope: progress.offer.scope,
    need,
    prize: sponsor.left(progress),
    may_shrink,
  }
}

// The cents that the room would have to give, which lets donors be compared with dollars.
fn Chance.distance(self, typical: Amount) -> i128 {
  least = @scope.min_gift?.units else 0
  match @need {
    :donors(count) => i128(count) * max(typical.units, least)
    :total(total) => max(total.units, least)
  }
}

// A bonus that's open comes before any that hasn't started, and the larger prize breaks a tie.
fn nearest(current: Night, now: WallTime) -> Chance? {
  var chances = List<Chance>()
  for sponsor in current.tally.accounts {
    for index in 0..sponsor.offers.size {
      if chance_of(sponsor, index, now) is some(chance) { chances.push(chance) }
    }
  }

  typical = current.median_gift else assumed_gift
  chances.min_by(
    chance => (max(chance.scope.from else now, now), chance.distance(typical), -chance.prize)
  )
}

fn Chance.sentence(self, plan: Appeal, now: WallTime) -> Text {
  var text = ""
  if @scope.from is some(start) and now < start { text += "From {start.written(plan.date)}, " }
  text += match @need {
    :donors(count) => count.with_noun("new donor", "new donors")
    :total(total) => "{dollars(total)} more in gifts"
  }

  text += wording.conditions(@scope, plan)
  if @scope.until is some(end) { text += " before {end.written(plan.date)}" }
  "{text} will win {if @may_shrink { "up to " } else { "" }}{dollars(@prize)} from {@sponsor}."
}

pub fn line(current: Night, now: WallTime) -> Text {
  chance = nearest(current, now) else return "There's no bonus left to win."
  chance.sentence(current.appeal, now)
}
