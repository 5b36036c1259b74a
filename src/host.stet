// The host's line: the nearest unclaimed bonus, and what would win it.
import ./appeal { Appeal }
import ./chance { Chance, Manner }
import ./money { Amount, dollars }
import ./night { Night }
import ./wall_time { WallTime }
import ./wording

// Stands in for the typical gift until the first one arrives.
const assumed_gift: Amount = 50

// The cents that the room would have to give, which lets donors be compared with dollars.
fn distance(chance: Chance, typical: Amount) -> i128 {
  least = chance.scope.min_gift?.units else 0
  match chance.need {
    :donors(count) => i128(count) * max(typical.units, least)
    :total(total) => max(total.units, least)
  }
}

// A bonus that's open comes before any that hasn't started, and the larger prize breaks a tie.
fn nearest(night: Night, now: WallTime) -> Chance? {
  var chances = List<Chance>()
  for account in night.tally.accounts {
    for index in 0..account.offers.size {
      if Chance.of(account, index, night.appeal.causes.size, now) is some(chance) {
        chances.push(chance)
      }
    }
  }

  typical = night.median_gift else assumed_gift
  chances.min_by(
    chance => (max(chance.scope.from else now, now), distance(chance, typical), -chance.prize)
  )
}

table gifts_in(manner: Manner) -> Str {
  :any_gifts   => "gifts"
  :one_gift    => "one gift"
  :small_gifts => "small gifts"
}

// The line says "will" only if no other gift could take all of the prize away.
fn outcome(chance: Chance) -> Text {
  prize = "{dollars(chance.prize)} from {chance.sponsor_name}"
  if chance.assured >= chance.prize { return "will win {prize}" }
  if chance.assured > 0 {
    "will win up to {prize}"
  } else {
    "could win {prize}, if their cap lasts"
  }
}

fn sentence(chance: Chance, appeal: Appeal, now: WallTime) -> Text {
  var text = ""
  if chance.scope.from is some(start) and now < start {
    text += "From {start.written(appeal.date)}, "
  }

  text += match chance.need {
    :donors(count) => count.with_noun("new donor", "new donors")
    :total(total) => "{dollars(total)} more in {gifts_in(chance.manner)}"
  }

  text += wording.conditions(chance.scope, appeal)
  if chance.scope.until is some(end) { text += " before {end.written(appeal.date)}" }
  "{text} {outcome(chance)}."
}

pub fn line(night: Night, now: WallTime) -> Text {
  if nearest(night, now) is some(chance) { return sentence(chance, night.appeal, now) }
  is_any_left = night.tally.accounts.any(account => {
    account.offers.any(progress => account.is_live_bonus(progress, now))
  })

  if is_any_left { "No bonus is within reach." } else { "There's no bonus left to win." }
}
