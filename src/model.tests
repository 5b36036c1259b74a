// Small generated nights, and a slow model of what sponsors owe for them. The model calls none of
// the program's rules.
import time { Date }
import ./appeal { Appeal, Cause }
import ./gift { Gift }
import ./money { Amount, Money }
import ./offer { Offer, Reward, Scope, Sponsor }
import ./pledge_list { Cells, Row }
import ./roster { Roster }
import ./wall_time { WallTime }

// The ranges are small, so that gifts tie, offers overlap and caps are reached.
pub type Cents = Int where 1 <= it <= 60
pub type Second = Int where 0 <= it <= 5
pub type Few = Int where 0 <= it <= 2

pub data SmallGift { at: Second, donor: Few?, cents: Cents, cause: Few }
pub type SmallReward = share(halves: Few, per_gift: Cents?) | donors(Second) | total(Cents)

// `listed` has one person or two, and applies only to a match.
pub data SmallOffer {
  reward: SmallReward,
  cap: Cents,
  cause: Few?,
  min_gift: Cents?,
  from: Second?,
  until: Second?,
  listed: (Few, Few)? = none,
}

pub data SmallSponsor { cap: Cents?, offers: List<SmallOffer> }

// A row of the list. Only a `sound` one ever counts.
pub type SmallRow = sound(SmallGift) | withdrawn(SmallGift) | misspelled(SmallGift)

pub const cause_names: [Str; 3] = ["Roof", "Youth", "Pantry"]

fn amount(cents: Int) -> Amount { Money.units(cents) }

// `scale` multiplies every amount.
pub fn SmallGift.full(self, scale: Int = 1) -> Gift {
  Gift {
    at: WallTime(@at),
    donor: @donor.map(n => "donor {n}"),
    amount: amount(scale * @cents),
    cause: @cause,
  }
}

fn SmallOffer.full(self, scale: Int) -> Offer {
  reward: Reward = match @reward {
    :share(halves, per_gift) =>
      :share(50 * (halves + 1), per_gift.map(cents => amount(scale * cents)))
    :donors(count) => :bonus(:donors(count + 1))
    :total(cents) => :bonus(:total(amount(2 * scale * cents)))
  }

  var scope = Scope {
    cause: @cause,
    min_gift: @min_gift.map(cents => amount(scale * cents)),
    from: @from.map(at => WallTime(at)),
    until: @until.map(at => WallTime(at)),
  }

  if reward is :share(_, _) and @listed is some((first, second)) {
    scope.donors = Roster.new(["donor {first}", "donor {second}"]) catch _ {
      panic("those are people's names")
    }
  }

  Offer { reward, cap: amount(2 * scale * @cap), scope }
}

pub fn appeal_of(small: [SmallSponsor], scale: Int = 1) -> Appeal {
  sponsors = small.map(sponsor => Sponsor {
    name: "Bank",
    cap: sponsor.cap.map(cents => amount(3 * scale * cents)),
    offers: sponsor.offers.map(offer => offer.full(scale)),
  })

  causes = cause_names.map(name => Cause { name, goal: 1 })
  Appeal { title: "Gala", date: Date { year: 1969, month: 12, day: 31 }, causes, sponsors }
}

fn SmallGift.cells(self) -> Cells {
  Cells {
    time: "00:00:0{@at}",
    donor: @donor.map(n => "donor {n}") else "",
    amount: amount(@cents).text(),
    cause: cause_names[@cause],
  }
}

pub fn rows_of(small: [SmallRow]) -> List<Row> {
  List.filled_by(small.size, index => Row {
    number: index + 2,
    cells: match small[index] {
      :sound(gift) => gift.cells()
      :withdrawn(gift) => Cells { ..gift.cells(), amount: "0" }
      :misspelled(gift) => Cells { ..gift.cells(), cause: "Rof" }
    },
  })
}

// The gifts that count by this second, in the order that they're counted.
pub fn counted(small: [SmallRow], now: Second) -> List<Gift> {
  var gifts = List<Gift>()
  for second in 0..=now {
    for row in small {
      if row is :sound(gift) and gift.at == second { gifts.push(gift.full()) }
    }
  }

  gifts
}

fn covers(scope: Scope, gift: Gift) -> Bool {
  (scope.cause else gift.cause) == gift.cause
    and (scope.min_gift else gift.amount) <= gift.amount
    and (scope.from else gift.at) <= gift.at
    and gift.at < (scope.until else (gift.at + 1))
    and (scope.donors?.names.any(name => gift.donor == name) else true)
}

fn cents_earned(offer: Offer, gifts: [Gift]) -> Int {
  covered = gifts.filter(gift => covers(offer.scope, gift))
  people =
    Set.of(covered.filter_map(gift => gift.donor)).size + covered.count(gift => gift.donor is none)
  match offer.reward {
    :share(percent, per_gift) => covered.sum(gift => {
      min(gift.amount.units * percent / 100, per_gift?.units else Int.max_value())
    })
    :bonus(:donors(count)) => if people >= count { offer.cap.units } else { 0 }
    :bonus(:total(total)) => if covered.sum(gift => gift.amount) >= total {
      offer.cap.units
    } else {
      0
    }
  }
}

// A sponsor's bill, worked out from the whole list at once.
pub fn owed(sponsor: Sponsor, gifts: [Gift]) -> Money {
  cents = sponsor.offers.sum(offer => min(cents_earned(offer, gifts), offer.cap.units))
  Money.units(min(cents, sponsor.cap?.units else cents))
}

// What a gift adds to all the bills.
pub fn unlocked_by(sponsors: [Sponsor], gifts: [Gift], index: Size) -> Money {
  sponsors.sum(sponsor => owed(sponsor, gifts[..index + 1]) - owed(sponsor, gifts[..index]))
}

// A line of a statement. `offer` and `gift` are positions.
pub data Payment { offer: Size, gift: Size, amount: Money, cut: Text? }

// The lines of all of a sponsor's offers, in the order that they're paid.
pub fn payments(sponsor: Sponsor, gifts: [Gift]) -> List<Payment> {
  var made = List<Payment>()
  for position, gift in gifts {
    for index, offer in sponsor.offers {
      var uncut = 0, limits = List<(Text, Int)>()
      if offer.reward is :share(percent, per_gift) {
        if covers(offer.scope, gift) { uncut = gift.amount.units * percent / 100 }
        if per_gift is some(most) { limits.push(("limit per gift", most.units)) }
      } else {
        uncut = cents_earned(offer, gifts[..position + 1]) - cents_earned(offer, gifts[..position])
      }

      spent = made.filter(paid => paid.offer == index).sum(paid => paid.amount.units)
      limits.push(("offer's cap", offer.cap.units - spent))
      if sponsor.cap is some(most) {
        limits.push(("sponsor's cap", most.units - made.sum(paid => paid.amount.units)))
      }

      var cents = uncut, cut: Text? = none
      for (name, most) in limits {
        if most < cents { (cents, cut) = (most, name) }
      }

      if cents > 0 or (offer.reward is :bonus(_) and uncut > 0) {
        made.push(Payment { offer: index, gift: position, amount: Money.units(cents), cut })
      }
    }
  }

  made
}
