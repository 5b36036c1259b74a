// What sponsors promise.
import ./money { Amount }
import ./roster { Roster }
import ./wall_time { WallTime }

// A position in the appeal's list of causes.
pub type CauseId = Size

// 100 doubles a gift.
pub type Percent = Int where 1 <= it <= 1_000_000
pub type DonorCount = Int where it >= 1

// Which gifts an offer covers. `from` is included, and `until` isn't. Only a match has `donors`.
pub data Scope {
  cause: CauseId? = none,
  min_gift: Amount? = none,
  from: WallTime? = none,
  until: WallTime? = none,
  donors: Roster? = none,
}

pub fn Scope.has_started(self, now: WallTime) -> Bool { not (@from is some(start) and now < start) }

pub fn Scope.has_expired(self, now: WallTime) -> Bool { @until is some(end) and end <= now }

// What the covered gifts have to reach to win a bonus.
pub type Milestone = donors(DonorCount) | total(Amount)

pub type Reward = share(percent: Percent, per_gift: Amount?) | bonus(Milestone)

// `cap` is the most that the offer pays, which for a bonus is the bonus itself.
pub data Offer { reward: Reward, cap: Amount, scope: Scope = Scope {} }

// `cap` is the most that the sponsor pays over all of their offers.
pub data Sponsor { name: Text, cap: Amount? = none, offers: List<Offer> }
