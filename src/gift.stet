// Donors, and their own money.
import ./money { Amount }
import ./offer { CauseId, Scope }
import ./wall_time { WallTime }

// `donor` is the same for all of one person's gifts, and none if the gift is anonymous.
pub data Gift { at: WallTime, donor: Text?, amount: Amount, cause: CauseId }

pub fn Gift.is_in(self, scope: Scope) -> Bool {
  if scope.cause is some(cause) and @cause != cause { return false }
  if scope.min_gift is some(least) and @amount < least { return false }
  scope.has_started(@at) and not scope.has_expired(@at)
}

// Counts people. Each anonymous gift is taken to be from someone new.
pub type Donors { named: Set<Text> = Set(), pub readonly count: Size = 0 }

pub fn Donors.new() -> Donors { Donors {} }

pub fn Donors.is_new(self, gift: Gift) -> Bool {
  not (gift.donor is some(name) and @named.has(name))
}

pub fn Donors.add(edit self, gift: Gift) {
  if gift.donor is some(name) and not @named.add(name) { return }
  @count += 1
}
