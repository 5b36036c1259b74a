// Donors, and their own money.
import ./money { Amount }
import ./offer { CauseId, Scope }
import ./promise { covered_donors, covers, has_given }
import ./wall_time { WallTime }

// `donor` is the same for all of one person's gifts, and none if the gift is anonymous.
pub data Gift { at: WallTime, donor: Text?, amount: Amount, cause: CauseId }

pub fn Gift.is_in(self, scope: Scope) -> Bool {
  claim result == covers(scope, self)

  if scope.cause is some(cause) and @cause != cause { return false }
  if scope.min_gift is some(least) and @amount < least { return false }
  if scope.donors is some(roster) and not (@donor is some(key) and roster.keys.has(key)) {
    return false
  }

  scope.has_started(@at) and not scope.has_expired(@at)
}

// Counts people. Each anonymous gift is taken to be from someone new.
pub type Donors { named: Set<Text> = Set(), pub readonly count: Size = 0 }

// These are the people whose gifts are in the scope.
pub spec fn Donors.follows(self, scope: Scope, gifts: [Gift]) -> Bool {
  @count == covered_donors(scope, gifts)
    and every name: Text { @named.has(name) == has_given(name, scope, gifts) }
}

pub fn Donors.new() -> Donors {
  claim every scope: Scope { result.follows(scope, []) }

  Donors {}
}

pub fn Donors.is_new(self, gift: Gift) -> Bool {
  not (gift.donor is some(name) and @named.has(name))
}

pub fn Donors.add(edit self, gift: Gift) {
  claim @has_counted(gift, old self)

  if gift.donor is some(name) and not @named.add(name) { return }
  @count += 1
}

pub spec fn Donors.has_counted(self, gift: Gift, before: Donors) -> Bool {
  @count == before.count + Int(before.is_new(gift)) and every name: Text {
    @named.has(name) == (before.named.has(name) or gift.donor == name)
  }
}
