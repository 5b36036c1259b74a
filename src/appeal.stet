// What the treasurer sets up for the night, and the JSON file that it's read from.
import json { Json }
import scan
import time { Date }
import unicode
import ./money { Amount }
import ./offer { CauseId, DonorCount, Offer, Percent, Scope, Sponsor }
import ./problem { Problem }
import ./roster { Roster }
import ./wall_time { WallTime }

pub type Name = Text where not unicode.trim(it).is_empty(), "can't be blank"

pub data Cause { name: Name, goal: Amount }
pub type Causes = List<Cause> where it.size > 0, "needs at least one cause"

pub data Appeal { title: Name, date: Date, causes: Causes, sponsors: List<Sponsor> }

pub fn Appeal.find_cause(self, name: Str) -> CauseId? {
  key = unicode.name_key(name)
  @causes.find_where(cause => unicode.name_key(cause.name) == key)
}

data WrittenAppeal { title: Name, date: Date, causes: Causes, sponsors: List<WrittenSponsor> = [] }
WrittenAppeal is Json

data WrittenSponsor { name: Name, cap: Amount?, offers: List<WrittenOffer> }

data WrittenOffer {
  percent: Percent?,
  cap: Amount?,
  per_gift: Amount?,
  bonus: Amount?,
  at_donor: DonorCount?,
  at_total: Amount?,
  cause: Text?,
  min_gift: Amount?,
  from: Text?,
  until: Text?,
  donors: List<Text>?,
}

// An unknown field is refused, since a misspelled limit would otherwise be no limit.
pub fn Appeal.parse(text: Str) -> Appeal {
  written = json.decode_strict<WrittenAppeal>(text) catch e {
    place = if e.offset is some(at) { "line {scan.position(text, at).line}: " } else { "" }
    fail Problem { message: "{place}{e}" }
  }

  refuse_repeats("cause", written.causes.map(cause => cause.name))

  // A sponsor who was listed twice could be charged their cap twice.
  refuse_repeats("sponsor", written.sponsors.map(sponsor => sponsor.name))

  var appeal = Appeal {
    title: written.title,
    date: written.date,
    causes: written.causes,
    sponsors: [],
  }

  for sponsor in written.sponsors { appeal.sponsors.push(sponsor.resolve(appeal)) }
  appeal
}

fn refuse_repeats(noun: Str, names: [Name]) {
  var seen = Set<Text>()
  for name in names {
    if not seen.add(unicode.name_key(name)) {
      fail Problem { message: "the {noun} \"{name}\" is listed twice" }
    }
  }
}

fn WrittenSponsor.resolve(self, appeal: Appeal) -> Sponsor {
  var offers = List<Offer>()
  for index, written in @offers {
    resolved = written.resolve(appeal) catch e {
      fail Problem { message: "{@name}, offer {index + 1}: {e.message}" }
    }

    offers.push(resolved)
  }

  Sponsor { name: @name, cap: @cap, offers }
}

fn WrittenOffer.resolve(self, appeal: Appeal) -> Offer {
  if @bonus is not none and @donors is not none {
    fail Problem { message: "a bonus can't have donors" }
  }

  scope = @scope(appeal)
  match (@percent, @cap, @per_gift, @bonus, @at_donor, @at_total) {
    (some(percent), some(cap), per_gift, none, none, none) => Offer {
      reward: :share(percent, per_gift),
      cap,
      scope,
    }
    (none, none, none, some(cap), some(count), none) => Offer {
      reward: :bonus(:donors(count)),
      cap,
      scope,
    }
    (none, none, none, some(cap), none, some(total)) => Offer {
      reward: :bonus(:total(total)),
      cap,
      scope,
    }
    else => fail Problem {
      message: "it needs either percent and cap, or bonus and one of at_donor and at_total",
    }
  }
}

fn WrittenOffer.scope(self, appeal: Appeal) -> Scope {
  var scope = Scope { min_gift: @min_gift }
  if @cause is some(name) { scope.cause = appeal.read_cause(name) }
  if @from is some(text) { scope.from = WallTime.read(text, appeal.date) }
  if @until is some(text) { scope.until = WallTime.read(text, appeal.date) }
  if @donors is some(names) { scope.donors = Roster.new(names) }
  if scope.from is some(start) and scope.until is some(end) and end <= start {
    fail Problem { message: "it has to end after it starts" }
  }

  scope
}

pub fn Appeal.read_cause(self, name: Str) -> CauseId {
  @find_cause(name) else fail Problem { message: "there's no cause called \"{name}\"" }
}
