// Offers, in the words that the room reads.
import ./account { Account, Progress }
import ./appeal { Appeal }
import ./money { dollars }
import ./offer { Offer, Scope }
import ./roster { Roster }
import ./wall_time { WallTime }

// A start or an end is counted down for this long.
const countdown_seconds = 600

pub fn ordinal(number: Int) -> Text {
  suffix = match (number % 100, number % 10) {
    (11..=13, _) => "th"
    (_, 1) => "st"
    (_, 2) => "nd"
    (_, 3) => "rd"
    else => "th"
  }

  "{number.with_commas()}{suffix}"
}

// The words that go after "gifts", such as " of $50+ to Roof".
pub fn conditions(scope: Scope, appeal: Appeal) -> Text {
  var text = ""
  if scope.min_gift is some(least) { text += " of {dollars(least)}+" }
  if scope.cause is some(cause) { text += " to {appeal.causes[cause].name}" }
  text
}

// How to speak of the people that a match lists. They're donors, whom a statement mustn't name.
pub type People = named | counted

fn whose(roster: Roster, people: People) -> Text {
  if people is :counted {
    return roster.names.size.with_noun("listed person", "listed people")
  }

  match roster.names {
    [only] => only
    [first, second] => "{first} or {second}"
    else => "{roster.names[0]} or {(roster.names.size - 1).with_commas()} others"
  }
}

pub fn headline(offer: Offer, appeal: Appeal, people: People) -> Text {
  var which = conditions(offer.scope, appeal)
  if offer.scope.donors is some(roster) { which += " by {whose(roster, people)}" }
  match offer.reward {
    :share(percent, per_gift) => {
      verb: Text = match percent {
        100 => "Doubles"
        200 => "Triples"
        else => "Adds {percent}% to"
      }

      limit: Text = if per_gift is some(most) { ", adding up to {dollars(most)} each" } else { "" }
      "{verb} gifts{which}{limit}"
    }
    :bonus(:donors(count)) => "{dollars(offer.cap)} at the {ordinal(count)} donor{which}"
    :bonus(:total(total)) => "{dollars(offer.cap)} at {dollars(total)} in gifts{which}"
  }
}

pub fn full_terms(offer: Offer, appeal: Appeal, people: People) -> Text {
  var text = headline(offer, appeal, people)
  if offer.scope.from is some(start) { text += ", from {start.written(appeal.date)}" }
  if offer.scope.until is some(end) { text += ", until {end.written(appeal.date)}" }
  text
}

pub fn bill(account: Account) -> Text {
  limit: Text = if account.cap is some(cap) { " of at most {dollars(cap)}" } else { "" }
  "{account.name} pays {dollars(account.paid)}{limit}"
}

pub fn status(account: Account, progress: Progress, appeal: Appeal, now: WallTime) -> Text {
  paid = dollars(progress.paid)
  match account.status(progress, now) {
    :upcoming(start) => "Starts {soon(start, appeal, now)}"
    :open => {
      left = "{dollars(account.left(progress))} left"
      if progress.offer.scope.until is some(end) {
        "{left}, ends {soon(end, appeal, now)}"
      } else {
        left
      }
    }
    :won => "Won, paid {paid}"
    :used_up => "Ran out, paid {paid}"
    :expired => "Expired, paid {paid}"
  }
}

fn soon(at: WallTime, appeal: Appeal, now: WallTime) -> Text {
  seconds = Int(at - now)
  if seconds > countdown_seconds { return "at {at.written(appeal.date)}" }
  "in {seconds / 60}:{(seconds % 60).zero_pad(2)}"
}
