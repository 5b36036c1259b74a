// A statement in the words that its sponsor reads. It leaves the charity, so it must name no donor
// and no other sponsor.
import printf
import ./account { Progress }
import ./money { dollars }
import ./night { Night }
import ./statement { Line, Statement }
import ./wording

// The statement has to be for the gifts of this night.
pub fn text(statement: Statement, night: Night) -> Text {
  appeal = night.appeal
  var letter = ""
  add_line(edit letter, appeal.title)
  add_line(edit letter, "{appeal.date}")
  add_line(edit letter, "")
  add_line(edit letter, wording.bill(statement.account))
  for cause, part in statement.by_cause {
    if part > 0 {
      add_line(edit letter, "  {dollars(part)} to {appeal.causes[cause].name}")
    }
  }

  for index, item in statement.items {
    progress = statement.account.offers[index]
    terms = wording.full_terms(progress.offer, appeal, :counted)
    add_line(edit letter, "")
    add_line(edit letter, "{terms}: paid {dollars(item.paid)}")
    for line in item.lines { add_line(edit letter, "  {payment(line, night)}") }
    if how_far(progress) is some(reached) { add_line(edit letter, "  Not reached: {reached}") }
  }

  letter
}

// A name in the appeal may have a line break, or a code that a terminal would act on.
fn add_line(edit letter: Text, line: Str) {
  letter.add(printf.replace_control_chars(line))
  letter.push('\n')
}

fn payment(line: Line, night: Night) -> Text {
  arrival = night.arrivals[line.gift]
  row = night.pledges[arrival.pledge].row.number
  gift = arrival.gift
  cause = night.appeal.causes[gift.cause].name
  reason: Text = if line.cut is some(cut) { " ({cut.words})" } else { "" }
  "Row {row}, {gift.at.with_date()}, {cause}, gift of {dollars(gift.amount)}: "
    + "paid {dollars(line.paid)}{reason}"
}

// Returns none unless the offer is a bonus that wasn't reached.
fn how_far(progress: Progress) -> Text? {
  if progress.is_won() { return none }
  match progress.offer.reward {
    :share(_, _) => none
    :bonus(:donors(count)) =>
      "{progress.donors.count.with_commas()} of {count.with_noun("donor", "donors")}"
    :bonus(:total(total)) => "{dollars(progress.given)} of {dollars(total)}"
  }
}
