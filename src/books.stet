// The two tables for the charity's books.
import csv
import ./money { Money }
import ./night { Night, gifts_of }
import ./offer { Scope }
import ./promise { covered_donors, has_given }
import ./tally { cents_for }

// `name` is spelled as on the donor's first gift, and `given` has their own money for each cause.
data Donor { name: Text, rows: List<Size>, given: List<Money> }

// The donors are in the order of their first gifts.
fn donors_of(night: Night) -> List<Donor> {
  // **The donors are as many as the board counts, and hold just what each cause was given.**
  claim result.size == night.donor_count
  claim every donor in result { donor.given.size == night.appeal.causes.size }
  claim every cause, fund in night.tally.funds {
    result.sum(donor => donor.given[cause]) == fund.given
  }

  spec gifts = gifts_of(night.arrivals)
  var donors = List<Donor>(), places = Map<Text, Size>()
  for position, arrival in night.arrivals {
    invariant donors.size == covered_donors(Scope {}, gifts[..position])
    invariant every key: Text {
      places.has(key) == has_given(key, Scope {}, gifts[..position])
    }

    invariant every _, place in places { place < donors.size }
    invariant every donor in donors { donor.given.size == night.appeal.causes.size }
    invariant every cause in 0..night.appeal.causes.size {
      donors.sum(donor => donor.given[cause].units) == cents_for(cause, gifts[..position])
    }

    gift = arrival.gift
    row = night.pledges[arrival.pledge].row
    place: Size = if gift.donor is some(key) {
      places.get_or_insert(key, donors.size)
    } else {
      donors.size
    }

    if place == donors.size {
      name: Text = if gift.donor is none { "Anonymous" } else { row.cells.donor }
      donors.push(Donor { name, rows: [], given: List.filled(night.appeal.causes.size, Money(0)) })
    }

    donors[place].rows.push(row.number)
    donors[place].given[gift.cause] += gift.amount
  }

  donors
}

pub fn causes_table(night: Night) -> Text {
  var sheet = start_table(["cause", "goal", "given", "sponsored", "raised"])
  for index, cause in night.appeal.causes {
    fund = night.tally.funds[index]
    sheet.write_cell(cause.name)
    end_row(edit sheet, [cause.goal, fund.given, fund.matched, fund.total()])
  }

  finish_table(edit sheet)
}

pub fn donors_table(night: Night) -> Text {
  var headings: List<Text> = ["donor", "rows", "total"]
  for cause in night.appeal.causes { headings.push(cause.name) }
  var sheet = start_table(headings)
  for donor in donors_of(night) {
    sheet.write_cell(donor.name)
    sheet.write_cell(donor.rows.sorted().map(number => "{number}").join(" "))
    end_row(edit sheet, [donor.given.sum()] + donor.given)
  }

  finish_table(edit sheet)
}

fn start_table(headings: [Text]) -> csv.Writer {
  var sheet = csv.Writer.for_people(',', line_ending: :lf)
  sheet.write_row(headings)
  sheet
}

fn end_row(edit sheet: csv.Writer, amounts: [Money]) {
  for amount in amounts { sheet.write_cell(amount.text()) }
  sheet.end_row()
}

// A spreadsheet needs a byte-order mark to read accented names. Other tables go without, since some
// programs take the mark for part of the first heading.
fn finish_table(edit sheet: csv.Writer) -> Text {
  text = sheet.take_text()
  if text.is_ascii() { text } else { "\u{feff}{text}" }
}
