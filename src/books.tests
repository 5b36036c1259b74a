import ./model { SmallRow, SmallSponsor, appeal_of, cause_names, rows_of }
import ./samples { auction }
import ./wall_time { WallTime }

test "the causes' table has what was given and sponsored for each" {
  expect causes_table(auction().night()).lines() == [
    "cause,goal,given,sponsored,raised",
    "Roof,5000.00,900.00,649.99,1549.99",
    "Youth,2000.00,370.01,450.01,820.02",
  ]
}

test "the donors' table has a row for each person, and for each anonymous gift" {
  expect donors_table(auction().night()).lines() == [
    "donor,rows,total,Roof,Youth",
    "Ann Chen,2 3,600.01,500.00,100.01",
    `"Fay, Jr",4,250.00,0.00,250.00`,
    "Anonymous,5,400.00,400.00,0.00",
    "Anonymous,7,20.00,0.00,20.00",
  ]
}

test "with no pledges, there are no donors and the causes have nothing" {
  expect donors_table(auction([]).night()) == "donor,rows,total,Roof,Youth\n"
  expect causes_table(auction([]).night()).lines()[1] == "Roof,5000.00,0.00,0.00,0.00"
}

test "a donor's place and spelling are from their earliest gift that counts" {
  night = auction([
    "18:00,bo li,0,Roof",
    "19:30,BO LI,1,Roof",
    "19:20,Ann,2,Roof",
    "19:10,Bo Li,4,Roof",
  ]).night()
  expect donors_table(night).lines()[1..] == ["Bo Li,3 5,5.00,5.00,0.00", "Ann,4,2.00,2.00,0.00"]
}

test "a spreadsheet can read an accented name, and won't run one as a formula" {
  expect donors_table(auction(["19:00,Zoë,1,Roof"]).night())
    == "\u{feff}donor,rows,total,Roof,Youth\nZoë,2,1.00,1.00,0.00\n"
  expect csv.rows(donors_table(auction(["19:00,=1+1,1,Roof"]).night()), ',')[1][0] == "'=1+1"
}

// The cells of the donors' table, worked out from the list alone.
fn expected_donors(small: [SmallRow]) -> List<List<Text>> {
  sound = List
    .filled_by(small.size, index => (index + 2, small[index]))
    .filter_map(((number, row)) => if row is :sound(gift) { some((number, gift)) } else { none })
  var expected = List<List<Text>>()
  for (number, first) in sound.sorted_by(((_, gift)) => gift.at) {
    own = sound.filter(((other, gift)) => {
      other == number or (first.donor is not none and gift.donor == first.donor)
    })

    name: Text = first.donor.map(n => "donor {n}") else "Anonymous"
    var cells: List<Text> = [name, own.map(((other, _)) => "{other}").join(" ")]
    cells.push(Money.units(own.sum(((_, gift)) => Int(gift.cents))).text())
    for cause in 0..cause_names.size {
      cents = own.sum(((_, gift)) => if gift.cause == cause { Int(gift.cents) } else { 0 })
      cells.push(Money.units(cents).text())
    }

    expected.push_unique(cells)
  }

  expected
}

test "the tables agree with the list, with each other and with the board" (
  sponsors: List<SmallSponsor>,
  small: List<SmallRow>,
) {
  night = Night.new(appeal_of(sponsors), rows_of(small), WallTime(5))
  donors = copy csv.rows(donors_table(night), ',')[1..]
  expect donors == expected_donors(small) and donors.size == night.donor_count

  causes = csv.rows(causes_table(night), ',')
  gifts = model.counted(small, 5)
  for cause, name in cause_names {
    given = donors.sum(cells => Money.read(cells[3 + cause]) else panic("it isn't an amount"))
    sponsored = night.appeal.sponsors
      .flat_map(sponsor => model.payments(sponsor, gifts))
      .filter(paid => gifts[paid.gift].cause == cause)
      .sum(paid => paid.amount)
    expect causes[1 + cause].join(",") == "{name},1.00,{given},{sponsored},{given + sponsored}"
    expect given + sponsored == night.tally.funds[cause].total()
  }
}
