import ./model { SmallGift, SmallSponsor }

test "a tally agrees with the model to the cent" (
  sponsors: List<SmallSponsor>,
  small: List<SmallGift>,
) {
  appeal = model.appeal_of(sponsors)
  gifts = small.map(each => each.full())
  tally = Tally.new(appeal, gifts)
  expect tally.accounts.map(each => each.paid)
    == appeal.sponsors.map(sponsor => model.owed(sponsor, gifts))

  var funds = List.filled(3, Fund {})
  for index, gift in gifts {
    unlocked = model.unlocked_by(appeal.sponsors, gifts, index)
    expect tally.unlocked[index] == unlocked
    expect Tally.new(appeal, gifts[..index]).would_unlock(gift) == unlocked
    funds[gift.cause].given += gift.amount
    funds[gift.cause].matched += unlocked
  }

  expect tally.funds == funds
}
