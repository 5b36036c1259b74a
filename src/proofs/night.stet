// Lemmas about the order of a night's gifts.
part of night

proof fn middle_splits_sorted(amounts: [Amount], middle: Int) {
  require 0 <= middle < amounts.size
  require every later in 0..amounts.size {
    every earlier in 0..later { amounts[earlier] <= amounts[later] }
  }

  claim amounts.count(amount => amount < amounts[middle]) <= middle
  claim amounts.count(amount => amount > amounts[middle]) < amounts.size - middle

  prove amounts[middle..].count(amount => amount < amounts[middle]) == 0
  prove amounts[..middle + 1].count(amount => amount > amounts[middle]) == 0
}
