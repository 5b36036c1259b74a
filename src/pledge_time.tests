import ./samples { appeal_date }

test "what could be morning or evening is refused, with both ways to write it" {
  expect read("10:15", appeal_date) fails Problem {
    message: "use the 24-hour clock or give the date, as in 22:15 or 2027-03-06 10:15",
  }
}

test "any time reads back as it was written" (appeal_day: Date, day: Date, clock: TimeOfDay) {
  at = WallTime.on(each(day, appeal_day), clock)
  expect read(written(at, appeal_day), appeal_day) == at
}
