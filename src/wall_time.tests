const friday = Date { year: 2027, month: 1, day: 8 }

fn parsed(text: Str) -> WallTime { WallTime.parse(text, friday) else panic("not a time") }

test "the small hours belong to the night before" {
  expect parsed("00:15") > parsed("23:59:59")
  expect parsed("04:59:59") == parsed("2027-01-09 04:59:59")
  expect parsed("05:00") == parsed("2027-01-08 05:00")
}

test "a time is written with its date only if it's outside the night" {
  text = each("19:30", "19:30:05", "10:15", "00:15", "2027-01-08 00:15", "2027-01-09 05:00")
  expect parsed(text).written(friday) == text
}

test "an hour of one digit, a time with pm, or what isn't a time at all is refused" {
  expect WallTime.parse(each("7:30", "07:30 pm", "24:00", "", "2027-02-30 19:00"), friday) is none
}

test "any time reads back as it was written" (night: Date, date: Date, clock: TimeOfDay) {
  at = WallTime.on(each(date, night), clock)
  expect WallTime.parse(at.written(night), night) == at
}
