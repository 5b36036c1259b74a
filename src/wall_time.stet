// Times as the clock on the hall's wall shows them, to the second.
import time { Date, TimeOfDay }

// Seconds since 1970 on the local clock. It has no zone, so the files give the same totals on any
// computer.
pub type WallTime = distinct Int

// An appeal may run past midnight, so a time of day before this hour means the next morning.
const first_hour = 5
const hour_seconds = 3_600
const day_seconds = 24 * hour_seconds

pub fn WallTime.on(date: Date, clock: TimeOfDay) -> WallTime {
  WallTime(date.day_number() * day_seconds + clock.ms_since_midnight() / 1_000)
}

// Reads 19:30 or 19:30:05 as a time on the night of `date`. Another date may come first.
pub fn WallTime.parse(text: Str, date: Date) -> WallTime? {
  if text.cut(' ') is (day, some(rest)) {
    return WallTime.on(try Date.parse(day), try TimeOfDay.parse(rest))
  }

  clock = try TimeOfDay.parse(text)
  WallTime.on(date, clock) + WallTime(if clock.hour < first_hour { day_seconds } else { 0 })
}

// Writes the shortest text that `parse` reads as this time.
pub fn WallTime.written(self, date: Date) -> Text {
  text = @clock_text()
  if WallTime.parse(text, date) == self { text } else { @with_date() }
}

// A pledge's time needs its date if it would be the morning, since 10:15 may be a slip for 22:15.
pub fn needs_date(text: Str) -> Bool {
  TimeOfDay.parse(text) is some(clock) and first_hour <= clock.hour <= 12
}

pub fn WallTime.written_for_pledge(self, date: Date) -> Text {
  text = @written(date)
  if needs_date(text) { @with_date() } else { text }
}

pub fn WallTime.half_a_day_later(self) -> WallTime { self + WallTime(day_seconds / 2) }

pub fn WallTime.with_date(self) -> Text {
  "{time.date(Moment.from_seconds(Int(self)))} {@clock_text()}"
}

fn WallTime.clock_text(self) -> Text {
  clock = time.time_of_day(Moment.from_seconds(Int(self)))
  seconds = if clock.second == 0 { "" } else { ":{clock.second.zero_pad(2)}" }
  "{clock.hour.zero_pad(2)}:{clock.minute.zero_pad(2)}{seconds}"
}

pub fn WallTime.to_minute(self) -> WallTime { self - WallTime(Int(self).floor_mod(60)) }
