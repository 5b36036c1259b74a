// Times as the clock on the hall's wall shows them, to the second.
import time { Date, TimeOfDay }
import ./problem { Problem }

// Seconds since 1970 on the local clock. It has no zone, so the files give the same totals on any
// computer.
pub type WallTime = distinct Int

// An appeal may run past midnight, so a time of day before this hour means the next morning.
const first_hour = 5
const day_seconds = 24h.seconds()

pub fn WallTime.on(date: Date, clock: TimeOfDay) -> WallTime {
  WallTime(date.day_number() * day_seconds + clock.ms_since_midnight() / 1_000)
}

// Reads 19:30 or 19:30:05 as a time on the night of `date`. Another date may come first.
pub fn WallTime.parse(text: Str, date: Date) -> WallTime? {
  if text.cut(' ') is (day, some(rest)) {
    return WallTime.on(try Date.parse(day), try TimeOfDay.parse(rest))
  }

  clock = try TimeOfDay.parse(text)
  WallTime.on(date, clock) + WallTime(if clock.hour < first_hour { day_seconds } else { 0 })
}

pub fn WallTime.read(text: Str, date: Date) -> WallTime {
  WallTime.parse(text, date) else fail Problem { message: "\"{text}\" isn't a time like 19:30" }
}

// Writes the shortest text that `parse` reads as this time.
pub fn WallTime.written(self, date: Date) -> Text {
  text = @clock_text()
  if WallTime.parse(text, date) == self { text } else { @with_date() }
}

pub fn WallTime.with_date(self) -> Text {
  "{time.date(Moment.from_seconds(Int(self)))} {@clock_text()}"
}

fn WallTime.clock_text(self) -> Text {
  clock = time.time_of_day(Moment.from_seconds(Int(self)))
  seconds = if clock.second == 0 { "" } else { ":{clock.second.zero_pad(2)}" }
  "{clock.hour.zero_pad(2)}:{clock.minute.zero_pad(2)}{seconds}"
}

pub fn WallTime.to_minute(self) -> WallTime { self - WallTime(Int(self).floor_mod(60)) }
