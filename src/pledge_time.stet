// A pledge's time, as the list has it. Unlike an offer's, it needs its date if it would be the
// morning, since 10:15 may be a slip for 22:15. `read` has to accept whatever `written` gives.
import time { Date, TimeOfDay }
import ./problem { Problem }
import ./wall_time { WallTime }

// In these hours, a time from the 12-hour clock could put a pledge ahead of its real time. An
// earlier hour is taken as the next morning, so a slip there only makes the pledge wait.
const first_doubtful_hour = 5
const last_doubtful_hour = 12

const half_a_day = WallTime(12h.seconds())

fn needs_date(text: Str) -> Bool {
  TimeOfDay.parse(text) is some(clock) and first_doubtful_hour <= clock.hour <= last_doubtful_hour
}

// `date` is the appeal's.
pub fn read(text: Str, date: Date) -> WallTime {
  at = WallTime.read(text, date)
  if needs_date(text) {
    choices = "{(at + half_a_day).written(date)} or {at.with_date()}"
    fail Problem { message: "use the 24-hour clock or give the date, as in {choices}" }
  }

  at
}

pub fn written(at: WallTime, date: Date) -> Text {
  text = at.written(date)
  if needs_date(text) { at.with_date() } else { text }
}
