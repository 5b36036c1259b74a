// Builds the nights that tests look at.
import time { Date }
import ./appeal { Appeal }
import ./night { Night }
import ./pledge_list
import ./wall_time { WallTime }

pub fn at(clock: Str) -> WallTime {
  WallTime.parse(clock, Date { year: 2027, month: 1, day: 8 }) else panic("that isn't a time")
}

// Each offer is given as its JSON fields.
pub fn sponsor(name: Str, offers: [Str], cap: Str = "null") -> Text {
  written = offers.map(fields => `{` + fields + `}`).join(", ")
  `{"name": "` + name + `", "cap": ` + cap + `, "offers": [` + written + "]}"
}

pub fn appeal_text(sponsors: [Text]) -> Text {
  causes = `[{"name": "Roof", "goal": 1000}, {"name": "Youth", "goal": 500}]`
  `{"title": "Gala", "date": "2027-01-08", "causes": `
    + causes
    + `, "sponsors": [`
    + sponsors.join(", ")
    + "]}"
}

pub fn list_text(lines: [Str]) -> Text {
  "time,donor,amount,cause\n" + lines.map(line => "{line}\n").join("")
}

pub fn night_of(sponsors: [Text], lines: [Str], clock: Str = "20:00") -> Night {
  Night.new(Appeal.parse(appeal_text(sponsors)), pledge_list.rows(list_text(lines)), at(clock))
}
