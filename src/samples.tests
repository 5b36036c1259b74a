// Builds the nights that tests look at.
import time { Date }
import ./appeal { Appeal }
import ./night { Night }
import ./pledge_list
import ./wall_time { WallTime }

pub fn at(clock: Str) -> WallTime {
  WallTime.parse(clock, Date { year: 2027, month: 1, day: 8 }) else panic("that isn't a time")
}

// Each offer is given as its JSON fields.
pub fn sponsor(name: Str, offers: [Str], cap: Str = "null") -> Text {
  written = offers.map(fields => `{` + fields + `}`).join(", ")
  `{"name": "` + name + `", "cap": ` + cap + `, "offers": [` + written + "]}"
}

pub fn appeal_text(sponsors: [Text]) -> Text {
  causes = `[{"name": "Roof", "goal": 1000}, {"name": "Youth", "goal": 500}]`
  `{"title": "Gala", "date": "2027-01-08", "causes": `
    + causes
    + `, "sponsors": [`
    + sponsors.join(", ")
    + "]}"
}

pub fn list_text(lines: [Str]) -> Text {
  "time,donor,amount,cause\n" + lines.map(line => "{line}\n").join("")
}

pub fn night_of(sponsors: [Text], lines: [Str], clock: Str = "20:00") -> Night {
  Night.new(Appeal.parse(appeal_text(sponsors)), pledge_list.rows(list_text(lines)), at(clock))
}

// The night that the papers are tested on.
pub fn gala_text(bank_cap: Int = 1_000) -> Text {
  bank = sponsor(
    "Bank",
    [`"percent": 100, "cap": 800, "per_gift": 300`, `"bonus": 400, "at_donor": 3`],
    "{bank_cap}",
  )
  dental = sponsor("Dental", [
    `"percent": 50, "cap": 100, "cause": "Youth"`,
    `"bonus": 250, "at_total": 5000`,
  ])
  gala_with(bank, dental)
}

fn gala_with(bank: Str, dental: Str) -> Text {
  causes = `[{"name": "Roof", "goal": 5000}, {"name": "Youth", "goal": 2000}]`
  `{"title": "Gala", "date": "2027-03-06", "causes": `
    + causes
    + `, "sponsors": [`
    + "{bank}, {dental}]}"
}

pub const gala_lines: [Str] = [
  "19:00,Ann Chen,500,Roof",
  "19:20,ann chen,100.01,Youth",
  `19:10,"Fay, Jr",250,Youth`,
  "19:30,Anon,400,Roof",
  "19:40,Bo,0,Roof",
  "19:50,,20,Youth",
]

pub fn gala(lines: [Str] = gala_lines, bank_cap: Int = 1_000) -> Night {
  rows = pledge_list.rows(list_text(lines))
  Night.new(Appeal.parse(gala_text(bank_cap)), rows, at("2027-03-06 22:00"))
}

// Bank's offer on the night that's used to test a match for a sponsor's own people.
pub fn staff_match(names: Str = `"Ann Chen", "Bo Reyes"`) -> Text {
  `"percent": 100, "cap": 600, "donors": [` + names + "]"
}

pub fn staff_gala_text(bank_offer: Str) -> Text {
  gala_with(sponsor("Bank", [bank_offer]), sponsor("Dental", [`"percent": 50, "cap": 1000`]))
}

pub const staff_lines: [Str] = [
  "19:00,Ann Chen,200,Roof",
  "19:10,Cy Diaz,300,Roof",
  "19:20,bo  REYES,150,Youth",
  "19:30,Anon,100,Youth",
  "19:40,ann chen,400,Youth",
]

// A night on which Bank's one offer doubles gifts up to $600. `limits` has more of its JSON fields.
pub fn plain_gala_text(limits: Str = "") -> Text {
  causes = `[{"name": "Roof", "goal": 5000}, {"name": "Youth", "goal": 5000}]`
  bank = sponsor("Bank", [`"percent": 100, "cap": 600` + limits])
  `{"title": "Gala", "date": "2027-03-06", "causes": ` + causes + `, "sponsors": [` + "{bank}]}"
}
