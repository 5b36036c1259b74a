// The nights that tests look at. Each has a title of its own, and all are on the same date.
import time { Date }
import ./appeal { Appeal }
import ./night { Night }
import ./pledge_list
import ./wall_time { WallTime }

pub const appeal_date = Date { year: 2027, month: 3, day: 6 }

pub fn at(clock: Str) -> WallTime {
  WallTime.parse(clock, appeal_date) else panic("that isn't a time")
}

// Each offer is given as its JSON fields.
pub fn sponsor(name: Str, offers: [Str], cap: Str = "null") -> Text {
  written = offers.map(fields => `{` + fields + `}`).join(", ")
  `{"name": "` + name + `", "cap": ` + cap + `, "offers": [` + written + "]}"
}

pub fn list_text(lines: [Str]) -> Text {
  "time,donor,amount,cause\n" + lines.map(line => "{line}\n").join("")
}

// What a night's two files hold. Its causes are Roof and Youth.
pub data Sample { title: Text, roof_goal: Int, youth_goal: Int, sponsors: List<Text>, list: Text }

pub fn Sample.appeal_text(self) -> Text {
  """
    \{
      "title": "{@title}",
      "date": "{appeal_date}",
      "causes": [\{"name": "Roof", "goal": {@roof_goal}}, \{"name": "Youth", "goal": {@youth_goal}}],
      "sponsors": [{@sponsors.join(", ")}]
    }
    """
}

pub fn Sample.night(self, clock: Str = "20:00") -> Night {
  Night.new(Appeal.parse(@appeal_text()), pledge_list.rows(@list), at(clock))
}

// For a list that has other headings.
pub fn Sample.with_list(self, list: Str) -> Sample { Sample { ..self, list } }

// The supper has small goals, and whatever sponsors a test gives it.
pub fn supper(sponsors: [Text] = [], lines: [Str] = []) -> Sample {
  Sample { title: "Supper", roof_goal: 1_000, youth_goal: 500, sponsors, list: list_text(lines) }
}

// Bank has $70 left to match, and a bonus that two more donors would win.
pub fn supper_under_way() -> Sample {
  bank = sponsor("Bank", [`"percent": 100, "cap": 100`, `"bonus": 25, "at_donor": 3`])
  supper([bank], ["19:00,Ann,30,Roof"])
}

// At the gala, Bank is the only sponsor.
pub fn gala(lines: [Str] = [], offers: [Str] = [gala_match]) -> Sample {
  Sample {
    title: "Gala",
    roof_goal: 5_000,
    youth_goal: 5_000,
    sponsors: [sponsor("Bank", offers)],
    list: list_text(lines),
  }
}

pub const gala_match = `"percent": 100, "cap": 600`

// The auction reaches every kind of limit, so the papers are tested on it.
pub fn auction(lines: [Str] = auction_lines, bank_cap: Int = 1_000) -> Sample {
  bank = sponsor(
    "Bank",
    [`"percent": 100, "cap": 800, "per_gift": 300`, `"bonus": 400, "at_donor": 3`],
    "{bank_cap}",
  )
  dental = sponsor("Dental", [
    `"percent": 50, "cap": 100, "cause": "Youth"`,
    `"bonus": 250, "at_total": 5000`,
  ])
  Sample {
    title: "Auction",
    roof_goal: 5_000,
    youth_goal: 2_000,
    sponsors: [bank, dental],
    list: list_text(lines),
  }
}

pub const auction_lines: [Str] = [
  "19:00,Ann Chen,500,Roof",
  "19:20,ann chen,100.01,Youth",
  `19:10,"Fay, Jr",250,Youth`,
  "19:30,Anon,400,Roof",
  "19:40,Bo,0,Roof",
  "19:50,,20,Youth",
]

// At the staff party, Bank matches its own people's gifts, and Dental adds half to anyone's.
pub fn staff_party(lines: [Str] = staff_lines, bank_offer: Str = staff_match()) -> Sample {
  Sample {
    title: "Staff party",
    roof_goal: 5_000,
    youth_goal: 2_000,
    sponsors: [sponsor("Bank", [bank_offer]), sponsor("Dental", [`"percent": 50, "cap": 1000`])],
    list: list_text(lines),
  }
}

pub fn staff_match(names: Str = `"Ann Chen", "Bo Reyes"`) -> Text {
  `"percent": 100, "cap": 600, "donors": [` + names + "]"
}

pub const staff_lines: [Str] = [
  "19:00,Ann Chen,200,Roof",
  "19:10,Cy Diaz,300,Roof",
  "19:20,bo  REYES,150,Youth",
  "19:30,Anon,100,Youth",
  "19:40,ann chen,400,Youth",
]

// Most tests of the rules need only the supper's Night.
pub fn night_of(sponsors: [Text], lines: [Str], clock: Str = "20:00") -> Night {
  supper(sponsors, lines).night(clock)
}
