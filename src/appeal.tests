fn with_causes(causes: Str) -> Text {
  `{"title": "Gala", "date": "2027-01-08", "causes": [` + causes + "]}"
}

fn refusal(text: Str) -> Text {
  _ = Appeal.parse(text) catch e { return e.message }
  "accepted"
}

test "causes are read with their goals" {
  appeal = Appeal.parse(with_causes(`{"name": "Roof", "goal": 2500.50}`))
  expect appeal.causes == [Cause { name: "Roof", goal: 2_500.5 }]
}

test "a mistake in the causes is refused, with its place" {
  expect refusal(with_causes("")) == `line 1: "causes": needs at least one cause`
  expect refusal(with_causes("\n" + `{"name": "Roof", "goal": 0}`))
    .starts_with(`line 2: "causes[0].goal"`)
  expect refusal(with_causes(`{"name": " ", "goal": 1}`)).ends_with("can't be blank")
  expect refusal(with_causes(`{"name": "Roof", "goal": 1}, {"name": "roof ", "goal": 2}`))
    == `the cause "roof " is listed twice`
}

fn with_sponsors(sponsors: Str) -> Text {
  causes = `{"name": "Roof", "goal": 100}, {"name": "Youth", "goal": 100}`
  with_causes(causes + `], "sponsors": [` + sponsors)
}

fn with_offer(fields: Str) -> Text {
  with_sponsors(`{"name": "Bank", "offers": [{` + fields + "}]}")
}

fn offer_of(fields: Str) -> Offer { Appeal.parse(with_offer(fields)).sponsors[0].offers[0] }

test "each kind of offer is read" {
  expect offer_of(`"percent": 50, "cap": 900, "per_gift": 25`)
    == Offer { reward: :share(50, 25), cap: 900 }
  expect offer_of(`"bonus": 500, "at_donor": 100`)
    == Offer { reward: :bonus(:donors(100)), cap: 500 }
  expect offer_of(`"bonus": 500, "at_total": 80`) == Offer { reward: :bonus(:total(80)), cap: 500 }
}

test "an offer may be limited to a cause, a size of gift and a time" {
  limits = `"cause": "youth", "min_gift": 20, "from": "23:00", "until": "00:30"`
  expect offer_of(`"percent": 100, "cap": 9, ` + limits).scope == Scope {
    cause: 1,
    min_gift: 20,
    from: WallTime(1_799_449_200),
    until: WallTime(1_799_454_600),
  }
}

test "a match may list its donors" {
  expect offer_of(`"percent": 100, "cap": 9, "donors": ["Bo", "Ann", "BO"]`).scope.donors?.names
    == ["Bo", "Ann"]
  expect offer_of(`"percent": 100, "cap": 9, "donors": null`).scope == Scope {}
}

test "a sponsor's own cap is read" {
  appeal = Appeal.parse(with_sponsors(`{"name": "Bank", "cap": 70, "offers": []}`))
  expect appeal.sponsors == [Sponsor { name: "Bank", cap: 70, offers: [] }]
}

test "an offer that isn't plainly one kind is refused" {
  fields = each(
    `"percent": 100`,
    `"bonus": 5`,
    `"bonus": 5, "at_donor": 2, "at_total": 9`,
    `"bonus": 5, "at_donor": 2, "cap": 3`,
    `"percent": 100, "cap": 9, "at_donor": 2`,
  )
  expect refusal(with_offer(fields)).starts_with("Bank, offer 1: it needs either")
}

test "a limit that can't be understood is refused, and not ignored" {
  (limit, reason) = each(
    (`"cause": "Rof"`, `there's no cause called "Rof"`),
    (`"until": "9pm"`, `"9pm" isn't a time like 19:30`),
    (`"from": "20:00", "until": "20:00"`, "it has to end after it starts"),
    (`"untill": "20:00"`, "untill"),
    (`"min_gift": 0.001`, "min_gift"),
  )
  expect refusal(with_offer(`"percent": 100, "cap": 9, ` + limit)).contains(reason)
}

test "a sponsor can't be listed twice" {
  expect refusal(with_sponsors(`{"name": "Bank", "offers": []}, {"name": "BANK", "offers": []}`))
    == `the sponsor "BANK" is listed twice`
}
