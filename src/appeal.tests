fn with_causes(causes: Str) -> Text { `{"title": "Gala", "causes": [` + causes + "]}" }

fn refusal(text: Str) -> Text {
  _ = Appeal.parse(text) catch e { return e.message }
  "accepted"
}

test "causes are read with their goals" {
  appeal = Appeal.parse(with_causes(`{"name": "Roof", "goal": 2500.50}`))
  expect appeal.causes == [Cause { name: "Roof", goal: 2_500.5 }]
}

test "a mistake in the causes is refused, with its place" {
  expect refusal(with_causes("")) == `line 1: "causes": needs at least one cause`
  expect refusal(with_causes("\n" + `{"name": "Roof", "goal": 0}`))
    .starts_with(`line 2: "causes[0].goal"`)
  expect refusal(with_causes(`{"name": " ", "goal": 1}`)).ends_with("can't be blank")
  expect refusal(with_causes(`{"name": "Roof", "goal": 1}, {"name": "roof ", "goal": 2}`))
    == `the cause "roof " is listed twice`
}
