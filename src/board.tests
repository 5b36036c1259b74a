import ./appeal { Cause }
import ./gift { Gift }
import ./model { Cents, Few, Second, SmallRow, SmallSponsor }
import ./pledge_list
import ./samples { at, night_of, sponsor }
import ./screens { squeezed }

// The view keeps a column on each side for its margins, and two rows for the heading and the keys.
const kept_by_view = (2, 2)

// Draws just the board, in the room that it has on a screen of this size.
fn drawn(
  night: Night,
  screen: (Int, Int) = (80, 24),
  elapsed: Duration = 0s,
  now: WallTime = at("20:00"),
  ask: Amount = 400,
) -> Text {
  var session = ui.Session.new((screen.0 - kept_by_view.0, screen.1 - kept_by_view.1))
  session.advance(elapsed)
  session.render((edit provider) => with ui.View = edit provider { show(night, now, ask) }).text()
}

fn under_way() -> Night {
  bank =
    sponsor("Bank", [`"percent": 100, "cap": 500, "cause": "Roof"`, `"bonus": 25, "at_donor": 4`])
  night_of([bank], ["19:00,Ann,200,Roof", "19:01,,499.99,Youth"])
}

test "the board shows the totals and the latest gifts" {
  expect drawn(under_way()).contains(
    each(
      "$899.99 raised",
      "█ $699.99 from 2 donors   ▓ $200 from sponsors",
      "40% of $1,000",
      "99% of $500",
      "Ann gave $200 to Roof and unlocked $200",
      "Someone gave $499.99 to Youth",
      "HOST  2 new donors will win $25 from Bank.",
    )
  )
}

test "each cause shows what the next gift would become" {
  expect drawn(under_way()).contains(each("$400 → $700", "$400 → $400"))
}

test "offers stand beside the thermometers, and take turns on a short screen" {
  expect drawn(under_way())
    .contains(each("Doubles gifts to Roof", "$300 left", "$25 at the 4th donor"))
  expect not drawn(under_way(), (80, 15)).contains("$25 at the 4th donor")
  expect drawn(under_way(), (80, 15), turn_time).contains("$25 at the 4th donor")
}

test "causes take turns on a narrow screen" {
  expect drawn(under_way(), (42, 24)).contains("40% of $1,000")
  expect drawn(under_way(), (42, 24), turn_time).contains("99% of $500")
}

test "a board of any size can be drawn" (columns: u8, rows: u8) {
  _ = drawn(under_way(), (Int(columns) + kept_by_view.0, Int(rows) + kept_by_view.1))
}

test "the total is in big figures where there's room" {
  expect not drawn(under_way(), (80, 42)).contains("raised")
  expect drawn(under_way(), (80, 42)).contains("████  ██████  ██████  ██████      ██████  ██████")
  expect drawn(under_way(), (47, 42)).contains("$899.99 raised")
}

test "a bonus is celebrated for a while after it's won" {
  lee = sponsor("Lee", [`"bonus": 25, "at_donor": 1`])
  expect drawn(night_of([lee], ["19:59:41,Ann,5,Roof"])).contains("BONUS WON: $25 from Lee")
  expect not drawn(night_of([lee], ["19:59:40,Ann,5,Roof", "20:00,Bo,5,Roof"])).contains("BONUS")
}

test "an offer that's over gives its place to one that can still pay" {
  bank = sponsor("Bank", [`"percent": 100, "cap": 5`, `"percent": 200, "cap": 99`])
  night = night_of([bank], ["19:00,Ann,5,Roof"])
  expect drawn(night).contains("Ran out, paid $5")
  expect drawn(night, (80, 15), each(0s, turn_time)).contains("$89 left")
}

test "a bonus that's out of reach isn't shown as money that's left" {
  bank = sponsor("Bank", [`"percent": 100, "cap": 1000`, `"bonus": 500, "at_total": 1000`], "1000")
  screen = drawn(night_of([bank], ["19:00,Ann,400,Roof"]))
  expect screen.contains(each("$600 left", "Out of reach", "HOST  No bonus is within reach."))
  expect not screen.contains("$500 left")
}

test "the next gift comes now, and from a new donor" {
  (offer, preview) = each(
    (`"percent": 100, "cap": 999, "from": "20:00", "until": "20:00:01"`, "$400 → $800"),
    (`"percent": 100, "cap": 999, "until": "20:00"`, "$400 → $400"),
    (`"percent": 100, "cap": 999, "from": "20:00:01"`, "$400 → $400"),
    (`"bonus": 25, "at_donor": 3`, "$400 → $425"),
  )
  night = night_of([sponsor("Bank", [offer])], ["19:00,Ann,5,Roof", "19:01,Bo,5,Roof"])
  expect drawn(night).count(preview) == 2
}

test "a gift is shown with its own donor and match, wherever it is in the list" {
  lines: [Str] = ["19:00,Cy,9,Rof", "19:05,Bo,80,Youth", "21:00,Di,9,Roof", "19:00,Ann,70,Roof"]
  expect drawn(night_of([sponsor("Bank", [`"percent": 100, "cap": 100`])], lines)).contains(
    each("Bo gave $80 to Youth and unlocked $30", "Ann gave $70 to Roof and unlocked $70")
  )
}

fn has_line(screen: Str, words: [Text]) -> Bool {
  screen.lines().any(line => squeezed(line).starts_with(words.join(" ")))
}

test "the board's figures agree with the model, for any list" (
  sponsors: List<SmallSponsor>,
  rows: List<SmallRow>,
  second: Second,
  cents: Cents,
) {
  (appeal, now, ask) = (model.appeal_of(sponsors), WallTime(second), Money.units(cents))
  night = Night.new(appeal, model.rows_of(rows), now)
  screen = drawn(night, (102, 26), now: now, ask: ask)

  gifts = model.counted(rows, second)
  var totals = List.filled(3, Money(0)), gift_lines = List<Text>()
  for index, gift in gifts {
    unlocked = model.unlocked_by(appeal.sponsors, gifts, index)
    totals[gift.cause] += gift.amount + unlocked
    extra: Text = if unlocked > 0 { " and unlocked {dollars(unlocked)}" } else { "" }
    gift_lines.push(
      "{gift.donor else "Someone"} gave {dollars(gift.amount)} to "
        + "{model.cause_names[gift.cause]}{extra}"
    )
  }

  previews = [0, 1, 2].map(cause => {
    next = Gift { at: now, donor: "a stranger", amount: ask, cause }
    unlocked = model.unlocked_by(appeal.sponsors, gifts + [next], gifts.size)
    "{dollars(ask)} → {dollars(ask + unlocked)}"
  })

  expect has_line(screen, ["{dollars(totals.sum())} raised"])
  expect has_line(screen, totals.map(total => dollars(total)))
  expect has_line(screen, previews)
  expect screen.lines().filter(line => line.contains(" gave ")).map(line => copy line.trim())
    == gift_lines.last_items(2).reversed()
}

// Each thermometer's tube, from the bottom up.
fn tubes(screen: Str) -> List<Text> {
  rows = screen.lines()
    .filter(line => line.contains("├"))
    .map(line => line.split_text("│").map(part => "{part.char_list()[0]}"))
  List.filled_by(rows[0].size - 1, tube => rows.reversed().map(row => row[tube + 1]).join(""))
}

test "a gift and its match raise only their own cause's thermometer, toward its own goal" {
  (pledge, roof, youth) = each(
    ("19:00,Ann,250,Roof", "██▓▓    ", "        "),
    ("19:00,Ann,250,Youth", "        ", "████▓▓▓▓"),
    ("19:00,Ann,9000,Roof", "████████", "        "),
  )
  night = night_of([sponsor("Bank", [`"percent": 100, "cap": 9999`])], [pledge])
  expect tubes(drawn(night, (80, 23))) == [roof, youth]
}

test "causes that take turns keep their own previews" {
  expect drawn(under_way(), (42, 24)).contains("$400 → $700")
  expect drawn(under_way(), (42, 24), turn_time).contains("$400 → $400")
}

test "someone who gives twice is one donor" {
  expect drawn(night_of([], ["19:00,Ann,5,Roof", "19:01,Ann,5,Youth"])).contains("from 1 donor ")
}

test "only a bonus is celebrated, and only for what it paid" {
  bank = sponsor("Bank", [`"percent": 100, "cap": 99`, `"bonus": 25, "at_donor": 1`], "30")
  expect drawn(night_of([bank], ["20:00,Ann,10,Roof"])).contains("★ BONUS WON: $20 from Bank ★")
  expect not drawn(night_of([bank], ["20:00,Ann,30,Roof"])).contains("BONUS")
}

// What the board shows in its first few turns.
fn in_all_turns(night: Night, ask: Amount) -> Text {
  List.filled_by(3, turn => drawn(night, elapsed: turn_time * turn, ask: ask)).join("\n")
}

fn three_causes(goal: Amount, offer: Str, lines: [Str]) -> Night {
  var appeal = Appeal.parse(samples.supper([sponsor("Bank", [offer])]).appeal_text())
  appeal.causes = ["Roof", "Youth", "Pantry"].map(name => Cause { name, goal })
  Night.new(appeal, pledge_list.rows(samples.list_text(lines)), at("20:00"))
}

// The pieces of a line that two spaces set apart, each with the column of its middle.
fn pieces(line: Str) -> List<(Text, Int)> {
  var found = List<(Text, Int)>(), column = 0
  for piece in line.split_text("  ") {
    width = tui.display_width(piece)
    if not piece.is_blank() { found.push((copy piece.trim(), column + width / 2)) }
    column += width + 2
  }

  found
}

// What's written between each thermometer and its total of $0, as one line.
fn labels(screen: Str) -> List<Text> {
  lines = screen.lines()
  bottom = lines.find_last_where(line => line.contains("▀█")) else panic("there's no thermometer")
  totals =
    lines.find_last_where(line => line.trim().starts_with("$0")) else panic("there's no total")
  bulbs = pieces(lines[bottom]).map(((_, middle)) => middle)
  var parts = List.filled(bulbs.size, List<Text>())
  for line in lines[bottom + 1..totals] {
    for (text, middle) in pieces(line) {
      if bulbs.find_where(bulb => (bulb - middle).abs() <= 1) is some(at) { parts[at].push(text) }
    }
  }

  parts.map(own => own.join(" "))
}

// The labels of each turn, on a screen of this size, until every cause has had one.
fn labels_in_turn(names: [Text], size: (Int, Int) = (80, 24)) -> List<List<Text>> {
  var appeal = Appeal.parse(samples.gala().appeal_text())
  appeal.causes = names.map(name => Cause { name, goal: 5_000 })
  night = Night.new(appeal, [], at("20:00"))
  var turns = List<List<Text>>()
  while turns.sum(shown => shown.size) < names.size {
    turns.push(labels(drawn(night, size, turn_time * turns.size)))
  }

  turns
}

test "long names are whole and apart at 80 by 24" {
  names: List<Text> = each(
    ["Roof", "Youth Club Summer Camp", "Youth Club Summer Trip"],
    ["Emergency Food Pantry", "Scholarship Endowment", "Youth Club Summer Camp"],
  )
  expect labels_in_turn(names) == [names]
}

test "a name of over 30 columns that has to be cut short still leaves a gap" {
  names = ["A".repeat(50), "B".repeat(50)]
  expect labels_in_turn(names, (105, 24)) == [["{"A".repeat(29)}…", "{"B".repeat(29)}…"]]
}

type NameColumns = Int where 1 <= it <= 30
data DrawnName { columns: NameColumns, spaces: List<NameColumns>, is_wide: Bool }
type DrawnNames = List<DrawnName> where 1 <= it.size <= 8

fn DrawnName.text(self, cause: Size) -> Text {
  var name = "{cause}"
  while tui.display_width(name) < @columns {
    width = tui.display_width(name)
    is_last = width + 1 == @columns
    is_space = @spaces.any(at => at == width) and not is_last and not name.ends_with(" ")
    name += if is_space { " " } else if @is_wide and not is_last { "屋" } else { "é" }
  }

  name
}

test "any name of up to 30 columns is whole under its own thermometer, from 80 by 24 up" (
  drawn_names: DrawnNames,
  more_columns: u8,
  more_rows: Few,
) {
  names = List.filled_by(drawn_names.size, cause => drawn_names[cause].text(cause))
  size = each((80, 24), (80 + Int(more_columns), 24 + 8 * more_rows))
  expect labels_in_turn(names, size).flat_map(shown => shown) == names
}

test "the largest ask, and an offer's last minutes, are shown in full" {
  night = three_causes(30_000, `"percent": 100, "cap": 2830.50, "until": "20:09:59"`, [])
  expect in_all_turns(night, 10_000).contains(each("$10,000 → $12,830.50", "9:59"))
}

test "long names wrap, and leave an offer's figures whole" {
  names = `"Maria-Theresa Featherstonehaugh-Cholmondeley", "Bartholomew\nOluwaseun Adeyemi Jr"`
  offer = samples.staff_match(names) + `, "min_gift": 250, "per_gift": 500, "until": "21:00"`
  screens = in_all_turns(three_causes(30_000, offer, []), 100)
  expect screens.contains(each("Maria-Theresa", "Jr", "$250+", "$500", "$600 left", "21:00"))
  expect not screens.contains("…")
}

test "no figure is cut short or runs into the next, whatever the amounts" (
  goal: Amount,
  given: Amount,
  ask: Amount,
  cap: Amount,
  least: Amount,
) {
  terms = `"percent": 133, "cause": "Youth", "until": "21:00", `
    + "\"cap\": {cap}, \"per_gift\": {cap}, \"min_gift\": {least}"
  night = three_causes(goal, terms, ["19:00,Ann,{given},Youth"])
  screens = in_all_turns(night, ask)
  words = screens.words().list()
  expect not screens.contains("…")
  expect words.has(dollars(goal)) and words.has("0%") and words.has("{dollars(least)}+")
  expect words.all(word => word.count("$") + word.count("%") <= 1)
  for cause in 0..3 {
    expect screens.contains("{dollars(ask)} → {dollars(night.preview(ask, cause, at("20:00")))}")
  }
}
