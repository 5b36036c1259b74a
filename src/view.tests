// A Session runs the view with no terminal.
import io
import sim
import system { FakeDisk }
import time { Date, TimeOfDay }
import ./keys { back_tab, backspace, clear, enter, escape, new_amount, new_pledge, tab, up }
import ./samples { Sample, appeal_date, at, gala, list_text, sponsor, supper }
import ./screens { squeezed }
import ./wall_time { WallTime }

with Fs, Disk, FileInfo, FileControl = FakeDisk.new()

type Seat { app: App, session: ui.Session }

fn Seat.of(sample: Sample, clock: Str = "20:00:07", size: (Int, Int) = (80, 24)) -> Seat {
  io.save("appeal.json", sample.appeal_text())
  io.save("pledges.csv", sample.list)
  Seat {
    app: App.new(Desk.open("appeal.json", "pledges.csv", at(clock))),
    session: ui.Session.new(size),
  }
}

// A seat at the supper, where Bank doubles the first $100.
fn Seat.new(lines: [Str], size: (Int, Int) = (80, 24)) -> Seat {
  Seat.of(supper([sponsor("Bank", [`"percent": 100, "cap": 100`])], lines), size: size)
}

fn Seat.press(edit self, keys: Str) -> tui.Frame {
  @session.send_keys(keys)
  @session.render((edit provider) => with ui.View = edit provider { show(edit @app) })
}

fn selected_words(frame: tui.Frame) -> Text { squeezed(ui.highlighted_text(frame)) }

const mixed: [Str] = [
  "19:00,Ann,5,Rof", "19:01,Bo,1250,Roof", "19:02,Cy,x,Roof", "19:03,Di,0,Roof", "21:00,Ed,7,Youth",
]

test "the list opens at its last pledge, and says which don't count" {
  var seat = Seat.new(mixed)
  expect selected_words(seat.press("p")) == "6 21:00 Ed $7 Youth waiting"
  expect selected_words(seat.press(up)) == "5 19:03 Di 0 Roof withdrawn"
  expect selected_words(seat.press(up + up)) == "3 19:01 Bo $1,250 Roof"
}

test "n goes round the pledges that need fixing" {
  var seat = Seat.new(mixed)
  expect seat.press("pn").text().contains(`doesn't count: there's no cause called "Rof"`)
  expect selected_words(seat.press("n")) == "4 19:02 Cy x Roof to fix"
}

test "every page says how many pledges are left out" {
  var seat = Seat.new(mixed)
  expect seat.press(each("", "o", "p")).text().contains("1 dated later  2 pledges to fix")
}

test "from 34 rows, the board has big figures and a third gift" {
  sample =
    gala(["19:00,Ann,100,Roof", "19:01,Bo,200,Youth", "19:02,,400,Roof", "19:03,Di,50,Youth"])
  latest: [Str] = [
    "Di gave $50 to Youth",
    "Someone gave $400 to Roof and unlocked $300",
    "Bo gave $200 to Youth and unlocked $200",
  ]
  (rows, gifts, total) = each(
    (33, latest[..2], "$1,350 raised"),
    (34, latest, "████████    ██          ██████  ██████  ██████"),
  )
  var seat = Seat.of(sample, "23:00", (80, rows))
  screen = seat.press("").text()
  expect screen.contains(total) and screen.contains("raised") == (rows == 33)
  expect screen.lines().filter(line => line.contains(" gave ")).map(line => line.trim()) == gifts
}

fn list_is(lines: [Str]) -> Bool { io.read_text("pledges.csv") == list_text(lines) }

test "a pledge takes a name, an amount and a cause's first letter" {
  var seat = Seat.new([])
  expect seat.press(new_pledge("quentin", "1,250", "y") + enter)
    .text()
    .contains("quentin gave $1,250 to Youth and unlocked $100")
  expect list_is([`20:00:07,quentin,"1,250",Youth`])
}

test "letters that fit two causes don't choose one" {
  var seat = Seat.new([])
  io.save("appeal.json", supper().appeal_text().replace("Youth", "Roof garden"))
  seat.app.desk.refresh(at("20:00"))
  expect seat.press(new_pledge("", "5", "ro") + enter)
    .text()
    .contains(`there's no cause called "ro"`)
  _ = seat.press("of{enter}")
  expect list_is(["20:00,,5,Roof"])
}

test "a pledge that's refused stays in the form, until Esc drops it" {
  var seat = Seat.new([])
  expect seat.press(new_pledge("Ann", "12,50", "r") + enter)
    .text()
    .contains(`Can't save: "12,50" isn't an amount`)
  expect not seat.press(escape).text().contains("Ann") and list_is([])
}

test "a correction keeps its time, and passes the freed match to the next gift" {
  var seat = Seat.new(["19:00,Ann,500,Roof", "19:01,Bo,80,Youth"])
  expect seat.press("p{up}{enter}{tab}{clear}50{enter}b")
    .text()
    .contains("Bo gave $80 to Youth and unlocked $50")
  expect list_is(["19:00,Ann,50,Roof", "19:01,Bo,80,Youth"])
  expect seat.press("p{enter}{tab}{tab}{tab}{clear}{enter}").text().contains(`"" isn't a time`)
}

test "a pledge that a full disk refuses can be saved later" {
  var seat = Seat.new([])
  Fs.free_bytes = 0
  expect seat.press(new_pledge("Ann", "5", "r") + enter).text().contains("Can't save: pledges.csv")
    and list_is([])
  Fs.free_bytes = 1 << 20
  _ = seat.press(enter)
  expect list_is(["20:00:07,Ann,5,Roof"])
}

// A large screen takes milliseconds to draw, so thousands of keys are too slow.
type Choices = List<u8> where it.size <= 300

test "no keys break a screen of any size" (
  choices: Choices,
  columns: u8,
  rows: u8,
  is_empty: Bool,
) {
  var seat = Seat.new(if is_empty { mixed[..0] } else { mixed }, (Int(columns), Int(rows)))
  _ = seat.press("")
  for choice in choices {
    events = seat.session.active_events()
    seat.session.send_event(events[choice % events.size])
    _ = seat.press("")
  }
}

test "what the screen promises at this second is what a pledge typed at this second gets" {
  var seat = Seat.new(["19:00,Ann,40,Roof"])
  window = `"bonus": 25, "at_total": 100, "from": "20:00:07", "until": "20:00:08"`
  io.save("appeal.json", supper([sponsor("Lee", [window])]).appeal_text())
  seat.app.desk.refresh(at("20:00:07"))
  expect seat.press("o").text().contains("$25 left, ends in 0:01")

  before = seat.press("b").text()
  expect before.contains("HOST  $100 more in gifts before 20:00:08 will win $25 from Lee.")
  expect before.contains("$100 → $125")
  expect seat.press(new_pledge("Bo", "100", "y") + enter)
    .text()
    .contains("Bo gave $100 to Youth and unlocked $25")
}

test "pressing Enter until a pledge is saved lists it once, however its saves fail" {
  var seat = Seat.new([])
  _ = seat.press(new_pledge("Ann", "5", "r"))
  _ = simulate(() => seat.press(enter))
  if seat.app.form is not none { _ = seat.press(enter) }
  expect list_is(["20:00:07,Ann,5,Roof"])
}

test "a correction doesn't erase a pledge that was run onto the same line without showing it" {
  var seat = Seat.new(["19:00,Ann,50,Roof19:01,Bo,500,Youth"])
  expect seat.press("p{enter}").text().contains("Bo, 500, Youth")
}

type Extra = Int where 0 <= it <= 12

test "whatever a correction takes out of the list was in the form" (extra: Extra, gap: Extra) {
  surplus = List.filled_by(extra, at => if at == gap { "" } else { "cell{at}x" })
  var seat = Seat.new([(["19:00", "Ann", "50", "Roof"].map(cell => "{cell}") + surplus).join(",")])
  form = seat.press("p{enter}").text()
  _ = seat.press(enter)
  expect seat.app.form is none and seat.app.desk.night.value.raised() == 100
  expect surplus.all(cell => io.read_text("pledges.csv").contains(cell) or form.contains(cell))
}

test "a correction is refused if its row has gained cells since the form was opened" {
  line = "19:00,Ann,50,Roof{each("", ",x")}"
  var seat = Seat.new([line])
  _ = seat.press("p{enter}")
  io.save("pledges.csv", list_text(["{line},Bo"]))
  expect seat.press(enter).text().contains("someone else has changed") and list_is(["{line},Bo"])
}

// Bank doubles gifts for one more second.
fn at_the_last_second() -> Seat {
  Seat.of(supper([sponsor("Bank", [`"percent": 100, "cap": 999, "until": "20:00:08"`])]))
}

test "a pledge whose cause is mended in the form keeps the match that it was in time for" {
  var seat = at_the_last_second()
  expect seat.press(new_pledge("Ann", "100", "Rof") + enter).text().contains("Can't save")
  seat.app.desk.refresh(at("20:00:11"))
  expect seat.press("{backspace}of{enter}").text().contains("$200 raised")
}

type Setback = wrong_amount | wrong_cause | full_disk | locked_list

// A locked list is tried hundreds of times in its 5 seconds, so long runs are slow.
type Setbacks = List<Setback> where it.size <= 4

test "a pledge is listed as it would have been at the first try, whatever held it up" (
  setbacks: Setbacks,
) {
  var seat = at_the_last_second()
  _ = seat.press("aAnn{enter}")
  for setback in setbacks {
    _lock = if setback is :locked_list { io.lock("pledges.csv") } else { none }
    Fs.free_bytes = if setback is :full_disk { 0 } else { 1 << 20 }
    amount = if setback is :wrong_amount { "1oo" } else { "100" }
    cause = if setback is :wrong_cause { "Rof" } else { "Roof" }
    expect seat.press("{clear}{amount}{tab}{clear}{cause}{enter}{back_tab}")
      .text()
      .contains("Can't save")
    seat.app.desk.refresh(seat.app.desk.now + 1)
  }

  Fs.free_bytes = 1 << 20
  _ = seat.press("{clear}100{tab}{clear}Roof{enter}")
  expect list_is(["20:00:07,Ann,100,Roof"])
}

test "a pledge's time isn't taken until it has an amount and a cause" {
  var seat = Seat.new([])
  _ = seat.press("aAnn{enter}100{enter}")
  seat.app.desk.refresh(at("20:05"))
  _ = seat.press("r{enter}")
  expect list_is(["20:05,Ann,100,Roof"])
}

test "a time that the form fills in is read back as that time" (date: Date, clock: TimeOfDay) {
  day = each(appeal_date, Date { ..appeal_date, day: appeal_date.day + 1 }, date)
  now = WallTime.on(day, clock)
  var seat = Seat.new([])
  seat.app.desk.refresh(now)
  _ = seat.press(new_pledge("Ann", "5", "r") + enter)
  read_back = desk.read_night("appeal.json", "pledges.csv", now)
  expect read_back.arrivals.map(arrival => arrival.gift.at) == [now]
}

test "the heading's clock has no date on the morning of the appeal" {
  var seat = Seat.new([])
  seat.app.desk.refresh(at("10:15"))
  expect squeezed(seat.press("").text().lines()[0]) == "Supper 10:15"
}

test "an amount of 0 withdraws a row that has no cause" {
  var seat = Seat.new(["19:00,Ann,500,"])
  expect selected_words(seat.press(new_amount("0") + enter)) == "2 19:00 Ann 0 withdrawn"
}

test "a new pledge of 0 still needs a cause" {
  var seat = Seat.new([])
  _ = seat.press(new_pledge("Ann", "0", "") + enter)
  expect seat.app.form is not none and list_is([])
}

test "an amount of 0 withdraws any row, whatever is wrong with it" {
  cells: [Str] = [each("19:00", "", "Total"), "Ann", each("5", "x", ""), each("Roof", "Rof", "")]
  var seat = Seat.new([cells.join(",") + each("", ",extra")])
  _ = seat.press(new_amount("0") + enter)
  expect seat.app.form is none and seat.app.desk.night.pledges[0].standing == :withdrawn
}

const with_tables = "time,donor,cause,amount,table\n"

// A night with no sponsors, on a list in any layout.
fn Seat.with_list(text: Str) -> Seat { Seat.of(supper().with_list(text)) }

test "an amount that a comma split before a blank cell is marked, until it's corrected" {
  var seat = Seat.with_list("{with_tables}19:05,Ann,Roof,{each("2,500", "1,000.50")},\n")
  before = seat.press("").text()
  expect before.contains("$0 raised") and before.contains("1 pledge to fix")

  after = seat.press(new_amount("2500") + "{enter}b").text()
  expect after.contains("$2,500 raised") and not after.contains("to fix")
}

test "a table's number isn't taken for part of an amount" {
  var seat = Seat.with_list("{with_tables}19:05,Bo,Roof,5,100\n19:06,Cy,Roof,20,7,\n")
  board = seat.press("").text()
  expect board.contains("$25 raised") and not board.contains("to fix")
}

test "the form shows both cells of a split amount, and saving it as it is confirms them" {
  var seat = Seat.with_list("{with_tables}19:05,Bo,Roof,5,100,\n")
  expect seat.press("p").text().contains("doesn't count: its amount may be 5,100, split in two.")
  expect seat.press(enter).text().contains("The amount and the next cell read: 5,100")
  expect seat.press("{enter}b").text().contains("$5 raised")
  expect io.read_text("pledges.csv") == "{with_tables}19:05,Bo,Roof,5,100\n"
}
