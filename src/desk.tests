import sim
import system { FakeDisk }
import tasks
import ./model { Few }
import ./money { Money }
import ./pledge_list { Cells }
import ./samples { at, list_text, sponsor, supper }

with Fs, Disk, FileInfo, FileControl = FakeDisk.new()

fn desk_with(lines: [Str]) -> Desk {
  io.save("appeal.json", supper().appeal_text())
  io.save("pledges.csv", list_text(lines))
  Desk.open("appeal.json", "pledges.csv", at("20:00"))
}

test "an edit that keeps the list's size is noticed" {
  var desk = desk_with(["19:00,Ann,50,Roof"])
  io.save("pledges.csv", list_text(["19:00,Ann,60,Roof"]))
  desk.refresh(at("20:00"))
  expect desk.night.value.raised() == 60
}

test "an offer that's loaded late covers the gifts so far" {
  var desk = desk_with(["19:00,Ann,50,Roof"])
  io.save("appeal.json", supper([sponsor("Bank", [`"percent": 100, "cap": 99`])]).appeal_text())
  desk.refresh(at("20:00"))
  expect desk.night.value.raised() == 100
}

test "the totals follow the clock, forward and back" {
  var desk = desk_with(["20:05,Bo,7,Roof", "20:01,Ann,50,Roof"])
  for (clock, raised) in [("20:00:59", 0), ("20:01", 50), ("20:05", 57), ("20:04:59", 50)] {
    desk.refresh(at(clock))
    expect desk.night.value.raised().units == 100 * raised
  }
}

test "a list that goes missing leaves the totals up, with a warning, until it's back" {
  var desk = desk_with(["19:00,Ann,50,Roof"])
  io.remove("pledges.csv")
  desk.refresh(at("20:00"))
  expect desk.night.value.raised() == 50
    and desk.warnings == ["pledges.csv: no such file or folder"]

  io.save("pledges.csv", list_text(["19:00,Ann,50,Roof"]))
  desk.refresh(at("20:00"))
  expect desk.warnings.is_empty()
}

test "pledges are still followed while the appeal's file has a mistake" {
  var desk = desk_with([])
  io.save("appeal.json", "oops")
  io.save("pledges.csv", list_text(["19:00,Ann,50,Roof"]))
  for _ in 0..2 {
    desk.refresh(at("20:00"))
    expect desk.night.value.raised() == 50 and desk.warnings[0].starts_with("appeal.json: line 1")
  }
}

fn pledge_from(donor: Str) -> Entry {
  Entry { cells: Cells { time: "19:30", donor, amount: "10", cause: "Roof" } }
}

fn listed_donors() -> List<Text> {
  pledge_list.rows(io.read_text("pledges.csv")).map(row => row.cells.donor)
}

test "a pledge that wouldn't count is refused" {
  var desk = desk_with([]), entry = pledge_from("Bo")
  entry.cells.cause = "Rof"
  expect desk.enter(edit entry) fails Problem { message: `there's no cause called "Rof"` }
  expect listed_donors().is_empty()
}

test "a list that has gone missing isn't replaced by a list of one" {
  var desk = desk_with(["19:00,Ann,50,Roof"]), entry = pledge_from("Bo")
  io.remove("pledges.csv")
  expect desk.enter(edit entry) fails Problem { message: "pledges.csv: no such file or folder" }
  expect not io.exists("pledges.csv")
}

// A pledge of 0 is a withdrawn one.
type Cents = Int where 0 <= it <= 6_000
data Typed { minute: Few, donor: Few, cents: Cents, is_for_roof: Bool }

fn Typed.cells(self) -> Cells {
  Cells {
    time: "19:0{@minute}",
    donor: ["", "Ann", "Bo"][@donor],
    amount: Money.units(@cents).text(),
    cause: if @is_for_roof { "Roof" } else { "Youth" },
  }
}

fn Desk.type_in(edit self, typed: Typed, original: Row? = none) {
  var entry = Entry { cells: typed.cells(), original }
  @enter(edit entry)
}

test "correcting pledges gives the same night as entering them correctly" (
  pledges: List<(Typed, Typed?)>,
) {
  sample = supper([
    sponsor("Bank", [`"percent": 33, "cap": 20`, `"bonus": 15, "at_donor": 3`], "30"),
    sponsor("Lee", [`"percent": 100, "cap": 50, "cause": "Roof", "until": "19:02"`]),
    sponsor("Mill", [`"bonus": 7, "at_total": 60, "from": "19:01"`]),
  ])
  io.save("appeal.json", sample.appeal_text())

  var careful = Desk.open("appeal.json", "careful.csv", at("20:00"))
  var hasty = Desk.open("appeal.json", "hasty.csv", at("20:00"))
  for (right, mistake) in pledges {
    careful.type_in(right)
    hasty.type_in(mistake else right)
  }

  for index, (right, mistake) in reverse pledges {
    if mistake is not none { hasty.type_in(right, hasty.night.pledges[index].row) }
  }

  expect hasty.night.value == careful.night.value
}

test "a pledge is listed once, however its saves fail" {
  var desk = desk_with(["19:00,Ann,50,Roof"]), entry = pledge_from("Bo"), is_saved = false
  simulate(
    () => for _ in 0..2 {
      desk.enter(edit entry) catch _ { continue }
      is_saved = true
      break
    }
  )

  if not is_saved { desk.enter(edit entry) }
  Disk.restart(Sim.below(9))
  expect listed_donors() == ["Ann", "Bo"]
}

test "pledges that are saved at the same moment are all kept" {
  io.save("appeal.json", supper().appeal_text())
  _ = simulate(only: [], () => tasks.map_index(3, index => {
    var desk = Desk.open("appeal.json", "pledges.csv", at("20:00"))
    var entry = pledge_from("Donor {index}")
    desk.enter(edit entry)
  }))

  expect listed_donors().sorted() == ["Donor 0", "Donor 1", "Donor 2"]
}

test "a save that's tried again doesn't take over another volunteer's like pledge" {
  var mine = desk_with([]), theirs = desk_with([])
  var my_entry = pledge_from(""), their_entry = pledge_from("")
  Fs.free_bytes = 0
  expect mine.enter(edit my_entry) fails Problem { .. }
  Fs.free_bytes = 1 << 20
  theirs.enter(edit their_entry)
  mine.enter(edit my_entry)
  expect mine.night.value.raised() == 20
}

test "a pledge that another program adds during a save is kept" {
  var desk = desk_with([])
  _ = simulate(only: [], () => tasks.map_index(3, index => if index < 2 {
    var own = copy desk, entry = pledge_from(["Ann", "Cy"][index])
    own.enter(edit entry)
  } else {
    io.append_lines("pledges.csv", "19:30,Bo,10,Roof\n")
  }))

  expect listed_donors().sorted() == ["Ann", "Bo", "Cy"]
}

test "a save gives up after 5 seconds if the list stays locked" {
  var desk = desk_with([]), entry = pledge_from("Bo")
  _lock = io.lock("pledges.csv")
  start = Clock.monotonic()
  expect desk.enter(edit entry) fails Problem { message: "pledges.csv: it's busy" }
  expect (Clock.monotonic() - start).seconds() == 5 and listed_donors().is_empty()
}

test "a list that can't be locked is still saved" {
  var desk = desk_with([]), entry = pledge_from("Bo")
  FileControl.flock.answer_next(:failed(:unsupported))
  desk.enter(edit entry)
  expect listed_donors() == ["Bo"]
}

test "no pledge is saved into a list that can't be read" {
  var desk = desk_with([]), entry = pledge_from("Bo")
  damaged = concat([list_text([]), each([u8(0xe9)], [u8('"')])])
  io.save("pledges.csv", damaged)
  expect desk.enter(edit entry) fails Problem { .. }
  expect io.read("pledges.csv") == damaged
}

test "a failed save is taken to have reached a list that can't be read" {
  desk = desk_with([])
  row = Row { number: 2, cells: pledge_from("Bo").cells }
  expect not desk.may_have_listed(row)
  io.remove("pledges.csv")
  expect desk.may_have_listed(row)
}

test "a crash during a correction leaves every pledge in the list, old or corrected" {
  var desk = desk_with(["19:00,Ann,50,Roof", "19:01,Bo,5,Roof"])
  original = desk.night.pledges[0].row
  simulate(() => sim.with_crashes(() => {
    var own = copy desk, entry = Entry { cells: Cells { ..original.cells, amount: "60" }, original }
    own.enter(edit entry) catch _ {}
  }))

  Disk.restart(Sim.below(9))
  expect ["50", "60"].any(amount => {
    io.read_text("pledges.csv") == list_text(["19:00,Ann,{amount},Roof", "19:01,Bo,5,Roof"])
  })
}

// Adds a line as any program might, through a file that it has already opened.
fn add_through(list: io.File, donor: Str) {
  list.lock()
  list.add("19:30,{donor},10,Roof\n")
  list.unlock()
}

test "a program that keeps the list open can still add to it after a pledge is saved" {
  var desk = desk_with([]), entry = pledge_from("Ann")
  list = io.open_to_write("pledges.csv")
  desk.enter(edit entry)
  add_through(list, "Bo")
  expect listed_donors() == ["Ann", "Bo"]
}

fn new_or_corrected(desk: Desk, is_new: Bool) -> Entry {
  Entry { ..pledge_from("Ann"), original: if is_new { none } else { desk.night.pledges[0].row } }
}

// The save comes after 20 ms. Bo's program has the list open from the start, and the other two open
// it just to add a line, at about the time of the save.
fn add_from_elsewhere(open_for: Duration) {
  _ = tasks.map(["Bo", "Cy", "Di"], donor => {
    if donor != "Bo" { _ = tasks.sleep(20ms) }
    list = io.open_to_write("pledges.csv", durable: false)
    if donor == "Bo" { _ = tasks.sleep(open_for) }
    add_through(list, donor)
  })
}

test "every line that other programs add is kept once, whenever they opened the list" {
  (is_new, open_for) = (each(true, false), each(0s, 2s, 1m))
  var desk = desk_with(["19:00,Al,10,Roof"]), entry = new_or_corrected(desk, is_new)
  (is_saved, _) = simulate(only: [], () => {
    sim.set_max_delay(5ms)
    tasks.all(
      () => {
        _ = tasks.sleep(20ms)
        desk.enter(edit entry) catch _ { return false }
        true
      },
      () => add_from_elsewhere(open_for),
    )
  })

  own: List<Text> = if is_new { ["Al", "Ann"] } else if is_saved { ["Ann"] } else { ["Al"] }
  expect listed_donors().sorted() == own + ["Bo", "Cy", "Di"]
  expect is_saved == (is_new or open_for < 5s)
}

test "a correction is refused while another program keeps the list open" {
  var desk = desk_with(["19:00,Al,10,Roof"]), entry = new_or_corrected(desk, false)
  list = io.open_to_write("pledges.csv")
  expect desk.enter(edit entry) fails Problem {
    message: "another program has the list open, and has to close it first",
  }

  list.close()
  desk.enter(edit entry)
  expect listed_donors() == ["Ann"]
}

test "in a list that's kept open, a failed save leaves at most a part of its own line" {
  var desk = desk_with(["19:00,Ann,50,Roof"]), entry = pledge_from("Bo")
  _list = io.open_to_write("pledges.csv")
  is_saved = simulate(() => {
    desk.enter(edit entry) catch _ { return false }
    true
  })

  if is_saved { Disk.restart(Sim.below(9)) }
  (text, whole) =
    (io.read_text("pledges.csv"), list_text(["19:00,Ann,50,Roof", "19:30,Bo,10,Roof"]))
  expect text.starts_with(list_text(["19:00,Ann,50,Roof"])) and text.size <= whole.size

  // If a failed sync can't be undone, the disk may give zeros for the bytes that it lost.
  expect whole.starts_with(text.trim_chars("\x00"))
  if is_saved { expect text == whole }
}

test "a line that's added after a save starts a row of its own" {
  var desk = desk_with([]), entry = pledge_from("Ann")
  io.save("pledges.csv", "time,donor,amount,cause")
  desk.enter(edit entry)
  add_through(io.open_to_write("pledges.csv"), "Bo")
  expect listed_donors() == ["Ann", "Bo"]
}
