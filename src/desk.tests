import system { FakeDisk }
import ./samples { appeal_text, at, list_text, sponsor }

with Fs, Disk, FileInfo, FileControl = FakeDisk.new()

fn desk_with(lines: [Str]) -> Desk {
  io.save("appeal.json", appeal_text([]))
  io.save("pledges.csv", list_text(lines))
  Desk.open("appeal.json", "pledges.csv", at("20:00"))
}

test "an edit that keeps the list's size is noticed" {
  var desk = desk_with(["19:00,Ann,50,Roof"])
  io.save("pledges.csv", list_text(["19:00,Ann,60,Roof"]))
  desk.refresh(at("20:00"))
  expect desk.night.value.raised() == 60
}

test "an offer that's loaded late covers the gifts so far" {
  var desk = desk_with(["19:00,Ann,50,Roof"])
  io.save("appeal.json", appeal_text([sponsor("Bank", [`"percent": 100, "cap": 99`])]))
  desk.refresh(at("20:00"))
  expect desk.night.value.raised() == 100
}

test "the totals follow the clock, forward and back" {
  var desk = desk_with(["20:05,Bo,7,Roof", "20:01,Ann,50,Roof"])
  for (clock, raised) in [("20:00:59", 0), ("20:01", 50), ("20:05", 57), ("20:04:59", 50)] {
    desk.refresh(at(clock))
    expect desk.night.value.raised().units == 100 * raised
  }
}

test "a list that goes missing leaves the totals up, with a warning, until it's back" {
  var desk = desk_with(["19:00,Ann,50,Roof"])
  io.remove("pledges.csv")
  desk.refresh(at("20:00"))
  expect desk.night.value.raised() == 50
    and desk.warnings == ["pledges.csv: no such file or folder"]

  io.save("pledges.csv", list_text(["19:00,Ann,50,Roof"]))
  desk.refresh(at("20:00"))
  expect desk.warnings.is_empty()
}

test "pledges are still followed while the appeal's file has a mistake" {
  var desk = desk_with([])
  io.save("appeal.json", "oops")
  io.save("pledges.csv", list_text(["19:00,Ann,50,Roof"]))
  for _ in 0..2 {
    desk.refresh(at("20:00"))
    expect desk.night.value.raised() == 50 and desk.warnings[0].starts_with("appeal.json: line 1")
  }
}
