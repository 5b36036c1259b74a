// A Session runs the view with no terminal.
import io
import system { FakeDisk }
import ./samples { appeal_text, at, list_text, sponsor }

with Fs, Disk, FileInfo, FileControl = FakeDisk.new()

const up = "\x1b[A"

type Seat { app: App, session: ui.Session }

fn Seat.new(lines: [Str], size: (Int, Int) = (80, 24)) -> Seat {
  io.save("appeal.json", appeal_text([sponsor("Bank", [`"percent": 100, "cap": 100`])]))
  io.save("pledges.csv", list_text(lines))
  Seat {
    app: App.new(Desk.open("appeal.json", "pledges.csv", at("20:00:07"))),
    session: ui.Session.new(size),
  }
}

fn Seat.press(edit self, keys: Str) -> tui.Frame {
  @session.send_keys(keys)
  @session.render((edit provider) => with ui.View = edit provider { show(edit @app) })
}

fn selected_words(frame: tui.Frame) -> Text { ui.highlighted_text(frame).words().list().join(" ") }

const mixed: [Str] = [
  "19:00,Ann,5,Rof", "19:01,Bo,1250,Roof", "19:02,Cy,x,Roof", "19:03,Di,0,Roof", "21:00,Ed,7,Youth",
]

test "the list opens at its last pledge, and says which don't count" {
  var seat = Seat.new(mixed)
  expect selected_words(seat.press("p")) == "6 21:00 Ed $7 Youth waiting"
  expect selected_words(seat.press(up)) == "5 19:03 Di 0 Roof withdrawn"
  expect selected_words(seat.press(up + up)) == "3 19:01 Bo $1,250 Roof"
}

test "n goes round the pledges that need fixing" {
  var seat = Seat.new(mixed)
  expect seat.press("pn").text().contains(`doesn't count: there's no cause called "Rof"`)
  expect selected_words(seat.press("n")) == "4 19:02 Cy x Roof to fix"
}

test "every page says how many pledges are left out" {
  var seat = Seat.new(mixed)
  expect seat.press(each("", "o", "p")).text().contains("1 dated later  2 pledges to fix")
}

test "no keys break a screen of any size" (
  choices: List<u8>,
  columns: u8,
  rows: u8,
  is_empty: Bool,
) {
  var seat = Seat.new(if is_empty { mixed[..0] } else { mixed }, (Int(columns), Int(rows)))
  _ = seat.press("")
  for choice in choices {
    events = seat.session.active_events()
    seat.session.send_event(events[choice % events.size])
    _ = seat.press("")
  }
}
