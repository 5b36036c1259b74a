// Keeps a Night up to date with the two files, which other people may be changing.
import io
import ./appeal { Appeal }
import ./night { Night }
import ./pledge_list { Entry, Row }
import ./problem { Problem }
import ./saving
import ./wall_time { WallTime }

// A file, and the last text in it that made sense. The screen's state is copied for each event, so
// whatever grows with the list is Frozen.
type Followed { path: Path, text: Frozen<Text> }

fn read_text(path: Path) -> Text {
  io.read_text(path) catch e { fail Problem { message: e.unquoted() } }
}

// Returns the file as it stands with this text, and what the text means.
fn Followed.of<T: Owned>(
  take path: Path,
  take text: Text,
  parse: fn(Str) -> T fails Problem,
) -> (Followed, T) {
  claim if succeeds {
    parse(result.0.text.value) returns same and identical(same, result.1)
  }

  parsed = parse(text) catch e { fail Problem { message: "{path.display()}: {e.message}" } }
  (Followed { path, text: Frozen.of(text) }, parsed)
}

// Returns none if the file is as it was. The whole text is compared, since a correction may leave
// the file's size and time the same.
fn Followed.reread<T: Owned>(edit self, parse: fn(Str) -> T fails Problem) -> T? {
  claim if succeeds and result is some(parsed) {
    parse(@text.value) returns same and identical(same, parsed)
  } else {
    identical(self, old self)
  }

  text = read_text(@path)
  if @text.value == text { return none }
  (latest, parsed) = Followed.of(@path, text, parse)
  self = latest
  parsed
}

// `warnings` says which files can't be read at present, and why.
pub type Desk {
  appeal_file: Followed,
  list_file: Followed,
  pub readonly night: Frozen<Night>,
  pub readonly now: WallTime,
  pub readonly warnings: List<Text> = [],
}
  // **The night is never stale.** It's the one for the clock, and for each file's last good text.
  claim @night.value.is_current(@now)
  claim Appeal.parse(@appeal_file.text.value) returns appeal
    and identical(appeal, @night.value.appeal)
  claim pledge_list.rows(@list_file.text.value) returns rows and rows == @night.value.rows()

pub fn Desk.open(appeal_path: Path, list_path: Path, now: WallTime) -> Desk {
  Desk.read(appeal_path, list_path, now, () => {
    start_list(list_path) catch e { fail Problem { message: e.unquoted() } }
  })
}

// Reads each file once, and doesn't create a missing list.
pub fn read_night(appeal_path: Path, list_path: Path, now: WallTime) -> Frozen<Night> {
  Desk.read(appeal_path, list_path, now, () => {}).night
}

// `prepare_list` runs only once the appeal has been read, so a faulty appeal leaves no new list.
fn Desk.read(
  appeal_path: Path,
  list_path: Path,
  now: WallTime,
  prepare_list: fn() fails Problem,
) -> Desk {
  (appeal_file, appeal) = Followed.of(appeal_path, read_text(appeal_path), Appeal.parse)
  prepare_list()
  (list_file, rows) = Followed.of(list_path, read_text(list_path), pledge_list.rows)
  Desk { appeal_file, list_file, night: Frozen.of(Night.new(appeal, rows, now)), now }
}

// Creates the list, unless it's there or another volunteer gets there first.
fn start_list(path: Path) {
  if io.exists(path) { return }
  io.save_new(path, pledge_list.empty) catch io.Error { reason: :exists, .. } {}
}

// A file that can't be read, as in the middle of an edit, leaves its last good contents in force.
pub fn Desk.refresh(edit self, now: WallTime) {
  claim @now == now

  (@now, @warnings) = (now, [])
  new_appeal = @appeal_file.reread(Appeal.parse) catch e {
    @warnings.push(e.message)
    none
  }

  new_rows = @list_file.reread(pledge_list.rows) catch e {
    @warnings.push(e.message)
    none
  }

  if new_appeal is none and new_rows is none and @night.holds_at(now) { return }
  rows = new_rows else @night.pledges.map(pledge => pledge.row)
  @night = Frozen.of(Night.new(new_appeal else copy @night.appeal, rows, now))
}

// Puts a new or corrected pledge in the list. After a failure, the same entry can be tried again.
pub fn Desk.enter(edit self, edit entry: Entry) {
  _ = night.read_gift(entry.cells, @night.appeal)

  var attempt: Row? = none
  saving.save(@list_file.path, entry, edit attempt) catch e {
    if attempt is some(row) and @may_have_listed(row) { entry.attempts.push(row) }
    match e {
      Problem(refusal) => fail refusal
      io.Error(error) => fail Problem { message: error.unquoted() }
    }
  }

  @refresh(@now)
}

// Looks at once whether a failed save reached the list. By the next try, the same row could be
// another volunteer's pledge.
fn Desk.may_have_listed(self, row: Row) -> Bool {
  pledge_list.rows(io.read_text(@list_file.path)).has(row) catch _ { true }
}
