// Saves a pledge in the list, while other volunteers and other programs may be adding to it.
import io
import tasks
import ./pledge_list { Entry, Row, with_entry }
import ./problem { Problem }

// How long a save waits for the others. The screen is frozen meanwhile.
const time_to_wait = 5s
const poll_interval = 10ms

// How long a program that opened the list while it was being replaced has to add its line.
const time_for_late_lines = 100ms

// A save may wait for its turn, for a late line to be finished, and for a turn to move that line.
pub const longest_wait = time_to_wait * 3 + time_for_late_lines

// Sets `attempt` to the entry's row before it writes, since a save that fails may still leave that.
pub fn save(path: Path, entry: Entry, edit attempt: Row?) {
  deadline = Clock.monotonic() + time_to_wait

  // A signal mustn't cut this short, or it would lose this pledge or another program's line.
  tasks.uncanceled(forever, () => {
    // A program that has the list open would go on writing to the old file once that's replaced.
    if io.is_open_for_writing(path) != false {
      if entry.original is none and add_in_place(path, entry, deadline, edit attempt) { return }
      wait_until_closed(path, deadline)
    }

    replace_list(path, entry, deadline, edit attempt)
  })
}

// Returns false, and writes nothing, if the entry changes a row or the list can't be locked.
fn add_in_place(path: Path, entry: Entry, deadline: MonotonicTime, edit attempt: Row?) -> Bool {
  var list = lock_list(path, deadline) else return false
  text = text_of(path, list.file.read_all())
  (changed, row) = with_entry(text, entry)
  added = changed.strip_prefix(text) else return false
  attempt = row
  list.add(added)
  list.sync()
  true
}

// After a crash or a failure, the list is the old one or the new, and never a mixture.
fn replace_list(path: Path, entry: Entry, deadline: MonotonicTime, edit attempt: Row?) {
  lock = lock_list(path, deadline)
  previous = io.open(path)
  var copied: Text? = none
  failure: io.Error? = {
    io.update(path, wait: time_until(deadline), contents => {
      text = text_of(path, contents else fail io.error(path, :missing))
      (changed, row) = with_entry(text, entry)
      (copied, attempt) = (text, row)
      changed.into_bytes()
    })

    none
  } catch io.Error(error) {
    error
  }

  // An update that reports a failure may still have replaced the list. Look before unlocking, since
  // another volunteer who replaces it will carry the same lines over.
  is_replaced = not (io.stat(path) is some(current) and current.is_same_file(previous.stat()))
  _ = take lock
  if is_replaced and copied is some(text) { carry_over(previous, text, path) }
  if failure is some(error) { fail error }
}

// Where the system can't tell, the list is taken to be closed.
fn wait_until_closed(path: Path, deadline: MonotonicTime) {
  while io.is_open_for_writing(path) == true {
    if Clock.monotonic() >= deadline or tasks.sleep(poll_interval) is not :woke {
      fail Problem { message: "another program has the list open, and has to close it first" }
    }
  }
}

// A program that was waiting for the lock adds its lines to the old file, so they're moved over.
fn carry_over(previous: io.File, copied: Str, path: Path) {
  _ = tasks.sleep(time_for_late_lines)
  previous.lock(wait: time_to_wait, shared: true) catch io.Error { reason: :unsupported, .. } {}
  contents = previous.read_all()
  late = contents.strip_prefix(copied) else return
  if late.is_empty() { return }
  io.append_lines(path, late, wait: time_to_wait) catch e {
    lines = late.utf8_lossy()
    fail Problem { message: "{e.unquoted()}, and another program's line is lost: {lines.trim()}" }
  }
}

// This is the lock that other programs take. Returns none for a list that can't be locked.
fn lock_list(path: Path, deadline: MonotonicTime) -> io.Appender? {
  // Opening a missing list would create it.
  if not io.exists(path) { fail io.error(path, :missing) }
  io.open_appender(path, wait: time_until(deadline)) catch e {
    if e.reason is :denied | :unsupported { return none }
    fail e
  }
}

fn text_of(path: Path, bytes: [u8]) -> Text { bytes.utf8() else fail io.error(path, :not_utf8) }

fn time_until(deadline: MonotonicTime) -> Duration { max(deadline - Clock.monotonic(), 0s) }
