// Once one of the store's files is damaged, it can't merge them, so nights would fill the disk with
// what can never be freed. They're refused from when the damage is found. That isn't saved, so an
// operator only has to mend the files and restart.
import error
import net { ProcessCounters }
import serving
import system { LogLevel, LogRecord }

// This is 1 once damage has been found. The store logs while it holds a lock, so a port won't do.
const found = serving.Counters.new(1).id(0)

fn note() {
  if ProcessCounters.take(found, 1, limit: 1) { ProcessCounters.keep(found, 1) }
}

pub fn is_found() -> Bool { ProcessCounters.count(found) > 0 }

// Runs a call of the store's, and notes any damage that makes it fail.
pub fn watch<T, E>(call: fn() -> T fails E | error.Error) -> T {
  call() catch error.Error(failure) {
    if failure.cause is :damaged { note() }
    fail failure
  }
}

pub fn refuse_if_found() {
  if is_found() {
    fail error.unavailable("nights are refused, since a file is damaged")
  }
}

// Passes the log on, and watches it for damage. When it's a merge that meets some, the store tells
// nobody else. No client can forge such a line, as a volume's name has no spaces.
pub data LogWatcher {}

pub LogWatcher is Log {
  fn line(self, line: LogLine) { Log.line(line) }

  fn record(self, record: LogRecord) {
    text = "{record}"
    if text.starts_with("store: ") and text.contains(" is damaged") { note() }
    Log.record(record)
  }

  fn is_enabled(self, level: LogLevel) -> Bool { Log.is_enabled(level) }
}
