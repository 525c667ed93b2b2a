// A log that makes nobody wait. The usual one blocks every task while standard error is full, so
// here lines go into a backlog, which a task of its own writes out.
import exec
import system { LogLevel, LogRecord }
import tasks

const max_backlog_bytes = 1 << 20
const last_lines_limit = 5s
const changed = tasks.Notify.new()

pub locked port Pending = Backlog { add, is_empty, contents, note_written }

// The lines that haven't been written yet, and how many later ones there was no room for.
pub data Backlog { bytes: List<u8> = [], dropped: Int = 0 }

fn Backlog.add(edit self, line: LogLine) {
  if @bytes.size < max_backlog_bytes { @bytes.extend("{line}\n") } else { @dropped += 1 }
  changed.wake_all()
}

fn Backlog.is_empty(self) -> Bool { @bytes.is_empty() }

fn Backlog.contents(self) -> List<u8> { @bytes }

fn Backlog.note_written(edit self, count: Int) {
  @bytes.remove_range(0, count)
  if @dropped > 0 {
    @bytes.extend("the log fell behind, and lost {@dropped.with_noun("line", "lines")}\n")
  }

  @dropped = 0
  changed.wake_all()
}

pub data Logbook {}

pub Logbook is Log {
  fn line(self, line: LogLine) { Pending.add(line) }
  fn record(self, record: LogRecord) { Pending.add(record.text()) }
  fn is_enabled(self, _level: LogLevel) -> Bool { true }
}

// Writes the backlog out while the work runs, and for a little longer if it has to.
pub fn write_during(work: fn() -> u8) -> u8 {
  tasks.cancel_when(
    () => {
      exit_code = work()
      _ = changed.wait_until(last_lines_limit, () => Pending.is_empty())
      exit_code
    },
    () => write_out(),
  )
}

fn write_out() {
  stream = Exec.standard_stream(:error)
  while changed.wait_until(forever, () => not Pending.is_empty()) {
    bytes = Pending.contents()
    match stream {
      :ok(conn) => _ = Net.write(conn, bytes)
      :failed(_) => _ = Stderr.write(bytes)
    }

    Pending.note_written(bytes.size)
  }
}

test "a backlog that's full drops lines, and says how many" {
  var backlog = Backlog {}
  for _ in 0..max_backlog_bytes / 8 + 3 { backlog.add("lowered") }
  expect backlog.contents().size == max_backlog_bytes
  backlog.note_written(max_backlog_bytes)
  backlog.add("raised")
  expect backlog.contents() == "the log fell behind, and lost 3 lines\nraised\n"
}
