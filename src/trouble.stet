// Logs the failures of work that repeats: once when they begin, and once when they end.
import tasks

pub type Trouble { subject: LogLine, pub readonly is_failing: Bool = false }

pub fn Trouble.new(subject: LogLine) -> Trouble { Trouble { subject } }

pub fn Trouble.watch<E: Shown>(edit self, work: fn() fails E) {
  work() catch e { return @note_failure("{e}") }
  @note_success()
}

pub fn Trouble.note_failure(edit self, why: LogLine) {
  if tasks.is_canceled() { return }
  if not @is_failing { Log.line("{@subject}: failing: {why}") }
  @is_failing = true
}

pub fn Trouble.note_success(edit self) {
  if @is_failing { Log.line("{@subject}: working again") }
  @is_failing = false
}
