// Logs the failures of work that repeats: once when they begin, and once when they end.
import tasks

pub type Trouble { subject: LogLine, pub readonly is_failing: Bool = false }

pub fn Trouble.new(subject: LogLine) -> Trouble { Trouble { subject } }

pub fn Trouble.watch<E: Shown>(edit self, work: fn() fails E) {
  work() catch e {
    if tasks.is_canceled() { return }
    if not @is_failing { Log.line("{@subject}: failing: {e}") }
    @is_failing = true
    return
  }

  if @is_failing { Log.line("{@subject}: working again") }
  @is_failing = false
}
