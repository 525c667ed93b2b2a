// Follows a valve that the running keeper has sent to full, until it's read there. This decides
// only what's logged, and never how the valve moves.
import ./network { Level, Zone }
import ./pace { Pace }

pub type Opening {
  // When it was first sent to full, whatever the gateway answered.
  sent_at: MonotonicTime? = none,
  // Whether it's being sent there again and again, until the gateway accepts that.
  is_resending: Bool = false,
  // Whether the gateway has accepted one of those raises.
  is_accepted: Bool = false,
  // Whether it has been reported as jammed, for not opening in time.
  pub readonly is_jammed: Bool = false,
}

pub type News = nothing | jammed | restored

pub fn Opening.new() -> Opening { Opening {} }

pub fn Opening.note_sent(edit self, now: MonotonicTime) {
  if @sent_at is none { @sent_at = now }
}

pub fn Opening.note_resending(edit self, now: MonotonicTime) {
  @note_sent(now)
  @is_resending = true
}

pub fn Opening.note_accepted(edit self) {
  @is_accepted = true
  @is_resending = false
}

// A valve that's being trimmed again isn't late, but a report that has been made stands.
pub fn Opening.note_lowered(edit self) {
  if not @is_jammed { self = Opening() }
}

pub fn Opening.note_setting(
  edit self,
  zone: Zone,
  setting: Level,
  now: MonotonicTime,
  pace: Pace,
) -> News {
  spec is_unopened = zone.full - setting > 0.1

  // Rule 7: it's restored only if it reads at full, and a raise has been accepted.
  claim (result is :restored) == (not is_unopened and old @is_accepted and old @is_jammed)

  // It's reported as soon as it's late, and not again until it has been read at full.
  claim (result is :jammed)
    == (is_unopened
      and not old @is_jammed
      and (old @sent_at) is some(sent)
      and now - sent >= pace.open)
  claim @is_jammed == (is_unopened and (old @is_jammed or result is :jammed))

  if zone.is_at_full(setting) {
    news: News = if @is_jammed and @is_accepted { :restored } else { :nothing }
    self = Opening { is_resending: @is_resending }
    return news
  }

  if @is_resending { @note_sent(now) }  // An earlier read at full may have stopped the count.
  sent_at = @sent_at else return :nothing
  if @is_jammed or now - sent_at < pace.open { return :nothing }
  @is_jammed = true
  :jammed
}
