// What the Keeper remembers of one valve, with a record for each job.
import ./network { Level }
import ./pace { Pace }
import ./readings { Position }

// Rule 2: a valve that reads no further than this from where it stood hasn't moved.
const move_tolerance: Level = 0.1

// The most turns that a valve which ignores reductions is left out for.
const max_turns_missed = 10

pub data Valve {
  last_read: LastRead,
  motion: Motion,
  turns: Turns = Turns {},
  steps_up: StepsUp = StepsUp {},
  // Apart from the present requests, a zone that it feeds may have had one as late as this.
  held_until: MonotonicTime,
}

pub fn Valve.new(now: MonotonicTime, pace: Pace) -> Valve {
  Valve {
    last_read: LastRead { at: now },
    // An earlier run may have ordered a reduction just before it died.
    motion: Motion { moved_at: now + pace.call },
    held_until: now,
  }
}

pub fn Valve.note_position(edit self, position: Position, now: MonotonicTime) {
  @last_read = LastRead { setting: position.setting, at: now }
  @motion.note_position(position, now)
  @turns.note_setting(position.setting)
  @steps_up.note_setting(position.setting)
}

pub fn Valve.note_reduction(edit self, from: Level, to: Level, now: MonotonicTime) {
  @motion.lowered_at = now
  @turns.note_reduction(from, to)
  @steps_up.unanswered = none
}

// Until the valve has been read, this has no setting, and the time when this run began.
pub data LastRead { setting: Level? = none, at: MonotonicTime }

// The valve's latest moves, from which settling is timed.
pub data Motion {
  // When its latest reduction was ordered. One that failed counts, as it may have happened.
  lowered_at: MonotonicTime? = none,
  // Apart from that, it may have moved as late as this.
  moved_at: MonotonicTime,
  // What it read when it was last seen to have moved.
  stood_at: Level? = none,
  revision: Int? = none,
}

fn Motion.note_position(edit self, position: Position, now: MonotonicTime) {
  is_still = @stood_at is some(stood) and (position.setting - stood).abs() <= move_tolerance
  if is_still and @revision == position.revision { return }
  @revision = position.revision
  @stood_at = position.setting
  @note_move(now)
}

pub fn Motion.note_move(edit self, at: MonotonicTime) { @moved_at = max(@moved_at, at) }

// Whether it had been still for this long by then.
pub fn Motion.has_rested(self, period: Duration, at: MonotonicTime, pace: Pace) -> Bool {
  if @lowered_at is some(ordered) and at - ordered < pace.call + period { return false }
  at - @moved_at >= period
}

// How the valve stands among those that take turns to be lowered.
pub data Turns {
  // Since when it has been waiting for nothing but its turn.
  ready_since: MonotonicTime? = none,
  // How many reductions have been ordered since it last obeyed one.
  ignored: Int = 0,
  // It has obeyed the latest once it's read at this setting or below. Its revision can't tell,
  // since that changes even if it's jammed.
  halfway: Level? = none,
}

// Returns how long it has now been ready for, without a break.
pub fn Turns.keep_waiting(edit self, now: MonotonicTime) -> Duration {
  since = @ready_since else now
  @ready_since = since
  now - since
}

// Its wait starts afresh when it's next ready.
pub fn Turns.stop_waiting(edit self) { @ready_since = none }

fn Turns.note_reduction(edit self, from: Level, to: Level) {
  @stop_waiting()
  @ignored += 1
  @halfway = (from + to).div(2, :floor)
}

fn Turns.note_setting(edit self, setting: Level) {
  if @halfway is some(halfway) and setting <= halfway { @ignored = 0 }
}

// One ignored reduction may be bad luck.
pub fn Turns.to_sit_out(self) -> Int { (@ignored - 1).clamp(0, max_turns_missed) }

// Whether raising the valve a step at a time is getting anywhere.
pub data StepsUp {
  // The first of the steps that have left its reading no higher.
  unanswered: StepUp? = none,
  // Whether steps have been given up on, for as long as a zone that it feeds is short.
  are_skipped: Bool = false,
}

pub data StepUp { from: Level, at: MonotonicTime }

pub fn StepsUp.note_step(edit self, from: Level, now: MonotonicTime) {
  if @unanswered is none { @unanswered = StepUp { from, at: now } }
}

fn StepsUp.note_setting(edit self, setting: Level) {
  if @unanswered is some(step) and setting > step.from { @unanswered = none }
}

pub fn StepsUp.have_failed(self, now: MonotonicTime, pace: Pace) -> Bool {
  @are_skipped or (@unanswered is some(step) and now - step.at >= pace.open)
}
