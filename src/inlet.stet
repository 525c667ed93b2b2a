// The running keeper's calls to one zone's inlet valve. They all go through here, so that nothing
// else has to log the valve's moves or keep its Opening up to date.
import tasks
import ./gateway { Gateway }
import ./keeper { Reason }
import ./network { Level, Zone }
import ./opening { Opening }
import ./pace { Pace }
import ./readings { Position }
import ./restore
import ./trouble { Trouble }

pub type Inlet { pub readonly zone: Zone, pace: Pace, opening: Opening }

pub fn Inlet.new(zone: Zone, pace: Pace) -> Inlet { Inlet { zone, pace, opening: Opening() } }

pub fn Inlet.read(edit self, field: Gateway) -> Position {
  // Rule 7: it's called restored only on this read, and only if a raise has been accepted.
  claim Gateway.raise never called
  claim before restore.log_restored(named) {
    named == old @zone
      and restore.was_read_at_full(named)
      and last Opening.note_setting returned :restored
  }

  position = field.read_valve(@zone.name)
  match @opening.note_setting(@zone, position.setting, Clock.monotonic(), @pace) {
    :nothing => {}
    :jammed => restore.log_jammed(@zone, position.setting)
    :restored => restore.log_restored(@zone)
  }

  position
}

pub fn Inlet.lower(edit self, field: Gateway, to: Level, if_revision: Int, expires_at: Moment) {
  field.lower(@zone.name, to, if_revision, expires_at)
  @opening.note_lowered()
  Log.line("valve {@zone.name}: lowered to {to} m")
}

pub fn Inlet.raise(edit self, field: Gateway, to: Level, why: Reason) {
  // Rule 7: only the gateway's yes to a raise to full counts.
  spec own = old @zone
  claim before Opening.note_accepted(_) { Gateway.raise(_, own.name, own.full) returned _ }

  if to == @zone.full { @opening.note_sent(Clock.monotonic()) }
  field.raise(@zone.name, to)
  @note_raised(to, why)
}

// Sends the valve to full for a fire until the gateway accepts that, and fails only if it's
// canceled first. `meanwhile` runs beside the tries, so that neither waits for the other.
pub fn Inlet.restore(
  edit self,
  field: Gateway,
  edit problems: Trouble,
  meanwhile: concurrent fn(edit Inlet),
) {
  // Rule 7: as for any other raise.
  spec own = old @zone
  claim before Opening.note_accepted(_) { Gateway.raise(_, own.name, own.full) returned _ }

  zone = copy @zone
  @opening.note_resending(Clock.monotonic())
  tasks.cancel_when_with(
    edit self,
    () => restore.keep_trying(field, zone, why => problems.note_failure(why)),
    meanwhile,
  )

  problems.note_success()
  @note_raised(zone.full, :fire)
}

fn Inlet.note_raised(edit self, to: Level, why: Reason) {
  if to == @zone.full { @opening.note_accepted() }
  if not @opening.is_jammed { Log.line("valve {@zone.name}: raised to {to} m {why.words}") }
}
