// Sends valves straight to their full settings, whatever state they or the keeper are in, and reads
// them until they've opened.
import tasks
import ./gateway { Gateway }
import ./network { Level, Zone }
import ./pace { Pace }

pub const retry_delay = 1s
const read_interval = 500ms

// It's long enough to try again after two calls that hang.
fn raise_limit(pace: Pace) -> Duration { (pace.call + retry_delay) * 3 }

// The longest that `to_full` takes.
pub fn time_limit(pace: Pace) -> Duration { raise_limit(pace) + pace.open }

// Restores them all at once, and returns whether every one was then read at full.
pub fn to_full(field: Gateway, zones: [Zone], pace: Pace) -> Bool {
  claim if result {
    every zone in zones { Gateway.raise(_, zone.name, zone.full) returned _ }
  }

  claim if result {
    every zone in zones { was_read_at_full(zone) }
  }

  outcomes = tasks.map(zones, zone => restore_valve(field, zone, pace))
  not outcomes.has(false)
}

pub spec fn was_read_at_full(zone: Zone) -> Bool {
  any Gateway.read_valve(_, name) returned position {
    name == zone.name and zone.full - position.setting <= 0.1
  }
}

fn restore_valve(field: Gateway, zone: Zone, pace: Pace) -> Bool {
  // Rule 7: it's called restored just if it was read at full, after its raise was accepted.
  claim before Gateway.read_valve(_, _) { Gateway.raise(_, zone.name, zone.full) returned _ }
  claim before log_restored(named) { named == zone and was_read_at_full(zone) }
  claim result == was_read_at_full(zone)
  claim result == (log_restored called) and result == (log_unconfirmed never called)

  tasks.limit_waits(raise_limit(pace), () => keep_trying(field, zone, _ => {})) catch e {
    log_unconfirmed(zone, "{e}")
    return false
  }

  tasks.limit_waits(pace.open, () => wait_until_open(field, zone))
}

// Sends the valve to full until the gateway accepts that, and passes on why each try has failed. If
// it's canceled or runs out of time first, it fails as its last try did.
pub fn keep_trying(field: Gateway, zone: Zone, on_failure: fn(LogLine)) {
  claim Gateway.raise(_, zone.name, zone.full) called
  claim succeeds == (Gateway.raise(_, zone.name, zone.full) returned _)

  loop {
    field.raise(zone.name, zone.full) catch e {
      on_failure("{e}")
      if tasks.sleep(retry_delay) is :woke { continue }
      fail e
    }

    return
  }
}

fn wait_until_open(field: Gateway, zone: Zone) -> Bool {
  var last_setting: Level? = none, problem: LogLine = "reading it timed out"
  loop {
    {
      last_setting = field.read_valve(zone.name).setting
    } catch e {
      // A read that the time limit cut short says less than an earlier failure does.
      if not tasks.is_canceled() { problem = "{e}" }
    }

    if last_setting is some(setting) and zone.is_at_full(setting) {
      log_restored(zone)
      return true
    }

    if tasks.sleep(read_interval) is not :woke { break }
  }

  match last_setting {
    some(setting) => log_jammed(zone, setting)
    none => log_unconfirmed(zone, problem)
  }

  false
}

pub fn log_restored(zone: Zone) { Log.line("valve {zone.name}: restored to {zone.full} m") }

pub fn log_jammed(zone: Zone, setting: Level) { log_unconfirmed(zone, "it reads {setting} m") }

fn log_unconfirmed(zone: Zone, why: LogLine) {
  Log.line("valve {zone.name}: NOT CONFIRMED at full pressure: {why}")
}
