// Sends valves straight to their full settings, whatever state they or the keeper are in.
import tasks
import ./gateway { Gateway }
import ./keeper { Pace }
import ./network { Zone }

pub const retry_delay = 1s

// It's long enough to try again after two calls that hang.
pub fn time_limit(pace: Pace) -> Duration { (pace.call + retry_delay) * 3 }

// Restores them all at once, and returns whether the gateway confirmed every one.
pub fn to_full(field: Gateway, zones: [Zone], pace: Pace) -> Bool {
  claim if result {
    every zone in zones { Gateway.raise(_, zone.name, zone.full) returned _ }
  }

  claim if result {
    every zone in zones { was_read_at_full(zone) }
  }

  outcomes = tasks.map(zones, zone => {
    tasks.limit_waits(time_limit(pace), () => keep_trying(field, zone))
  })

  not outcomes.has(false)
}

spec fn was_read_at_full(zone: Zone) -> Bool {
  any Gateway.read_valve(_, name) returned position {
    name == zone.name and zone.full - position.setting <= 0.1
  }
}

fn keep_trying(field: Gateway, zone: Zone) -> Bool {
  claim result == (Gateway.raise(_, zone.name, zone.full) returned _)

  loop {
    field.raise(zone.name, zone.full) catch e {
      if tasks.sleep(retry_delay) is :woke { continue }
      Log.line("valve {zone.name}: NOT CONFIRMED at full pressure: {e}")
      return false
    }

    Log.line("valve {zone.name}: restored to {zone.full} m")
    return true
  }
}
