// How far and how often the keeper acts, which is config.json's `pace`.
import json { Json }
import ./network { Level, Period }

type Step = Level where it > 0, "must be above 0"

pub data Pace {
  step: Step = 0.5,
  margin: Level = 2,  // what a reduction has to leave above each minimum
  poll: Period = 10s,
  call: Period = 10s,   // a call's time limit, and so the latest that a reduction can take effect
  settle: Period = 5m,  // for a zone with no time of its own
  stale: Period = 90s,
  open: Period = 1m,  // how long a valve may take to open
} where stale > poll + call, "stale_seconds must be above poll_seconds plus call_seconds"

pub Pace is Json {
  poll as "poll_seconds"
  call as "call_seconds"
  settle as "settle_seconds"
  stale as "stale_seconds"
  open as "open_seconds"
}
