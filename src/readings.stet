// What a gauge and a valve show when they're read.
import ./network { Flow, Level, Pressure }

pub data Reading { pressure: Pressure, taken_at: MonotonicTime, flow: Flow? = none }

// The gateway changes a valve's revision at every command, even one that leaves it where it was.
pub data Position { setting: Level, revision: Int }
