// One night's flows. Each zone's is sampled once a minute while the timetable says to measure.
import json { Json }
import ./network { Flow, LitersPerSecond, Pressure }

pub type Minutes = Int where 1 <= it <= 1440

pub data Sample { flow: Flow, pressure: Pressure, age: Duration }

// A run of a night's minutes, with both ends included.
pub data Run { first: Int, last: Int }

pub data Tally {
  minutes: Minutes,
  flow_sum: LitersPerSecond,
  lowest_pressure: Pressure,
  // Which minutes those were, in order and in as few runs as possible. It leaves out any that were
  // sampled by a version that only counted them.
  runs: List<Run> = [],
} where Flow.of(flow_sum.div(minutes, :up)) is not none, "the flow is out of range"

pub data Night {
  minutes: Minutes,  // how many were to be sampled
  next_minute: Int = 0,
  reference: Bool = false,  // whether it was left untrimmed
  zones: Map<Text, Tally> = Map(),
} where zones.all((_, tally) => tally.minutes <= next_minute), "a zone has too many minutes"

pub Night is Json { is_saved = true }

// Leaves out the samples that are too old for a measurement of this length.
pub fn Night.recent(self, samples: Map<Text, Sample>, length: Duration) -> Map<Text, Sample> {
  claim every name: Text {
    if samples.get(name) is some(sample)
        and (sample.age <= 90s or (sample.age <= length / 5 and sample.age <= 12s * @minutes)) {
      result.get(name) == sample
    } else {
      not result.has(name)
    }
  }

  // Rule 6: by the time that a reading could have been sampled in enough minutes for a known flow,
  // it's left out. That's so even if it was taken at the very end of the first of them.
  claim every _, sample in result {
    if @minutes >= 5 { (sample.age.ms().ceil_div(1m.ms()) + 1) * 5 < @minutes * 4 }
  }

  // The night is the shorter of the two if the keeper has restarted with a longer timetable.
  max_age = max(min(length, 1m * @minutes) / 5, 90s)
  var recent = samples
  recent.retain((_, sample) => sample.age <= max_age)
  recent
}

// Returns false if the minute has been counted, as it may have after a restart or a clock change,
// or is past the night's end, as it may be after a change of timetable.
pub fn Night.add(edit self, minute: Int, samples: Map<Text, Sample>) -> Bool {
  // Rule 6: each of the night's minutes is counted once at most.
  claim result == (old @next_minute <= minute < @minutes) and @minutes == old @minutes
  claim @reference == old @reference
  claim if result { @next_minute == minute + 1 } else { identical(self, old self) }

  // Rule 6: it counts for just the zones that were sampled, each with its own sample.
  claim every name: Text {
    if result and samples.get(name) is some(sample) {
      @zones.get(name) is some(tally)
        and is_one_more(tally, (old @zones).get(name), sample)
        and tally.runs == with_minute((old @zones).get(name)?.runs else [], minute)
    } else {
      @zones.get(name) == (old @zones).get(name)
    }
  }

  if not @next_minute <= minute < @minutes { return false }
  @next_minute = minute + 1
  for name, sample in samples {
    @zones[name] = match @zones.get(name) {
      none => Tally {
        minutes: 1,
        flow_sum: sample.flow,
        lowest_pressure: sample.pressure,
        runs: with_minute([], minute),
      }
      some(tally) => Tally {
        minutes: tally.minutes + 1,
        flow_sum: tally.flow_sum + sample.flow,
        lowest_pressure: min(tally.lowest_pressure, sample.pressure),
        runs: with_minute(tally.runs, minute),
      }
    }
  }

  true
}

spec fn is_one_more(tally: Tally, earlier: Tally?, sample: Sample) -> Bool {
  tally.minutes == (earlier?.minutes else 0) + 1
    and tally.flow_sum == (earlier?.flow_sum else 0) + sample.flow
    and tally.lowest_pressure == min(earlier?.lowest_pressure else sample.pressure, sample.pressure)
}

fn with_minute(runs: [Run], minute: Int) -> List<Run> {
  // Rule 6: they gain this minute, and no other.
  claim every each: Int {
    covers(result, each) == (each == minute or covers(runs, each))
  }

  if runs.last() is some(run) and run.first <= run.last and run.last == minute - 1 {
    return runs[..runs.size - 1] + [Run { first: run.first, last: minute }]
  }

  runs + [Run { first: minute, last: minute }]
}

pub spec fn covers(runs: [Run], minute: Int) -> Bool {
  any run in runs { run.first <= minute <= run.last }
}

pub fn Tally.has_same_minutes(self, other: Tally) -> Bool {
  @minutes == other.minutes and @runs == other.runs
}

// A zone's mean flow, or none unless it was sampled in four minutes out of five.
pub fn Night.flow(self, zone: Str) -> LitersPerSecond? {
  // Rule 6: a minute with no reading doesn't count as a minute with no flow.
  claim if result is some(mean) {
    @zones.get(zone) is some(tally)
      and (mean.units * tally.minutes - tally.flow_sum.units).abs() * 2 <= tally.minutes
  }

  claim (result is not none)
    == (@zones.get(zone) is some(tally) and tally.minutes * 5 >= @minutes * 4)

  tally = try @zones.get(zone)
  if tally.minutes * 5 < @minutes * 4 { return none }
  tally.flow_sum.div(tally.minutes, :half_even)
}
