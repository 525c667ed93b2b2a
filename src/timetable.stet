// The night's timetable, by the town's own clocks.
import json { Json }
import time { Date, TimeOfDay }
import zone as time_zones { LocalTime }
import ./network { Level, Meters, Zone }

const ms_per_minute = 60_000
const ms_per_day = 86_400_000

pub data Timetable {
  trim_from: TimeOfDay = on_the_hour(23),
  flow_from: TimeOfDay = on_the_hour(2),
  flow_until: TimeOfDay = on_the_hour(4),
  prepare_from: TimeOfDay = on_the_hour(5),
  full_by: TimeOfDay = on_the_hour(6),
}
  where are_in_order(trim_from, flow_from, flow_until, prepare_from, full_by),
    "the order must be trim_from, flow_from, flow_until, prepare_from, full_by"

pub Timetable is Json

fn on_the_hour(hour: time.Hour) -> TimeOfDay { TimeOfDay { hour, minute: 0, second: 0, ms: 0 } }

// How long it is from one time of day until the clocks next show the other, which may be tomorrow.
fn ms_between(from: TimeOfDay, to: TimeOfDay) -> Int {
  spec gap = to.ms_since_midnight() - from.ms_since_midnight()
  claim result == if gap >= 0 { gap } else { gap + 24h.ms() }

  (to.ms_since_midnight() - from.ms_since_midnight()).floor_mod(ms_per_day)
}

fn are_in_order(start: TimeOfDay, a: TimeOfDay, b: TimeOfDay, c: TimeOfDay, d: TimeOfDay) -> Bool {
  ms_between(start, a) < ms_between(start, b) <= ms_between(start, c) < ms_between(start, d)
}

pub fn Timetable.is_night(self, time_of_day: TimeOfDay) -> Bool {
  spec start = @trim_from.ms_since_midnight()
  spec end = @full_by.ms_since_midnight()
  spec now = time_of_day.ms_since_midnight()
  claim result == if start < end { start <= now < end } else { start <= now or now < end }

  ms_between(@trim_from, time_of_day) < ms_between(@trim_from, @full_by)
}

// Whether it's day, or will be within this long.
pub fn Timetable.is_day_within(self, time_of_day: TimeOfDay, period: Duration) -> Bool {
  claim every later: TimeOfDay {
    if ms_between(time_of_day, later) <= period.ms() and not @is_night(later) { result }
  }

  not @is_night(time_of_day) or ms_between(time_of_day, @full_by) <= period.ms()
}

pub fn Timetable.is_trimming(self, time_of_day: TimeOfDay) -> Bool {
  claim if result { @is_night(time_of_day) }
  claim if result {
    ms_between(time_of_day, @full_by) > ms_between(@prepare_from, @full_by)
  }

  ms_between(@trim_from, time_of_day) < ms_between(@trim_from, @prepare_from)
}

// Which minute of the flow measurement this is, counting from 0, if one is under way.
pub fn Timetable.measuring_minute(self, time_of_day: TimeOfDay) -> Int? {
  spec since = ms_between(@flow_from, time_of_day)
  claim (result is not none) == (since < ms_between(@flow_from, @flow_until))
  claim if result is some(minute) {
    minute * 1m.ms() <= since < (minute + 1) * 1m.ms()
      and minute < @minutes_measured()
      and @is_trimming(time_of_day)
  }

  elapsed = ms_between(@flow_from, time_of_day)
  if elapsed < ms_between(@flow_from, @flow_until) { elapsed / ms_per_minute } else { none }
}

// How much longer the minute that's being measured lasts.
pub fn Timetable.left_of_minute(self, time_of_day: TimeOfDay) -> Duration {
  until_next = ms_per_minute - ms_between(@flow_from, time_of_day) % ms_per_minute
  Duration.from_ms(min(until_next, ms_between(time_of_day, @flow_until)))
}

pub fn Timetable.time_measured(self) -> Duration {
  Duration.from_ms(ms_between(@flow_from, @flow_until))
}

pub fn Timetable.minutes_measured(self) -> Int {
  claim (result - 1) * 1m.ms() < ms_between(@flow_from, @flow_until) <= result * 1m.ms()

  ms_between(@flow_from, @flow_until).ceil_div(ms_per_minute)
}

// The latest night whose flow measurement has begun. A night goes by the date of its end.
pub fn Timetable.latest_measured(self, now: LocalTime) -> Date { @latest_to_reach(@flow_from, now) }

// The night that's under way, or by day the one that has just ended.
pub fn Timetable.latest_begun(self, now: LocalTime) -> Date { @latest_to_reach(@trim_from, now) }

fn Timetable.latest_to_reach(self, stage: TimeOfDay, now: LocalTime) -> Date {
  until_end = ms_between(stage, @full_by) - ms_between(stage, now.time)
  end = now.plus(Duration.from_ms(until_end)) else panic("the clock is within years 0 to 9999")
  end.date
}

// The first moment of the night that ends on this date, or none if that's before the year 0.
pub fn Timetable.start_of(self, date: Date, time_zone: time_zones.Zone) -> Moment? {
  start = LocalTime {
    date: if @trim_from < @full_by { date } else { try date.plus_days(-1) },
    time: @trim_from,
  }

  match time_zone.to_moment(start) {
    :unique(first) | :ambiguous(first, _) => first
    :skipped(before_jump, _) => time_zone.next_change(before_jump) else panic("the clocks jump")
  }
}

// The lowest that a zone's valve may be set at this time. It climbs evenly before the morning,
// since a sudden rise can burst a main.
pub fn Timetable.floor(self, zone: Zone, time_of_day: TimeOfDay) -> Level {
  claim zone.lowest <= result <= zone.full
  claim if not @is_night(time_of_day) { result == zone.full }

  // Rule 5: no more of the way is left to climb than of the time to do it in.
  claim (zone.full - result).units * ms_between(@prepare_from, @full_by)
    <= (zone.full - zone.lowest).units * ms_between(time_of_day, @full_by)

  if not @is_night(time_of_day) { return zone.full }
  climb = ms_between(@prepare_from, @full_by)
  left = ms_between(time_of_day, @full_by)
  if left >= climb { return zone.lowest }
  zone.full - Meters.units((zone.full - zone.lowest).units * left / climb)
}
