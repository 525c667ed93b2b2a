// The terms that the Keeper's claims are stated in. None of this runs. It's written from the rules
// and doesn't call the Keeper's own helpers, so that one slip can't change both.
part of keeper

spec fn is_no_better(judged_by: Reading?, newest: Reading?) -> Bool {
  kept = judged_by else return newest is none
  newest is some(latest) and kept.pressure <= latest.pressure and kept.taken_at <= latest.taken_at
}

// Rule 1: each has its minimum, by a reading that stays fresh while a reduction may be on its way.
spec fn Keeper.are_fed_zones_supplied(self, poll: Poll) -> Bool {
  every zone in 0..@readings.size {
    if @network.paths[zone].has(poll.valve) {
      @readings[zone] is some(reading)
        and reading.pressure >= @network.zones[zone].minimum
        and 0s <= poll.now - reading.taken_at <= @pace.stale - @pace.call
    }
  }
}

// Rule 1: a zone that the valve feeds is below its minimum, or may be for all that's known.
spec fn Keeper.may_feed_short(self, poll: Poll) -> Bool {
  any zone in 0..@readings.size {
    @network.paths[zone].has(poll.valve)
      and not (@readings[zone] is some(reading)
        and reading.pressure >= @network.zones[zone].minimum
        and poll.now - reading.taken_at <= @pace.stale)
  }
}

spec fn Keeper.feeds_known_short(self, valve: Int, now: MonotonicTime) -> Bool {
  any zone in 0..@readings.size {
    @network.paths[zone].has(valve) and @is_known_short(zone, now)
  }
}

spec fn Keeper.is_known_short(self, zone: Int, now: MonotonicTime) -> Bool {
  minimum = @network.zones[zone].minimum
  (@readings[zone] is some(kept) and kept.pressure < minimum and now - kept.taken_at <= @pace.stale)
    or (@newest[zone] is some(newest)
      and newest.pressure < minimum
      and now - newest.taken_at <= @pace.stale)
}

// The first step up that has left the valve's reading no higher, or else one that's taken now.
spec fn first_unanswered(earlier: Valve, poll: Poll) -> StepUp {
  if earlier.steps_up.unanswered is some(step) and poll.position.setting <= step.from {
    return step
  }

  StepUp { from: poll.position.setting, at: poll.now }
}

spec fn settling_time(zone: Zone, pace: Pace) -> Duration {
  if zone.settle is some(own) { own } else { pace.settle }
}

// Rule 2: a whole settling period lies between the latest reductions of two valves that feed this
// zone, however late the first took effect. It's as long as the first's own zone and this one both
// need.
spec fn Keeper.are_apart(self, one: Int, other: Int, zone: Int) -> Bool {
  a = @valves[one].motion.lowered_at else return true
  b = @valves[other].motion.lowered_at else return true
  first = if a < b { one } else { other }
  gap = if a < b { b - a } else { a - b }
  gap >= @pace.call + settling_time(@network.zones[first], @pace)
    and gap >= @pace.call + settling_time(@network.zones[zone], @pace)
}

// Rule 2: that long has passed since the latest reduction above each zone that the valve feeds.
spec fn Keeper.are_reductions_past(self, poll: Poll) -> Bool {
  every zone, path in @network.paths {
    every other in path {
      if path.has(poll.valve) and @valves[other].motion.lowered_at is some(ordered) {
        poll.now - ordered >= @pace.call + settling_time(@network.zones[zone], @pace)
          and poll.now - ordered >= @pace.call + settling_time(@network.zones[other], @pace)
      }
    }
  }
}

// Rules 2 and 10: the read is kept, for this valve alone. It counts as a move if any command has
// reached the valve, or if it's over 0.1 m from where the valve stood, however slowly it has crept.
spec fn has_noted_read(valves: [Valve], earlier: [Valve], poll: Poll) -> Bool {
  motion = valves[poll.valve].motion
  was = earlier[poll.valve].motion
  is_still = was.revision == poll.position.revision
    and was.stood_at is some(stood)
    and -0.1 <= poll.position.setting - stood <= 0.1
  is_timed = if is_still {
    motion.stood_at == was.stood_at
  } else {
    motion.stood_at == poll.position.setting and motion.moved_at >= poll.now
  }

  is_timed
    and valves[poll.valve].last_read == (LastRead { setting: poll.position.setting, at: poll.now })
    and motion.revision == poll.position.revision
    and every other in 0..valves.size {
      if other != poll.valve {
        has_same_reads(valves[other], earlier[other])
          and valves[other].motion.revision == earlier[other].motion.revision
      }
    }
}

spec fn has_same_reads(one: Valve, other: Valve) -> Bool {
  one.last_read == other.last_read and one.motion.stood_at == other.motion.stood_at
}

// Rule 2: a raise counts as a move for as long as it may take effect, and the record of reductions
// gains just the one that's decided on.
spec fn Keeper.has_noted_move(self, earlier: [Valve], poll: Poll, move: Move) -> Bool {
  (move is not :raise(_, _) or @valves[poll.valve].motion.moved_at >= poll.now + @pace.call)
    and every valve in 0..@valves.size {
      is_lowered = valve == poll.valve and move is :lower(_)
      @valves[valve].motion.lowered_at
        == if is_lowered { poll.now } else { earlier[valve].motion.lowered_at }
    }
}

spec fn Keeper.feeds_fire(self, valve: Int) -> Bool {
  any zone in @fires { @network.paths[zone].has(valve) }
}

spec fn keeps_full(move: Move, setting: Level, zone: Zone) -> Bool {
  if setting < zone.full { move is :raise(to, _) and to == zone.full } else { move is :hold }
}

// Rule 3: no restore is owed, as one may be even after the all-clear, and a look at the requests
// has begun since the valve's revision was first read. `fire` saves its request and then changes
// the revision. So any request that the look missed has its restore still to come, which voids a
// reduction or undoes it.
spec fn Keeper.is_clear_of_restores(self, valve: Int) -> Bool {
  not @to_restore.has(valve) and @fires_as_of > @valves[valve].motion.moved_at
}

// Rule 4: each keeps its minimum and the margin, even if it loses the whole step.
spec fn Keeper.can_fed_zones_spare(self, poll: Poll, step: Meters) -> Bool {
  every zone in 0..@readings.size {
    if @network.paths[zone].has(poll.valve) and @readings[zone] is some(reading) {
      reading.pressure - step >= @network.zones[zone].minimum + @pace.margin
    }
  }
}

// Rule 4: it does so even if it has also lost all that its gauge hasn't shown.
spec fn Keeper.can_stuck_gauges_spare(self, poll: Poll, step: Meters) -> Bool {
  every zone in 0..@readings.size {
    if @network.paths[zone].has(poll.valve) {
      @plateaus.by_zone[zone] is some(shown)
        and shown.pressure - shown.come_down - step >= @network.zones[zone].minimum + @pace.margin
    }
  }
}

// Rule 4: each one's reading was taken after its whole supply path had settled.
spec fn Keeper.have_fed_zones_settled(self, poll: Poll, earlier: [Valve]) -> Bool {
  every zone in 0..@readings.size {
    if @network.paths[zone].has(poll.valve) and @readings[zone] is some(reading) {
      is_settled(zone, reading.taken_at, @network, @pace, @valves, earlier)
    }
  }
}

// Each valve on the zone's supply path has been still for the settling time of every zone on the
// way from it, counting both ends. Reductions go by `earlier`, to leave out the one at hand.
spec fn is_settled(
  zone: Int,
  at: MonotonicTime,
  network: Network,
  pace: Pace,
  valves: [Valve],
  earlier: [Valve],
) -> Bool {
  every feeder in network.paths[zone] {
    every between in network.paths[zone] {
      settle = settling_time(network.zones[between], pace)
      if network.paths[between].has(feeder) {
        at - valves[feeder].motion.moved_at >= settle
          and if earlier[feeder].motion.lowered_at is some(ordered) {
            at - ordered >= pace.call + settle
          }
      }
    }
  }
}

spec fn Keeper.has_no_own_times(self) -> Bool {
  every zone in @network.zones { zone.settle is none }
}

// The harm that rule 4 is there to stop. Whatever state the keeper is in, and however long it
// waits, a zone can't give up two steps on the strength of one reading. Only the prover needs this.
pub fn spends_pressure_twice(edit keeper: Keeper, zone: Int, first: Poll, second: Poll) -> Bool {
  claim not result

  keeper.network.feeds(first.valve, zone)
    and keeper.network.feeds(second.valve, zone)
    and keeper.decide(first) is :lower(_)
    and keeper.decide(second) is :lower(_)
}

spec fn Keeper.is_day_or_nearly(self, time_of_day: TimeOfDay) -> Bool {
  not @night.is_night(time_of_day) or @night.is_day_within(time_of_day, @pace.poll + @pace.call * 3)
}

spec fn Keeper.wants_more_pressure(self, poll: Poll) -> Bool {
  @may_feed_short(poll)
    or @feeds_fire(poll.valve)
    or @is_day_or_nearly(poll.time_of_day)
    or @booking == Booking { night: poll.tonight, is_booked: true }
}

// Rule 10: the zone has full pressure, and none of its flow may be a hydrant's.
spec fn Keeper.is_fit_for_reference(self, zone: Int, reading: Reading, now: MonotonicTime) -> Bool {
  reading.taken_at >= @valves[zone].held_until
    and (every fire in @fires { not @network.paths[fire].has(zone) })
    and every valve in @network.paths[zone] {
      @valves[valve].last_read.setting is some(setting)
        and @network.zones[valve].full - setting <= 0.1
        and now - @valves[valve].last_read.at <= @pace.stale
    }
}
