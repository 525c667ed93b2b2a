// Decides how each valve moves. It's told what the gauges and valves show and what time it is, and
// reaches nothing itself.
part keeper_terms

import time { Date, TimeOfDay }
import ./flows { Sample }
import ./network { Level, Meters, Network, Zone }
import ./pace { Pace }
import ./plateau { Plateaus, Suspect }
import ./readings { Position, Reading }
import ./timetable { Timetable }
import ./valve { LastRead, StepUp, Valve }

// What the bookings said of a night, once it had begun.
pub data Booking { night: Date, is_booked: Bool }

// A valve that has just been read, and the time by then.
pub data Poll {
  valve: Int,
  position: Position,
  now: MonotonicTime,
  time_of_day: TimeOfDay,
  tonight: Date,
}

pub type Move = hold | lower(to: Level) | raise(to: Level, why: Reason)

data Raise { to: Level, why: Reason }

pub table Reason | words: LogLine {
  fire           | "for firefighting"
  morning        | "for the day's demand"
  reference      | "for a reference night"
  low_pressure   | "as a zone it feeds is short of pressure"
  stale_readings | "as a zone it feeds has no fresh readings"
  unreadable     | "as its setting can't be read"
}

pub type Keeper {
  network: Network,
  night: Timetable,
  pace: Pace,
  // The reading that each zone is judged by. It's the newest, unless a lower one has arrived late.
  readings: List<Reading?>,
  // Each zone's reading that was taken last, whatever order they arrived in.
  newest: List<Reading?>,
  plateaus: Plateaus,
  valves: List<Valve>,
  // The zones that have a firefighting request.
  fires: List<Int> = [],
  // No request that was saved before this is missing from them.
  fires_as_of: MonotonicTime,
  // The valves that have to drop whatever they're doing and be sent to full.
  to_restore: Set<Int> = Set(),
  // It's none while the bookings can't be read.
  booking: Booking? = none,
}
  claim @readings.size == @newest.size == @valves.size == @network.zones.size
  // Rule 1: a zone never seems better off, or more lately read, than its newest reading shows.
  claim every zone in 0..@readings.size { is_no_better(@readings[zone], @newest[zone]) }
  claim every method except [note_reading] { @readings == old @readings and @newest == old @newest }
  // Rule 4: each gauge's count is for its newest pressure, and only a reading starts it afresh.
  claim @plateaus.by_zone.size == @newest.size
  claim every zone in 0..@newest.size {
    @plateaus.by_zone[zone]?.pressure == @newest[zone]?.pressure
  }
  claim every method except [note_reading] { plateau.carries_on(@plateaus, old @plateaus) }
  claim every zone in @fires { 0 <= zone < @network.zones.size }
  // Rule 2: upstream and downstream valves are never lowered in the same settling period.
  claim every upstream in 0..@valves.size {
    every downstream in 0..@valves.size {
      if upstream != downstream and @network.paths[downstream].has(upstream) {
        @are_apart(upstream, downstream, zone: downstream)
      }
    }
  }
  // Rule 4: nor are any two valves that feed one zone.
  claim every zone, path in @network.paths {
    every one in path {
      every other in path {
        if one != other { @are_apart(one, other, zone) }
      }
    }
  }
  // Rule 3: a request lasts until it's no longer listed, and a restore until it's accepted.
  claim every method except [note_fires] { @fires == old @fires }
  claim every method except [note_look] { @fires_as_of == old @fires_as_of }
  claim every method except [note_restored] { @to_restore.has_all(old @to_restore) }
  // Rule 9: it knows of the bookings only what it's told.
  claim every method except [note_booking] { @booking == old @booking }
  // Rule 2: no reduction is forgotten.
  claim every method except [decide] {
    every valve in 0..@valves.size {
      @valves[valve].motion.lowered_at == (old @valves)[valve].motion.lowered_at
    }
  }
  // The rules are judged by the config that it was given.
  claim every method {
    @network == old @network and @night == old @night and @pace == old @pace
  }
  // No settling period is cut short.
  claim every method {
    every valve in 0..@valves.size {
      @valves[valve].motion.moved_at >= (old @valves)[valve].motion.moved_at
    }
  }
  // Rule 10: no fire is forgotten, and a valve's setting is known only by reading it.
  claim every method {
    every valve in 0..@valves.size { @valves[valve].held_until >= (old @valves)[valve].held_until }
  }
  claim every method except [decide, note_poll_while_restoring, note_position] {
    every valve in 0..@valves.size { has_same_reads(@valves[valve], (old @valves)[valve]) }
  }

pub fn Keeper.new(network: Network, night: Timetable, pace: Pace, now: MonotonicTime) -> Keeper {
  claim result.network == network and result.night == night and result.pace == pace
  claim every reading in result.readings { reading is none }
  claim result.booking is none and result.fires_as_of == now

  // Starting begins a settling period, and no valve has been read.
  claim every valve in result.valves {
    valve.motion.moved_at >= now + pace.call and valve.motion.revision is none
  }

  claim every valve in result.valves { valve.last_read.setting is none and valve.held_until == now }

  count = network.zones.size
  Keeper {
    network,
    night,
    pace,
    readings: List.filled(count, none),
    newest: List.filled(count, none),
    plateaus: Plateaus(count),
    valves: List.filled(count, Valve(now, pace)),
    fires_as_of: now,
  }
}

pub fn Keeper.note_reading(edit self, zone: Int, reading: Reading) {
  claim identical(self, Keeper {
    ..old self,
    readings: @readings,
    newest: @newest,
    plateaus: @plateaus,
  })

  claim every other in 0..@readings.size {
    other == zone
      or (@readings[other] == (old @readings)[other] and @newest[other] == (old @newest)[other])
  }

  // A reading is kept whole or not at all, so no pressure is given another reading's time.
  claim @readings[zone] == reading or @readings[zone] == (old @readings)[zone]
  claim if (old @newest)[zone] is some(newest) and reading.taken_at < newest.taken_at {
    @newest[zone] == newest
  } else {
    @newest[zone] == reading and @readings[zone] == reading
  }

  // Rule 4: a gauge's count lasts until its pressure changes.
  claim every each in 0..@newest.size {
    if @newest[each]?.pressure == (old @newest)[each]?.pressure {
      identical(@plateaus.by_zone[each], (old @plateaus).by_zone[each])
    }
  }

  // Bad news is never ignored.
  claim @readings[zone] is some(kept) and kept.pressure <= reading.pressure

  if @newest[zone] is some(newest) and reading.taken_at < newest.taken_at {
    if @readings[zone] is some(in_use) and reading.pressure > in_use.pressure { return }
  } else {
    @plateaus.note_pressure(zone, reading.pressure)
    @newest[zone] = reading
  }

  @readings[zone] = reading
}

// The flow of each zone that has a fresh reading of it, and on a reference night is undisturbed.
pub fn Keeper.samples(self, now: MonotonicTime, is_reference: Bool) -> Map<Text, Sample> {
  // Rule 6: every sample is a fresh reading from the zone that it names, and none is left out.
  claim every name, _ in result { @network.zones.any(zone => zone.name == name) }
  claim every at, zone in @network.zones {
    if @readings[at] is some(reading)
        and reading.flow is some(flow)
        and now - reading.taken_at <= @pace.stale
        and (not is_reference or @is_fit_for_reference(at, reading, now)) {
      result.get(zone.name)
        == Sample { flow, pressure: reading.pressure, age: now - reading.taken_at }
    } else {
      not result.has(zone.name)
    }
  }

  var samples = Map<Text, Sample>()
  for at, zone in @network.zones {
    invariant every later in at..@network.zones.size { not samples.has(@network.zones[later].name) }

    reading = @readings[at] else continue
    if is_reference and not @is_undisturbed(at, now) { continue }
    if reading.flow is some(flow) and now - reading.taken_at <= @pace.stale {
      samples[zone.name] = Sample { flow, pressure: reading.pressure, age: now - reading.taken_at }
    }
  }

  samples
}

fn Keeper.is_undisturbed(self, zone: Int, now: MonotonicTime) -> Bool {
  not @is_held(zone)
    and not @may_show_past_fire(zone)
    and @network.paths[zone].all(valve => @is_known_full(valve, now))
}

fn Keeper.is_known_full(self, valve: Int, now: MonotonicTime) -> Bool {
  setting = @valves[valve].last_read.setting else return false
  @network.zones[valve].is_at_full(setting) and now - @valves[valve].last_read.at <= @pace.stale
}

fn Keeper.is_held(self, valve: Int) -> Bool { @fires.any(fire => @network.feeds(valve, fire)) }

fn Keeper.may_show_past_fire(self, zone: Int) -> Bool {
  @readings[zone] is some(reading) and reading.taken_at < @valves[zone].held_until
}

// Whether some gauge has yet to catch up with an all-clear.
pub fn Keeper.awaits_reading(self) -> Bool {
  any zone in 0..@readings.size { @may_show_past_fire(zone) }
}

// Takes all the zones that have a firefighting request now. A new request restores even the valves
// that seem to be at full, since a reduction may be on its way to one, and the restore voids it.
pub fn Keeper.note_fires(edit self, zones: [Int], now: MonotonicTime) {
  require zones.all(zone => 0 <= zone < @network.zones.size)
  claim @fires == zones

  // Rule 3: a new request leaves out no valve on its supply path, and drops no earlier restore.
  claim every zone in zones {
    (old @fires).has(zone) or every valve in @network.paths[zone] { @to_restore.has(valve) }
  }

  claim @to_restore.has_all(old @to_restore)

  // Rule 10: a request that ends leaves its time on each valve of its supply path.
  claim every zone in old @fires {
    every valve in @network.paths[zone] { @valves[valve].held_until >= now }
  }

  for valve in 0..@valves.size {
    if @is_held(valve) {
      @valves[valve].held_until = max(@valves[valve].held_until, now)
    }
  }

  for zone in zones {
    if not @fires.has(zone) { @to_restore.extend(@network.paths[zone]) }
  }

  @fires = zones
}

// Takes the start of a look at the requests, whose findings have been noted.
pub fn Keeper.note_look(edit self, began_at: MonotonicTime) {
  claim identical(self, Keeper { ..old self, fires_as_of: began_at })

  @fires_as_of = began_at
}

pub fn Keeper.must_restore(self, valve: Int) -> Bool { @to_restore.has(valve) }

pub fn Keeper.note_restored(edit self, valve: Int, now: MonotonicTime) {
  claim @fires == old @fires
  claim @valves[valve].motion.moved_at >= now
  claim every other in old @to_restore { other == valve or @to_restore.has(other) }

  @to_restore.swap_remove(valve)
  @valves[valve].motion.note_move(now)
}

pub fn Keeper.note_booking(edit self, booking: Booking?) {
  claim identical(self, Keeper { ..old self, booking })

  @booking = booking
}

// Returns none if it can't tell.
pub fn Keeper.is_booked(self, night: Date) -> Bool? {
  claim every is_booked: Bool {
    (result == is_booked) == (@booking == Booking { night, is_booked })
  }

  booking = try @booking
  if booking.night == night { booking.is_booked } else { none }
}

// Says what to do with a valve that has just been read, and takes it that this is done at once.
pub fn Keeper.decide(edit self, poll: Poll) -> Move {
  require 0 <= poll.valve < @valves.size
  spec own = (old @network).zones[poll.valve]
  spec earlier = (old @valves)[poll.valve]
  spec setting = poll.position.setting

  // Rule 1: no valve is lowered while a zone it feeds is below its minimum or has stale readings.
  // Such a zone gets help from every valve that has any to give.
  claim if result is :lower(_) { @are_fed_zones_supplied(poll) }
  claim if setting < own.full and @may_feed_short(poll) { result is :raise(_, _) }

  // One that's known to be short waits no longer than `open` from the first step that does nothing.
  claim if @feeds_known_short(poll.valve, poll.now)
      and poll.now - first_unanswered(earlier, poll).at >= @pace.open {
    keeps_full(result, setting, own)
  }

  claim if result is :raise(to, _) and to < own.full {
    @valves[poll.valve].steps_up.unanswered == first_unanswered(earlier, poll)
  }

  // Rule 2: each move is noted, and a valve's steps down are its zone's settling time apart.
  claim has_noted_read(@valves, old @valves, poll)
  claim @has_noted_move(old @valves, poll, result)
  claim if result is :lower(_) and earlier.motion.lowered_at is some(ordered) {
    poll.now - ordered >= @pace.call + settling_time(own, @pace)
  }

  // Rule 3: a fire's supply path stays at full pressure, and no reduction outlasts a restore.
  claim if @feeds_fire(poll.valve) { keeps_full(result, setting, own) }
  claim if result is :lower(_) { @is_clear_of_restores(poll.valve) }
  claim @to_restore == old @to_restore

  // Rule 4: a step is small, and every street that it reaches can spare it.
  claim if result is :lower(to) { 0 < setting - to <= @pace.step and to >= own.lowest }
  claim if result is :lower(to) { @can_fed_zones_spare(poll, setting - to) }
  claim if result is :lower(to) { @can_stuck_gauges_spare(poll, setting - to) }
  claim if result is :lower(_) { @have_fed_zones_settled(poll, old @valves) }

  // Rule 5: the climb to full is never undone, and a valve that's behind it catches up, though
  // never past full. It's full all day, and that isn't left to a poll that may come too late.
  spec lowest_now = (old @night).floor(own, poll.time_of_day)
  claim if result is :lower(_) { @night.is_trimming(poll.time_of_day) }
  claim if setting < lowest_now { result is :raise(to, _) and to >= lowest_now }
  claim if result is :raise(to, _) { setting < to <= own.full }
  claim if @is_day_or_nearly(poll.time_of_day) { keeps_full(result, setting, own) }

  // Rule 9: no valve is lowered unless tonight is known not to be booked, and on a night that is,
  // it's kept at full.
  claim if result is :lower(_) {
    @booking == Booking { night: poll.tonight, is_booked: false }
  }

  claim if @booking == (Booking { night: poll.tonight, is_booked: true }) {
    keeps_full(result, setting, own)
  }

  fed = @fed_zones(poll.valve)
  @note_position(poll, fed)
  @review_steps_up(poll, fed)
  if @raise_due(poll, fed) is some(raise) {
    @note_raise(poll, raise.to)
    return :raise(raise.to, raise.why)
  }

  is_ready =
    @may_lower(poll, fed) and @plateaus.allow_step(fed, @network.zones, @pace.step, @pace.margin)
  if not is_ready {
    @valves[poll.valve].turns.stop_waiting()
    return :hold
  }

  waited = @valves[poll.valve].turns.keep_waiting(poll.now)
  if not @has_turn(poll, fed, waited) { return :hold }

  to = max(poll.position.setting - @pace.step, @network.zones[poll.valve].lowest)
  @valves[poll.valve].note_reduction(poll.position.setting, to, poll.now)
  @plateaus.note_ordered(fed, poll.valve)
  :lower(to)
}

// Takes a poll of a valve that's being restored, which leaves nothing to decide. The tries at its
// restore serve for any raise that's due, so that's noted as made.
pub fn Keeper.note_poll_while_restoring(edit self, poll: Poll) {
  require 0 <= poll.valve < @valves.size

  // Rule 2: the read is noted, and so is each raise that `decide` would have had to call for.
  spec own = (old @network).zones[poll.valve]
  spec lowest_now = (old @night).floor(own, poll.time_of_day)
  claim has_noted_read(@valves, old @valves, poll)
  claim if poll.position.setting < lowest_now
      or (poll.position.setting < own.full and @wants_more_pressure(poll)) {
    @valves[poll.valve].motion.moved_at >= poll.now + @pace.call
  }

  fed = @fed_zones(poll.valve)
  @note_position(poll, fed)
  @review_steps_up(poll, fed)
  match @raise_due(poll, fed) {
    some(raise) => @note_raise(poll, raise.to)
    none => @valves[poll.valve].turns.stop_waiting()
  }
}

// The gauges that have newly held back a step by not changing.
pub fn Keeper.take_suspects(edit self) -> List<Suspect> { @plateaus.take_suspects() }

// A valve that can't be read may still take commands, and mustn't be left trimmed.
pub fn Keeper.decide_unread(
  edit self,
  valve: Int,
  now: MonotonicTime,
  time_of_day: TimeOfDay,
  tonight: Date,
) -> Move {
  spec is_reference = (old @booking) == Booking { night: tonight, is_booked: true }
  claim result is not :lower(_)
  claim if result is :raise(_, _) { @valves[valve].motion.moved_at >= now + @pace.call }
  claim @valves[valve].last_read.at == (old @valves)[valve].last_read.at
  claim if now - @valves[valve].last_read.at > @pace.stale
      or is_reference
      or @night.is_day_within(time_of_day, @pace.poll + @pace.call * 3) {
    result is :raise(to, _) and to == @network.zones[valve].full
  }

  // Rule 1: a zone that's known to be short doesn't wait for any valve on its supply path.
  claim if @feeds_known_short(valve, now) {
    result is :raise(to, _) and to == @network.zones[valve].full
  }

  // Any other failed read by night waits.
  claim result is :hold
    or is_reference
    or now - @valves[valve].last_read.at > @pace.stale
    or @night.is_day_within(time_of_day, @pace.poll + @pace.call * 3)
    or @feeds_known_short(valve, now)

  can_wait = now - @valves[valve].last_read.at <= @pace.stale
    and not @is_full_due(time_of_day)
    and @is_booked(tonight) != true
    and not @fed_zones(valve).any(zone => @is_short(zone, now))
  if can_wait { return :hold }
  @valves[valve].motion.note_move(now + @pace.call)
  :raise(@network.zones[valve].full, :unreadable)
}

fn Keeper.fed_zones(self, valve: Int) -> List<Int> {
  claim every zone in 0..@valves.size { result.has(zone) == @network.paths[zone].has(valve) }

  var fed = List<Int>()
  for zone in 0..@valves.size {
    if @network.feeds(valve, zone) { fed.push(zone) }
  }

  fed
}

fn Keeper.note_position(edit self, poll: Poll, fed: [Int]) {
  earlier = @valves[poll.valve].last_read.setting
  @valves[poll.valve].note_position(poll.position, poll.now)
  @plateaus.note_setting(fed, poll.valve, poll.position.setting, earlier)
}

// Gives up on steps that have done nothing, for as long as a zone is short.
fn Keeper.review_steps_up(edit self, poll: Poll, fed: [Int]) {
  if not @valves[poll.valve].steps_up.have_failed(poll.now, @pace) { return }
  if @reason_for_full(poll) is not none { return }  // It takes no steps meanwhile.
  are_skipped = @is_below_full(poll) and @is_any_short(fed, poll.now)
  @valves[poll.valve].steps_up.are_skipped = are_skipped
}

fn Keeper.is_any_short(self, zones: [Int], now: MonotonicTime) -> Bool {
  claim every zone in 0..@readings.size {
    if zones.has(zone) and @is_known_short(zone, now) { result }
  }

  zones.any(zone => @is_short(zone, now))
}

// The newest reading counts too, since the one that the zone is judged by may be older and stale.
fn Keeper.is_short(self, zone: Int, now: MonotonicTime) -> Bool {
  [@readings[zone], @newest[zone]].any(known => {
    known is some(reading)
      and now - reading.taken_at <= @pace.stale
      and reading.pressure < @network.zones[zone].minimum
  })
}

fn Keeper.is_below_full(self, poll: Poll) -> Bool {
  poll.position.setting < @network.zones[poll.valve].full
}

// Whether a fire or a booking calls for the valve to be at full, whatever the gauges show.
fn Keeper.reason_for_full(self, poll: Poll) -> Reason? {
  if @is_held(poll.valve) { return :fire }
  is_reference = @is_booked(poll.tonight) == true and @night.is_night(poll.time_of_day)
  if is_reference and @is_below_full(poll) { :reference } else { none }
}

fn Keeper.raise_due(self, poll: Poll, fed: [Int]) -> Raise? {
  if not @is_below_full(poll) { return none }
  zone = @network.zones[poll.valve]
  if @reason_for_full(poll) is some(why) { return Raise { to: zone.full, why } }

  floor = @floor(poll)
  why: Reason = if poll.position.setting < floor { :morning } else { try @need(fed, poll.now) }
  if @valves[poll.valve].steps_up.are_skipped { return Raise { to: zone.full, why } }
  Raise { to: max(floor, min(poll.position.setting + @pace.step, zone.full)), why }
}

// The lowest that the timetable lets the valve be.
fn Keeper.floor(self, poll: Poll) -> Level {
  zone = @network.zones[poll.valve]
  if @is_full_due(poll.time_of_day) { zone.full } else { @night.floor(zone, poll.time_of_day) }
}

// The next poll's raise may take effect only after this poll's call, the pause, a read and its own
// call.
fn Keeper.is_full_due(self, time_of_day: TimeOfDay) -> Bool {
  @night.is_day_within(time_of_day, @pace.poll + @pace.call * 3)
}

// Why these zones need more pressure, if they do. Help starts halfway through the margin, which is
// before anyone goes short, and far enough from where reductions stop that the two don't alternate.
fn Keeper.need(self, zones: [Int], now: MonotonicTime) -> Reason? {
  claim every zone in 0..@readings.size {
    if result is none and zones.has(zone) {
      @readings[zone] is some(reading)
        and now - reading.taken_at <= @pace.stale
        and reading.pressure >= @network.zones[zone].minimum
    }
  }

  for zone in zones {
    reading = @readings[zone] else return :stale_readings
    if now - reading.taken_at > @pace.stale { return :stale_readings }
    if (reading.pressure - @network.zones[zone].minimum) * 2 < @pace.margin { return :low_pressure }
  }

  none
}

fn Keeper.note_raise(edit self, poll: Poll, to: Level) {
  is_step = to < @network.zones[poll.valve].full
  edit raised = @valves[poll.valve]
  if is_step { raised.steps_up.note_step(poll.position.setting, poll.now) }
  raised.motion.note_move(poll.now + @pace.call)
  raised.turns.stop_waiting()
}

// Whether the valve may take a step down, if its gauges are sound and its turn has come.
fn Keeper.may_lower(self, poll: Poll, fed: [Int]) -> Bool {
  proved require every zone in 0..@valves.size {
    fed.has(zone) == @network.paths[zone].has(poll.valve)
  }

  claim if result { @can_fed_zones_spare(poll, @pace.step) }
  claim if result { @have_fed_zones_settled(poll, @valves) }
  claim if result { @are_reductions_past(poll) }

  // A valve that's above its full setting was opened by someone else, who had a reason.
  @floor(poll) < poll.position.setting <= @network.zones[poll.valve].full
    and @night.is_trimming(poll.time_of_day)
    and @is_booked(poll.tonight) == false
    and not @is_held(poll.valve)
    and not @must_restore(poll.valve)
    and @fires_as_of > @valves[poll.valve].motion.moved_at
    and not @is_sitting_out(poll.valve, @longest_settle(fed), poll.now)
    and fed.all(zone => @can_spare_step(zone, poll.now))
}

// A valve that ignores reductions sits out some turns, or it would hold up those below it all
// night. Each turn includes a head start, since they have those to wait out meanwhile. The turns
// follow the settling period, or a quick valve would be back before a slow zone below it was ready.
fn Keeper.is_sitting_out(self, valve: Int, period: Duration, now: MonotonicTime) -> Bool {
  turns_missed = @valves[valve].turns.to_sit_out()
  turn = @settle(valve) + @head_start()
  not @valves[valve].motion.has_rested(period, now - turn * turns_missed, @pace)
}

fn Keeper.can_spare_step(self, zone: Int, now: MonotonicTime) -> Bool {
  reading = @readings[zone] else return false

  // It has to stay fresh for as long as the reduction may be on its way.
  0s <= now - reading.taken_at <= @pace.stale - @pace.call
    and reading.pressure - @pace.step >= @network.zones[zone].minimum + @pace.margin
    and @has_settled(zone, reading.taken_at)
}

fn Keeper.settle(self, zone: Int) -> Duration {
  claim result == settling_time(@network.zones[zone], @pace)

  @network.zones[zone].settle else @pace.settle
}

// A valve's move isn't over until the slowest of the zones that it feeds has settled.
fn Keeper.longest_settle(self, fed: [Int]) -> Duration {
  // In a town with no other times, that takes the pace's.
  claim if @has_no_own_times() { result == @pace.settle }

  fed.map(zone => @settle(zone)).max() else panic("a valve feeds its own zone")
}

// A zone hasn't settled while a slower one that its water comes through has yet to.
fn Keeper.has_settled(self, zone: Int, at: MonotonicTime) -> Bool {
  claim if result { is_settled(zone, at, @network, @pace, @valves, @valves) }

  // In a town with no other times, it waits for the pace's and no longer.
  claim if @has_no_own_times() {
    result == @network.paths[zone].all(
      valve => @valves[valve].motion.has_rested(@pace.settle, at, @pace)
    )
  }

  settle = @settle(zone)
  @has_path_rested(zone, at)
    and @network.paths[zone].all(above => @settle(above) <= settle or @has_path_rested(above, at))
}

// Whether the zone has had its settling time since any valve on its supply path moved.
fn Keeper.has_path_rested(self, zone: Int, at: MonotonicTime) -> Bool {
  settle = @settle(zone)
  @network.paths[zone].all(valve => @valves[valve].motion.has_rested(settle, at, @pace))
}

// Upstream valves get a head start, because once a zone has spent what it can spare, nothing above
// it can be lowered. It's long enough for every gauge to give a settled reading.
fn Keeper.head_start(self) -> Duration { @pace.stale + @pace.poll }

// A valve that has just had a turn needn't wait out the head starts again.
fn Keeper.has_turn(self, poll: Poll, fed: [Int], waited: Duration) -> Bool {
  head_start = @head_start()
  waited >= head_start * (@network.paths[poll.valve].size - 1)
    or (@valves[poll.valve].motion.lowered_at is some(ordered)
      and poll.now - ordered < @pace.call + @longest_settle(fed) + head_start)
}
