// The running keeper. Each gauge and each valve has a task of its own, so a device that hangs holds
// up no other. They share one Keeper, whose decisions run from start to finish without a wait.
// Files are only used inside `cores.without_blocking`, or a disk that hung would stop every task.
import cores
import tasks
import time { Date, TimeOfDay }
import ./bookings
import ./config { Config }
import ./fires
import ./gateway { Gateway }
import ./inlet { Inlet }
import ./keeper { Booking, Keeper, Poll, Reason }
import ./pinned_folder { PinnedFolder }
import ./readings { Position }
import ./records
import ./restore
import ./timetable { Timetable }
import ./trouble { Trouble }

const fire_check_interval = 200ms
const booking_check_interval = 1s
const listing_limit = 5s
const record_interval = 10s  // It's well under a minute, so that none is missed.
const fires_changed = tasks.Notify.new()

shared port State = Keeper {
  note_reading,
  note_fires,
  note_look,
  note_booking,
  must_restore,
  note_restored,
  note_poll_while_restoring,
  decide,
  decide_unread,
  take_suspects,
  is_booked,
  awaits_reading,
  samples,
}

// Runs until it's canceled.
pub fn run(town: Config, pinned: PinnedFolder, field: Gateway) {
  count = town.network.zones.size
  with State = Keeper(town.network, town.night, town.pace, Clock.monotonic()) {
    _ = tasks.all(
      () => watch_fires(town, pinned),
      () => watch_bookings(town, pinned),
      () => keep_records(town, pinned),
      () => tasks.each_index(count, zone => poll_gauge(town, field, zone)),
      () => tasks.each_index(count, valve => tend_valve(town, field, valve)),
    )
  }
}

// Returns none if the listing fails or takes too long. One that's given up on keeps a thread, so
// once the listings are failing, the next waits for the disk however long that takes.
fn try_listing<T, E: Shown>(edit problems: Trouble, list: fn() -> T fails E) -> T? {
  limit = if problems.is_failing { forever } else { listing_limit }
  found = tasks.limit_waits(limit, list) catch e {
    problems.note_failure("{e}")
    return none
  }

  problems.note_success()
  found
}

fn watch_fires(town: Config, pinned: PinnedFolder) {
  // Rule 3: a zone's hold ends only if the requests were read, and it had none.
  claim before State.note_fires(zones, _) {
    (last look_for_fires returned look and look.zones == zones)
      or every zone in 0..town.network.zones.size { zones.has(zone) }
  }

  // Rule 3: a look counts only once the Keeper has been told what it found.
  claim before State.note_look(began_at) {
    last look_for_fires returned look and look.began_at == began_at and was_told_of(look.zones)
  }

  var problems = Trouble("reading firefighting requests"), known = List<Int>()
  while not tasks.is_canceled() {
    invariant was_told_of(known)

    look = try_listing(edit problems, () => look_for_fires(town, pinned))
    if tasks.is_canceled() { return }

    // If the requests can't be read or understood, there may be a fire anywhere.
    zones = look?.zones else List.filled_by(town.network.zones.size, zone => zone)
    if zones != known {
      State.note_fires(zones, Clock.monotonic())
      fires_changed.wake_all()
      log_fires(town, known, zones)
      known = zones
    }

    if look is some(done) { State.note_look(done.began_at) }
    _ = tasks.sleep(fire_check_interval)
  }
}

spec fn was_told_of(zones: [Int]) -> Bool {
  (last State.note_fires(told, _) returned _ and told == zones)
    or (State.note_fires never called and zones.is_empty())
}

data Look { began_at: MonotonicTime, zones: List<Int> }

fn look_for_fires(town: Config, pinned: PinnedFolder) -> Look {
  // Rule 3: it's dated from before the listing, however long that takes.
  claim before Clock.monotonic() { fires.list never called }
  claim if succeeds {
    last Clock.monotonic returned began_at
      and last fires.list returned zones
      and result == Look { began_at, zones }
  }

  began_at = Clock.monotonic()
  Look { began_at, zones: cores.without_blocking(() => fires.list(pinned, town)) }
}

fn log_fires(town: Config, earlier: [Int], current: [Int]) {
  for at, zone in town.network.zones {
    if current.has(at) and not earlier.has(at) {
      Log.line("zone {zone.name}: held for firefighting")
    }

    if earlier.has(at) and not current.has(at) { Log.line("zone {zone.name}: all clear") }
  }
}

fn watch_bookings(town: Config, pinned: PinnedFolder) {
  // Rule 9: the Keeper is told just what has been found.
  claim before State.note_booking(booking) {
    if booking is some(found) { last look_up_booking(town) returned found }
  }

  var problems = Trouble("reading the bookings")
  while not tasks.is_canceled() {
    State.note_booking(try_listing(edit problems, () => look_up_booking(town, pinned)))
    _ = tasks.sleep(booking_check_interval)
  }
}

fn look_up_booking(town: Config, pinned: PinnedFolder) -> Booking {
  // Rule 9: a night is judged by a listing that began after it did, when booking had closed.
  claim before bookings.list(_) { read_clocks returned _ }
  claim read_clocks.calls.size == 1
  claim if succeeds {
    last read_clocks(town) returned now
      and last bookings.list returned dates
      and result == Booking { night: now.night, is_booked: dates.has(now.night) }
  }

  night = read_clocks(town).night
  dates = cores.without_blocking(() => bookings.list(pinned))
  Booking { night, is_booked: dates.has(night) }
}

fn keep_records(town: Config, pinned: PinnedFolder) {
  // Rule 6: what's saved is the Keeper's samples, under the minute that the timetable gave.
  claim before records.add_samples(_, _, minute, samples, _) {
    last Timetable.measuring_minute returned some(minute)
      and last State.samples returned taken
      and identical(samples, taken)
  }

  // Rule 10: they're taken and saved for a reference night just if that night is known to be one.
  claim before records.add_samples(_, date, _, _, is_reference) {
    last State.is_booked(date) returned some(is_reference)
      and last State.samples(_, is_reference) returned _
  }

  var problems = Trouble("keeping records")
  while tasks.sleep(record_interval) is :woke {
    now = town.time_zone.to_local(Clock.now())
    date = town.night.latest_measured(now)
    if town.night.measuring_minute(now.time) is some(minute) {
      is_reference = State.is_booked(date) else continue

      // A minute that follows an all-clear needn't be lost, if there's time to come back to it.
      can_wait = town.night.left_of_minute(now.time) > record_interval * 2
      if is_reference and can_wait and State.awaits_reading() { continue }

      samples = State.samples(Clock.monotonic(), is_reference)
      problems.watch(() => cores.without_blocking(() => {
        // Or saving would make a new saved/, in the way of the one that's missing.
        pinned.confirm()
        records.add_samples(town, date, minute, samples, is_reference)
      }))
    } else if not town.night.is_night(now.time) {
      problems.watch(() => cores.without_blocking(() => records.publish_report_once(town, date)))
    }
  }
}

fn poll_gauge(town: Config, field: Gateway, zone: Int) {
  // A zone is judged only by what its own gauge has just shown.
  claim before State.note_reading(noted, reading) {
    noted == zone and last Gateway.read_gauge(_, town.network.zones[zone].name) returned reading
  }

  name = town.network.zones[zone].name
  var problems = Trouble("gauge {name}")
  while not tasks.is_canceled() {
    problems.watch(() => State.note_reading(zone, field.read_gauge(name)))
    _ = tasks.sleep(town.pace.poll)
  }
}

fn tend_valve(town: Config, field: Gateway, valve: Int) {
  claim before restore_for_fire(_, _, restored, _, _, _) { restored == valve }

  zone = town.network.zones[valve]
  var problems = Trouble("valve {zone.name}"), inlet = Inlet(zone, town.pace)
  var next_poll = Clock.monotonic()
  while not tasks.is_canceled() {
    if State.must_restore(valve) {
      restore_for_fire(town, field, valve, next_poll, edit problems, edit inlet)
      _ = tasks.sleep(restore.retry_delay)
      continue
    }

    // A fire doesn't wait for the next poll, or for a reduction that's under way.
    tasks.cancel_when(
      () => {
        problems.watch(() => {
          adjust(town, field, valve, edit inlet)
          log_stuck_gauges(town)  // Deciding on a step is what finds them.
        })

        next_poll = Clock.monotonic() + town.pace.poll
        _ = tasks.sleep(town.pace.poll)
      },
      () => {
        _ = fires_changed.wait_until(forever, () => State.must_restore(valve))
      },
    )
  }
}

fn restore_for_fire(
  town: Config,
  field: Gateway,
  valve: Int,
  next_poll: MonotonicTime,
  edit problems: Trouble,
  edit inlet: Inlet,
) {
  require inlet.zone == town.network.zones[valve]

  // A restore is owed until the gateway has accepted it.
  spec own = town.network.zones[valve]
  claim before State.note_restored(_, _) { Gateway.raise(_, own.name, own.full) returned _ }
  claim before State.note_restored(restored, _) { restored == valve }
  claim Gateway.raise(_, own.name, own.full) called

  inlet.restore(field, edit problems, (edit polled) => {
    var pause = max(next_poll - Clock.monotonic(), 0s)
    while tasks.sleep(pause) is :woke {
      poll_while_restoring(town, field, valve, edit polled)
      pause = town.pace.poll
    }
  }) catch _ {
    return  // The keeper is stopping.
  }

  State.note_restored(valve, Clock.monotonic())
}

// The tries at its restore have the valve logged as failing, so a read that fails needn't be.
fn poll_while_restoring(town: Config, field: Gateway, valve: Int, edit inlet: Inlet) {
  require inlet.zone == town.network.zones[valve]

  // The Keeper is told of each read, as it is of any other.
  claim after Gateway.read_valve returned _ { State.note_poll_while_restoring called }
  claim before State.note_poll_while_restoring(poll) { is_latest_read(poll, town, valve) }

  position = inlet.read(field) catch _ { return }
  State.note_poll_while_restoring(read_clocks(town).poll(valve, position))
}

fn adjust(town: Config, field: Gateway, valve: Int, edit inlet: Inlet) {
  require inlet.zone == town.network.zones[valve]

  // The only reduction that's sent is the one that the Keeper has just decided on.
  claim before Gateway.lower(_, name, to, _, _) {
    name == town.network.zones[valve].name and last State.decide returned :lower(to)
  }

  claim Gateway.lower.calls.size <= 1

  // It decides on what this valve has just shown, and at the time that it was by then.
  claim State.decide.calls.size <= 1 and read_clocks.calls.size <= 1
  claim before read_clocks(_) { Gateway.read_valve returned _ or Gateway.read_valve failed _ }
  claim before State.decide(poll) { is_latest_read(poll, town, valve) }
  claim before State.decide_unread(decided, monotonic, time_of_day, night) {
    decided == valve
      and last read_clocks(town) returned now
      and (monotonic, time_of_day, night) == (now.monotonic, now.time_of_day, now.night)
  }

  // Rule 3: a reduction carries the revision that it was decided on, so any restore since then
  // voids it.
  claim before Gateway.lower(_, _, _, if_revision, _) {
    last State.decide(poll) returned _ and if_revision == poll.position.revision
  }

  // Rules 1, 2 and 4 allow a reduction one call's time to take effect, so that's when it expires.
  claim before Gateway.lower(_, _, _, _, expires_at) {
    last read_clocks returned now and expires_at == now.moment + town.pace.call
  }

  // What's decided is sent.
  claim after State.decide returned :lower(to) {
    Gateway.lower(_, town.network.zones[valve].name, to) called
  }

  claim after State.decide returned :raise(to, _) {
    Gateway.raise(_, town.network.zones[valve].name, to) called
  }

  claim after State.decide_unread returned :raise(to, _) {
    Gateway.raise(_, town.network.zones[valve].name, to) called
  }

  // Every poll leads to a decision, even if the valve can't be read.
  claim after Gateway.read_valve returned _ { State.decide called }
  claim after Gateway.read_valve failed _ { State.decide_unread(valve) called }
  claim Gateway.read_valve.calls.size == 1

  // Rule 7: it's called restored on this poll's read, which comes before any raise of this poll's.
  claim before Inlet.read(_, _) { Gateway.raise never called }

  position = inlet.read(field) catch e {
    now = read_clocks(town)
    if State.decide_unread(valve, now.monotonic, now.time_of_day, now.night) is :raise(to, why) {
      inlet.raise(field, to, why)
    }

    fail e
  }

  now = read_clocks(town)
  match State.decide(now.poll(valve, position)) {
    :hold => {}
    :raise(to, why) => inlet.raise(field, to, why)
    :lower(to) => inlet.lower(field, to, position.revision, now.moment + town.pace.call)
  }
}

// The poll has what this valve has just shown, and the time that it was by then.
spec fn is_latest_read(poll: Poll, town: Config, valve: Int) -> Bool {
  last Gateway.read_valve(_, town.network.zones[valve].name) returned position
    and last read_clocks(town) returned now
    and (poll.valve, poll.position) == (valve, position)
    and (poll.now, poll.time_of_day, poll.tonight) == (now.monotonic, now.time_of_day, now.night)
}

fn log_stuck_gauges(town: Config) {
  for suspect in State.take_suspects() {
    Log.line("gauge {town.network.zones[suspect.zone].name}: may be stuck at {suspect.pressure} m")
  }
}

data Now { moment: Moment, monotonic: MonotonicTime, time_of_day: TimeOfDay, night: Date }

fn Now.poll(self, valve: Int, position: Position) -> Poll {
  Poll { valve, position, now: @monotonic, time_of_day: @time_of_day, tonight: @night }
}

fn read_clocks(town: Config) -> Now {
  // A reduction's expiry counts from the first reading, and its settling period from the second.
  // In this order, a pause between the two can't let it take effect later than the Keeper allows.
  claim before Clock.now() { Clock.monotonic never called }
  claim last Clock.now returned moment and result.moment == moment
  claim last Clock.monotonic returned monotonic and result.monotonic == monotonic
  claim result.time_of_day == town.time_zone.to_local(result.moment).time
  claim result.night == town.night.latest_begun(town.time_zone.to_local(result.moment))

  moment = Clock.now()
  monotonic = Clock.monotonic()
  local = town.time_zone.to_local(moment)
  Now { moment, monotonic, time_of_day: local.time, night: town.night.latest_begun(local) }
}
