import ./network { Meters, Name, Period, Pressure }

// trunk feeds old_town and harbor, and old_town and spring both feed hilltop.
table Site | fed_by: List<Name> {
  trunk    | []
  old_town | ["trunk"]
  hilltop  | ["old_town", "spring"]
  harbor   | ["trunk"]
  spring   | []
}

const tonight = Date { year: 2027, month: 7, day: 14 }

// A keeper with a clock that the test moves.
type Bench { keeper: Keeper, now: MonotonicTime }

// It's settled, and has plenty of pressure everywhere.
fn Bench.new(own_times: [(Site, Period)] = []) -> Bench {
  var bench = Bench.just_started(own_times: own_times)
  for site in Site.all { _ = bench.poll_rigged(site) }
  bench.pass(1h)
  bench
}

fn Bench.just_started(pace: Pace = Pace {}, own_times: [(Site, Period)] = []) -> Bench {
  var zones = Site.all.map(site => {
    Zone { name: site.name, fed_by: site.fed_by, minimum: 20, lowest: 30, full: 50 }
  })

  for (site, settle) in own_times { zones[Int(site)].settle = settle }

  now = Clock.monotonic()
  var keeper = Keeper(Network(zones), Timetable {}, pace, now)
  keeper.note_booking(Booking { night: tonight, is_booked: false })
  Bench { keeper, now }
}

// Every gauge moves meanwhile, and ends at 30.
fn Bench.pass(edit self, period: Duration) {
  @now += period
  @keeper.note_look(@now)
  for site in Site.all {
    @show(site, 29.99)
    @show(site, 30)
  }
}

fn Bench.show(edit self, site: Site, pressure: Pressure, age: Duration = 0s) {
  @keeper.note_reading(Int(site), Reading { pressure, taken_at: @now - age, flow: 1 })
}

// Just calls `Keeper.decide`.
fn Bench.poll(
  edit self,
  site: Site,
  setting: Level = 50,
  revision: Int = 0,
  at: Str = "01:00",
) -> Move {
  time_of_day = TimeOfDay.parse(at) else panic("that's a time")
  position = Position { setting, revision }
  @keeper.decide(Poll { valve: Int(site), position, now: @now, time_of_day, tonight })
}

// Like `poll`, but first overwrites the keeper's notes, as if the valve had been at this setting
// all along, and had waited out every head start.
fn Bench.poll_rigged(
  edit self,
  site: Site,
  setting: Level = 50,
  revision: Int = 0,
  at: Str = "01:00",
) -> Move {
  @keeper.valves[Int(site)].last_read.setting = setting
  @keeper.valves[Int(site)].motion.stood_at = setting
  @keeper.valves[Int(site)].turns.ready_since = @now - 1h
  @poll(site, setting, revision, at)
}

test "a valve goes down a step at a time, as far as its lowest setting" {
  var bench = Bench()
  expect bench.poll_rigged(:harbor) == :lower(49.5)
  bench.pass(309s)
  expect bench.poll_rigged(:harbor, 49.5) == :hold
  bench.pass(1s)
  expect bench.poll_rigged(:harbor, 30.2) == :lower(30)
  bench.pass(1h)
  expect bench.poll_rigged(:harbor, 30) == :hold
}

test "nothing is lowered in the first settling period of a run" {
  var bench = Bench.just_started()
  for site in Site.all { expect bench.poll_rigged(site) == :hold }
  bench.pass(309s)
  for site in Site.all { expect bench.poll_rigged(site) == :hold }
}

test "a zone with no pressure to spare holds its whole supply path, and no other valve" {
  var bench = Bench()
  bench.show(:hilltop, each(-3, 19.99, 22.49))
  expect bench.poll_rigged(each(:trunk, :old_town, :hilltop, :spring)) == :hold
  expect bench.poll_rigged(:harbor) == :lower(49.5)
  bench.show(:hilltop, 22.5)
  expect bench.poll_rigged(:hilltop) == :lower(49.5)
}

test "a reading that's stale, about to be, or from the future holds the supply path" {
  var bench = Bench()
  bench.pass(1h)
  bench.show(:hilltop, 30, age: each(91s, 81s, -1h))
  expect bench.poll_rigged(:trunk) == :hold
  bench.show(:hilltop, 30, age: 80s)
  expect bench.poll_rigged(:trunk) == :lower(49.5)
}

test "an older reading doesn't hide a low one" {
  var bench = Bench()
  bench.pass(1m)
  bench.show(:harbor, 18)
  bench.show(:harbor, 30, age: 20s)
  expect bench.poll_rigged(:harbor) == :hold
}

test "nor do two older readings, of which the first is lower still" {
  var bench = Bench()
  bench.pass(1m)
  bench.show(:harbor, 18)
  bench.show(:harbor, each(17, 18), age: 30s)
  bench.show(:harbor, 30, age: 20s)
  expect bench.poll_rigged(:harbor) == :hold
  bench.pass(10s)
  expect bench.poll_rigged(:harbor) == :lower(49.5)
}

test "valves that share a zone take turns, and others don't wait" {
  var bench = Bench()
  expect bench.poll_rigged(:old_town) == :lower(49.5)
  expect bench.poll_rigged(:harbor) == :lower(49.5)
  site: Site = each(:trunk, :hilltop, :spring)
  bench.pass(309s)
  expect bench.poll_rigged(site) == :hold

  // The period is over, but the readings were taken during it.
  bench.now += 1s
  expect bench.poll_rigged(site) == :hold
  bench.pass(0s)
  expect bench.poll_rigged(site) == :lower(49.5)
}

// Like `pass`, with hilltop's gauge showing this throughout.
fn Bench.pass_stuck(edit self, period: Duration, pressure: Pressure) {
  @now += period
  @keeper.note_look(@now)
  for site in Site.all {
    @show(site, if site == :hilltop { pressure } else { 30 })
  }
}

test "a stuck gauge's last step is spent once, even before its valve is read again" {
  var bench = Bench()
  bench.pass_stuck(0s, 22.5)
  expect bench.poll_rigged(:trunk) == :lower(49.5)
  if each(true, false) { expect bench.poll(:trunk, 49.5, revision: 1) == :hold }
  expect bench.keeper.take_suspects().is_empty()  // It may yet show the step.
  bench.pass_stuck(1h, 22.5)
  expect bench.poll_rigged(:spring) == :hold and bench.poll_rigged(:hilltop) == :hold
  expect bench.keeper.take_suspects() == [Suspect { zone: Int(Site.hilltop), pressure: 22.5 }]
  bench.pass_stuck(1s, 22.51)
  expect bench.poll_rigged(:spring) == :lower(49.5)
}

test "a reduction that's ignored costs a steady gauge nothing" {
  var bench = Bench()
  bench.pass_stuck(0s, 22.5)
  expect bench.poll_rigged(:trunk) == :lower(49.5)
  bench.pass_stuck(1h, 22.5)
  expect bench.poll_rigged(:trunk) == :lower(49.5)
}

test "someone else's move starts a settling period" {
  var bench = Bench()
  expect bench.poll_rigged(:trunk, revision: 1) == :hold
  expect bench.poll_rigged(:hilltop) == :hold
  bench.pass(299s)
  expect bench.poll_rigged(:hilltop) == :hold
  bench.pass(1s)
  expect bench.poll_rigged(:hilltop) == :lower(49.5)
}

type Drift = Int where -15 <= it <= 15  // in centimeters
type Pause = Int where 0 <= it <= 400   // in seconds
type Drifts = List<(Pause, Drift)> where it.size <= 20

test "a step waits a settling time after each move that's seen, and no longer" (drifts: Drifts) {
  var bench = Bench(), stood: Level = 45, setting: Level = 45, moved_at = bench.now
  expect bench.poll(:trunk, setting, revision: 1) == :hold
  for (pause, drift) in drifts {
    bench.pass(1s * pause)
    setting += Meters.units(drift)
    if setting > stood + 0.1 or setting < stood - 0.1 {
      stood = setting
      moved_at = bench.now
    }

    expect bench.poll(:trunk, setting, revision: 1, at: "05:00") == :hold  // It's only read.
    var trunk = copy bench, harbor = copy bench
    is_settled = bench.now - moved_at >= 5m
    expect (trunk.poll(:trunk, setting, revision: 1) is :lower(_)) == is_settled
    expect (harbor.poll_rigged(:harbor) is :lower(_)) == is_settled
  }
}

test "nothing is lowered outside the hours for it, or from above its full setting" {
  var bench = Bench()
  expect bench.poll_rigged(:harbor, at: each("05:00", "05:59", "12:00", "22:59")) == :hold
  expect bench.poll_rigged(:harbor, 55) == :hold
}

test "a zone that nears its minimum has its supply path raised, without waiting to settle" {
  var bench = Bench()
  site: Site = each(:trunk, :old_town, :hilltop, :spring)
  bench.show(:hilltop, 21)
  expect bench.poll_rigged(site, 40) == :hold
  bench.show(:hilltop, 20.99)
  expect bench.poll_rigged(:harbor, 30) == :hold
  expect bench.poll_rigged(site, 40) == :raise(40.5, :low_pressure)
  expect bench.poll_rigged(site, 49.8, revision: 1) == :raise(50, :low_pressure)
}

// Polls trunk a while later, with hilltop at this pressure.
fn Bench.poll_after(
  edit self,
  period: Duration,
  setting: Level,
  hilltop: Pressure = 19.99,
) -> Move {
  @pass(period)
  @show(:hilltop, hilltop)
  @poll_rigged(:trunk, setting)
}

test "a valve whose steps do nothing is sent to full, just while a zone is short" {
  var bench = Bench()
  expect bench.poll_after(0s, 42) == :raise(42.5, :low_pressure)
  expect bench.poll_after(30s, 41.99) == :raise(42.49, :low_pressure)  // It only wobbles.
  expect bench.poll_after(29s, 42) == :raise(42.5, :low_pressure)
  expect bench.poll_after(1s, 42) == :raise(50, :low_pressure)
  expect bench.poll_after(10s, 42, hilltop: 20) == :raise(42.5, :low_pressure)
  expect bench.poll_after(10s, 42) == :raise(50, :low_pressure)
  expect bench.poll_after(10s, 43) == :raise(50, :low_pressure)
  bench.now += 91s
  expect bench.poll_rigged(:trunk, 43) == :raise(43.5, :stale_readings)
}

test "a valve that rises at all, or is lowered again, has its steps timed afresh" {
  var bench = Bench()
  expect bench.poll_after(0s, 42) == :raise(42.5, :low_pressure)
  expect bench.poll_after(1m, 42.01) == :raise(42.51, :low_pressure)
  expect bench.poll_after(59s, 42.01) == :raise(42.51, :low_pressure)
  expect bench.poll_after(1h, 42.01, hilltop: 30) == :lower(41.51)
  expect bench.poll_after(10s, 41.51) == :raise(42.01, :low_pressure)
}

test "a zone whose readings go stale has its supply path raised" {
  var bench = Bench()
  bench.now += 90s
  expect bench.poll_rigged(:trunk, 40) == :hold
  bench.now += 1s
  expect bench.poll_rigged(:trunk, 40) == :raise(40.5, :stale_readings)
}

test "valves follow the floor up before the morning" {
  var bench = Bench()
  expect bench.poll_rigged(:harbor, 40, at: "05:30") == :hold
  expect bench.poll_rigged(:harbor, 40, at: "05:31") == :raise(40.5, :morning)
  expect bench.poll_rigged(:harbor, 40, at: "05:45") == :raise(45, :morning)
  expect bench.poll_rigged(:harbor, 40, at: "06:00") == :raise(50, :morning)
}

test "a valve that stays unreadable is sent to full" {
  var bench = Bench()
  _ = bench.poll_rigged(:harbor)
  at_night = Timetable {}.flow_from
  expect bench.keeper.decide_unread(Int(Site.harbor), bench.now + 90s, at_night, tonight) == :hold
  expect bench.keeper.decide_unread(Int(Site.harbor), bench.now + 91s, at_night, tonight)
    == :raise(50, :unreadable)
}

fn Bench.fail_to_read(edit self, site: Site) -> Move {
  @keeper.decide_unread(Int(site), @now, Timetable {}.flow_from, tonight)
}

test "a fresh reading below the minimum sends any unread valve on that supply path to full" {
  var bench = Bench.just_started()
  site: Site = each(:trunk, :old_town, :hilltop, :spring)
  expect bench.fail_to_read(site) == :hold
  bench.show(:hilltop, 19.99, age: 91s)
  expect bench.fail_to_read(site) == :hold
  bench.show(:hilltop, 19.99, age: 90s)
  expect bench.fail_to_read(site) == :raise(50, :unreadable)
  expect bench.fail_to_read(:harbor) == :hold
  bench.show(:hilltop, 20)
  expect bench.fail_to_read(site) == :hold
}

test "a stale reading that arrives late doesn't hide a fresh one that's short" {
  var bench = Bench.just_started()
  bench.show(:hilltop, 19)
  bench.show(:hilltop, 18, age: 1h)
  expect bench.fail_to_read(:trunk) == :raise(50, :unreadable)
}

// Polls harbor and then trunk for the night's first four hours, and returns where the two end up.
// Harbor has two meters to spare, and once those are spent, trunk can't be lowered at all.
fn race_for_turns(trunk_obeys: Bool) -> List<Level> {
  var bench = Bench(), positions = Site.all.map(_ => Position { setting: 35, revision: 0 })
  for round in 0..1440 {
    at = "{Timetable {}.trim_from.plus(10s * round)}"
    bench.pass(10s)
    bench.show(:harbor, positions[Int(Site.harbor)].setting - 11)
    for site in [Site.harbor, Site.trunk] {
      Position { setting, revision } = positions[Int(site)]
      if bench.poll(site, setting, revision, at) is :lower(to) and (trunk_obeys or site != :trunk) {
        positions[Int(site)] = Position { setting: to, revision: revision + 1 }
      }
    }
  }

  [positions[Int(Site.harbor)].setting, positions[Int(Site.trunk)].setting]
}

test "a valve waits out the head start once, and then goes on at the pace of settling" {
  var bench = Bench()
  for period in [0s, 99s] {
    bench.pass(period)
    expect bench.poll(:harbor) == :hold
  }

  for period in [1s, 310s] {
    bench.pass(period)
    expect bench.poll(:harbor) == :lower(49.5)
  }
}

test "upstream valves go first, so that every valve gets as low as it can" {
  expect race_for_turns(trunk_obeys: true) == [33, 30]
}

test "an upstream valve that ignores its commands doesn't take every turn" {
  expect race_for_turns(trunk_obeys: false) == [33, 35]
}

// One that wobbles is jammed too, but doesn't always show the same setting.
type Condition = sound | inexact | refused | jammed | wobbles

fn after_reduction(position: Position, to: Level, condition: Condition) -> Position {
  revision = position.revision + 1
  match condition {
    :sound => Position { setting: to, revision }
    :inexact => Position { setting: if to == 30 { to } else { to + 0.02 }, revision }
    :refused => position
    :jammed => Position { ..position, revision }
    :wobbles => Position { setting: if revision % 2 == 0 { 31 } else { 30.99 }, revision }
  }
}

// Polls every valve once a minute, from two steps above its lowest setting. Returns each
// reduction's minute and valve, and where the valves end up.
fn Bench.trim(
  edit self,
  conditions: [Condition; 5],
  hours: Int,
) -> (List<(Int, Site)>, List<Position>) {
  var steps = List<(Int, Site)>()
  var positions = Site.all.map(_ => Position { setting: 31, revision: 0 })
  for minute in 0..hours * 60 {
    @pass(1m)
    for at, site in Site.all {
      if @poll(site, positions[at].setting, positions[at].revision) is :lower(to) {
        positions[at] = after_reduction(positions[at], to, conditions[at])
        steps.push((minute, site))
      }
    }
  }

  (steps, positions)
}

test "every valve that works gets its turns, whatever is wrong with the others" (
  conditions: [Condition; 5],
  has_slow_gauges: Bool,
) {
  // Slow gauges make for long head starts, which take more than one night's hours.
  (pace, hours) = if has_slow_gauges {
    (Pace { poll: 1m, stale: 30m }, 24)
  } else {
    (Pace { poll: 1m }, 6)
  }

  var bench = Bench.just_started(pace)
  (_, positions) = bench.trim(conditions, hours)
  for at, condition in conditions {
    if condition is :sound | :inexact { expect positions[at].setting == 30 }
  }
}

table Mains | settle: Period {
  short     | 1m
  usual     | 5m
  long      | 15m
  very_long | 40m
}

test "so does it when the zones have settling times of their own" (
  conditions: [Condition; 5],
  mains: [Mains; 5],
) {
  own_times = Site.all.map(site => (site, mains[Int(site)].settle))
  var bench = Bench.just_started(Pace { poll: 1m }, own_times)
  (_, positions) = bench.trim(conditions, hours: 24)

  // The turns that a valve sits out are of its own zone's time. So quick ones that are broken can
  // between them keep a far slower zone from ever settling (README.md's limits).
  broken = conditions.count(condition => condition is not (:sound | :inexact))
  if broken > 1 and mains.any(each => each is :long | :very_long) { return }
  for at, condition in conditions {
    if condition is :sound | :inexact { expect positions[at].setting == 30 }
  }
}

test "the pace's time has no part in a town whose zones all have their own" (
  conditions: [Condition; 5],
  mains: Mains,
  unused: Period,
) {
  own_times = Site.all.map(site => (site, mains.settle))
  var by_zone = Bench.just_started(Pace { poll: 1m, settle: unused }, own_times)
  var by_pace = Bench.just_started(Pace { poll: 1m, settle: mains.settle })
  expect by_zone.trim(conditions, hours: 6) == by_pace.trim(conditions, hours: 6)
}

fn Bench.burn(edit self, sites: [Site]) { @keeper.note_fires(sites.map(site => Int(site)), @now) }

fn Bench.to_restore(self) -> List<Site> { Site.all.filter(site => @keeper.must_restore(Int(site))) }

test "a fire restores its whole supply path once, and no other valve" {
  var bench = Bench()
  bench.burn([:hilltop])
  expect bench.to_restore() == [:trunk, :old_town, :hilltop, :spring]
  expect bench.poll_rigged(:harbor) == :lower(49.5)

  for site in Site.all { bench.keeper.note_restored(Int(site), bench.now) }
  bench.burn([:hilltop])
  expect bench.to_restore().is_empty()
  bench.burn([:hilltop, :harbor])
  expect bench.to_restore() == [:trunk, :harbor]
}

test "a valve stays at full until the last fire that it feeds is over" {
  var bench = Bench()
  bench.burn([:hilltop, :harbor])
  expect bench.poll_rigged(:trunk, 40) == :raise(50, :fire)
  bench.burn([:harbor])
  bench.pass(1h)
  expect bench.poll_rigged(:trunk) == :hold
  bench.burn([])
  expect bench.poll_rigged(:trunk) == :hold  // Its restore is still owed.
  bench.keeper.note_restored(Int(Site.trunk), bench.now - 1h)
  expect bench.poll_rigged(:trunk) == :lower(49.5)
}

type NearFull = Int where 48 <= it <= 51
type Reads = List<(Pause, NearFull, Bool)> where it.size <= 12

test "a poll during a restore leaves the keeper just as deciding on it would" (
  reads: Reads,
  is_cleared: Bool,
) {
  var bench = Bench()
  bench.burn([:hilltop])
  if is_cleared { bench.burn([]) }
  for (pause, setting, is_short) in reads {
    bench.pass(1s * pause)
    if is_short { bench.show(:hilltop, 19) }
    poll = Poll {
      valve: Int(Site.old_town),
      position: Position { setting: Meters.units(setting * 100), revision: 0 },
      now: bench.now,
      time_of_day: Timetable {}.flow_from,
      tonight,
    }

    var deciding = copy bench.keeper
    expect deciding.decide(poll) is not :lower(_)
    bench.keeper.note_poll_while_restoring(poll)
    expect bench.keeper == deciding
  }
}

test "a step waits for a look at the requests that began after the valve's last move" {
  var bench = Bench()
  expect bench.poll_rigged(:harbor, revision: 1) == :hold
  moved_at = bench.now
  bench.pass(1h)
  bench.keeper.note_look(moved_at)
  expect bench.poll_rigged(:harbor, revision: 1) == :hold
  bench.keeper.note_look(moved_at + 1ms)
  expect bench.poll_rigged(:harbor, revision: 1) == :lower(49.5)
}

fn Bench.book(edit self) {
  @keeper.note_booking(Booking { night: tonight, is_booked: true })
}

test "on a booked night, valves are kept at full as they are by day" {
  var bench = Bench()
  bench.book()
  expect bench.poll_rigged(:harbor, each(50, 51)) == :hold
  expect bench.poll_rigged(:harbor, 40) == :raise(50, :reference)
  expect bench.fail_to_read(:harbor) == :raise(50, :unreadable)
  expect bench.poll_rigged(:harbor, 40, at: "12:00") == :raise(50, :morning)
}

test "without word of tonight's booking, nothing is lowered, and a short zone is still helped" {
  var bench = Bench()
  last_night = Booking { night: tonight.with_day(13), is_booked: each(true, false) }
  bench.keeper.note_booking(if each(true, false) { last_night } else { none })
  expect bench.poll_rigged(:harbor, 40) == :hold and bench.fail_to_read(:harbor) == :hold
  bench.show(:harbor, 19)
  expect bench.poll_rigged(:harbor, 40) == :raise(40.5, :low_pressure)
}

fn Bench.sampled_for_reference(self) -> List<Site> {
  Site.all.filter(site => @keeper.samples(@now, is_reference: true).has(site.name))
}

test "a reference's sample needs a fresh read at full of each valve on the supply path" {
  var bench = Bench.just_started()
  bench.pass(0s)
  expect bench.sampled_for_reference().is_empty()
  for site in Site.all { _ = bench.poll_rigged(site) }
  _ = bench.poll_rigged(:old_town, 49.89)
  expect bench.sampled_for_reference() == [:trunk, :harbor, :spring]
  _ = bench.poll_rigged(:old_town, each(49.9, 51))
  bench.pass(90s)
  expect bench.sampled_for_reference() == Site.all
  bench.pass(1ms)
  for site in Site.all[1..] { _ = bench.poll_rigged(site) }
  expect bench.sampled_for_reference() == [:spring]
  expect bench.keeper.samples(bench.now, is_reference: false).size == 5
}

test "a reading from during a fire is no reference's sample, even after the all-clear" {
  var bench = Bench()
  for site in Site.all { _ = bench.poll_rigged(site) }
  bench.burn([:old_town])
  expect bench.sampled_for_reference() == [:hilltop, :harbor, :spring]
  bench.now += 1s
  bench.burn([])
  expect bench.sampled_for_reference() == [:hilltop, :harbor, :spring]
  bench.pass(1s)
  expect bench.sampled_for_reference() == Site.all
}

// Whether the valve is held until just this much later, and then takes a step.
fn Bench.steps_after(edit self, period: Duration, site: Site, setting: Level = 50) -> Bool {
  @pass(period - 1ms)
  if @poll_rigged(site, setting) != :hold { return false }
  @pass(1ms)
  @poll_rigged(site, setting) == :lower(setting - 0.5)
}

test "a zone's own settling time follows a step, a raise, a restore and a turn by hand" {
  settle: Period = each(2.5s, 1m, 15m)
  var bench = Bench([(:harbor, settle)])
  expect bench.poll_rigged(:harbor) == :lower(49.5)
  expect bench.steps_after(10s + settle, :harbor, 49.5)

  bench.show(:harbor, 19)
  expect bench.poll_rigged(:harbor, 49) == :raise(49.5, :low_pressure)
  bench.pass(5s)
  bench.show(:harbor, 30)
  expect bench.steps_after(5s + settle, :harbor, 49.5)

  bench.pass(1h)
  bench.keeper.note_restored(Int(Site.harbor), bench.now)
  expect bench.steps_after(settle, :harbor)

  bench.pass(1h)

  // It obeyed, and is then turned up.
  expect bench.poll_rigged(:harbor, 49.5, revision: 1) == :hold
  expect bench.poll_rigged(:harbor, 50, revision: 0) == :hold
  expect bench.steps_after(settle, :harbor)
}

test "a valve that ignores reductions sits out turns of its own zone's time" {
  settle: Period = each(1m, 15m)
  var bench = Bench([(:harbor, settle)])
  expect bench.poll_rigged(:harbor) == :lower(49.5)
  for turns in 0..13 {
    expect bench.steps_after(10s + settle + (settle + 100s) * min(turns, 10), :harbor)
  }
}

// How long one valve waits after another's step, if old_town is slow, and trunk and hilltop quick.
table Wait               | moved: Site | next: Site | period: Duration {
  feeds_a_slow_zone      | :trunk      | :trunk     | 15m
  is_the_slow_zone       | :trunk      | :old_town  | 15m
  is_past_the_slow_zone  | :trunk      | :hilltop   | 15m
  is_on_another_branch   | :trunk      | :harbor    | 5m
  is_below_a_slow_valve  | :old_town   | :hilltop   | 15m
  is_above_a_slow_valve  | :old_town   | :trunk     | 15m
  shares_a_zone_with_it  | :old_town   | :spring    | 15m
  is_above_a_quick_valve | :hilltop    | :old_town  | 1m
  is_quick_itself        | :hilltop    | :hilltop   | 1m
  is_below_a_plain_valve | :spring     | :hilltop   | 5m
}

test "a step is given the time of the slowest zone on its way, and no longer" {
  wait = each(Wait.all)
  var bench = Bench([(:trunk, 1m), (:old_town, 15m), (:hilltop, 1m)])
  expect bench.poll_rigged(wait.moved) == :lower(49.5)
  expect bench.steps_after(10s + wait.period, wait.next, 49.5)
}

test "a valve that waits for a slow zone below it needn't wait out the head start again" {
  var bench = Bench([(:old_town, 1m), (:hilltop, 15m)])
  expect bench.poll_rigged(:old_town) == :lower(49.5)
  bench.pass(10s)
  expect bench.poll(:old_town, 49.5) == :hold
  bench.pass(900s)
  expect bench.poll(:old_town, 49.5) == :lower(49)
}

test "a quick valve that's jammed leaves a turn for a much slower zone below it" {
  var bench = Bench([(:trunk, 1m), (:harbor, 1h)])
  bench.pass(1h)
  expect bench.poll_rigged(:trunk) == :lower(49.5)
  expect bench.steps_after(10s + 1h, :trunk)
  for period in [10s + 1h, 99s] {
    bench.pass(period)
    expect bench.poll(:trunk) == :hold and bench.poll(:harbor) == :hold
  }

  bench.pass(1s)
  expect bench.poll(:trunk) == :hold and bench.poll(:harbor) == :lower(49.5)
}
