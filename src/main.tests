// These tests run the real main on a simulated machine.
import json
import time
import server/scenarios {
  HostProcess, Peers, becomes_true, consistently, run_command, set_peer, wait, write_file,
}
import ./keeper
import ./scenarios/helpers {
  has_full_path, restart_keeper, skip_to, start_keeper, steps_of, today, valves, wait_minutes,
}
import ./scenarios/towns { brisk_town, with_town }
import ./scenarios/waterworks { District, Waterworks, settling }

with Peers = Waterworks {}

const town_json = `
  {"time_zone": "UTC",
  "pace": {"step": 1, "poll_seconds": 10, "call_seconds": 5, "settle_seconds": 30, "stale_seconds": 40},
  "night": {"flow_until": "02:05", "prepare_from": "05:55"},
  "zones": [
    {"name": "trunk", "minimum": 20, "lowest": 56, "full": 60},
    {"name": "hill", "fed_by": ["trunk"], "minimum": 15, "lowest": 30, "full": 45},
    {"name": "harbor", "fed_by": ["trunk"], "minimum": 20, "lowest": 36, "full": 40}]}
  `

fn with_keeper(story: fn(HostProcess)) {
  with_town(brisk_town, () => {
    skip_to("23:00")
    story(start_keeper())
  })
}

test "a restart doesn't cut a settling period short" with scenarios {
  with_keeper(process => {
    expect becomes_true(2m, () => valves()[0] == 59)
    _ = restart_keeper(process)
    wait(9m)
    expect valves() == [56, 42, 36]
  })
}

// Zone z0 is the first, and so on. It has `spare` meters above its minimum when nothing is trimmed.
data Plot { fed_by: List<Int> = [], spare: F64, settle: Duration? = none }

// Runs a keeper in a town whose zones lose the whole of every step upstream. Each valve has three
// steps to give, and there's no margin, so a single step too many leaves a street short.
fn with_layout(plots: [Plot], story: fn(HostProcess)) {
  with_town(brisk_town, () => {
    Peers.districts.clear()
    var zones = List<Text>()
    for at, plot in plots {
      fed_by = plot.fed_by.map(feeder => "z{feeder}")
      Peers.districts["z{at}"] = District {
        fed_by,
        minimum: 20,
        full: 50,
        setting: 50,
        drop: 30.0 - plot.spare,
        loses_upstream_steps: true,
        settles_in: plot.settle else settling,
      }

      var limits = `"minimum": 20, "lowest": 47, "full": 50`
      if plot.settle is some(own) { limits += ", {settles_in("{own.float_seconds()}")}" }
      zones.push("\{\"name\": \"z{at}\", \"fed_by\": {json.encode(fed_by)}, {limits}}")
    }

    (head, _) = town_json.replace(`"step": 1`, `"step": 1, "margin": 0`).cut_text(`"zones"`)
    write_file("town/config.json", "{head}\"zones\": [{zones.join(", ")}]}")
    skip_to("23:00")
    story(start_keeper())
  })
}

test "the far end of a chain limits every valve above it, and a fire there restores them all"
    with scenarios {
  chain = [
    Plot { spare: 9 },
    Plot { fed_by: [0], spare: 9 },
    Plot { fed_by: [1], spare: 9 },
    Plot { fed_by: [2], spare: 7.5 },
  ]
  with_layout(chain, _ => {
    wait_minutes(15)
    expect valves() == [47, 47, 49, 50]
    expect run_command("-t town fire z3").exit_code == 0
    expect consistently(2m, () => valves() == [50, 50, 50, 50])
  })
}

test "two feeders don't both spend a zone's last meter" with scenarios {
  with_layout([Plot { spare: 9 }, Plot { spare: 9 }, Plot { fed_by: [0, 1], spare: 1.999 }], _ => {
    age = each(0s, 20s)
    Peers.districts["z2"].gauge_age = age
    wait(8m)
    expect valves().sorted_by(setting => setting) == [49, 50, 50] and valves()[2] == 50
  })
}

test "valves in a ring take turns, and a stale gauge in it raises them all" with scenarios {
  ring = [
    Plot { fed_by: [2], spare: 9 },
    Plot { fed_by: [0], spare: 4 },
    Plot { fed_by: [1], spare: 9 },
    Plot { fed_by: [2], spare: 6 },
  ]
  with_layout(ring, _ => {
    wait_minutes(15)
    expect Peers.pressure("z1") == 20 and valves()[3] == 48
    now = Clock.monotonic()
    Peers.districts["z1"].gauge_stopped_at = now
    wait_minutes(5)
    expect valves() == [50, 50, 50, 47]
  })
}

type Place = Int where 0 <= it < 5
type Spare = Int where 0 <= it <= 12  // in half meters
type Pipes = List<(Place, Place)> where it.size <= 8

type Event =
  | fire(Place)
  | all_clear(Place)
  | gauge_stops(Place)
  | gauge_lags(Place)
  | gateway_falters
  | restart
  | quiet

type Events = List<Event> where it.size <= 8

// No valve could go down another step.
fn is_fully_trimmed() -> Bool {
  zones = Peers.districts.keys()
  zones.all(valve => {
    Peers.districts[valve].setting == 47
      or zones.any(zone => Peers.valves_above(zone).has(valve) and Peers.pressure(zone) < 21)
  })
}

fn undergo(event: Event, edit process: HostProcess) {
  now = Clock.monotonic()
  match event {
    :fire(at) => if run_command("-t town fire z{at}").exit_code == 0 {
      expect has_full_path("z{at}")
      Peers.districts["z{at}"].is_burning = true
    }
    :all_clear(at) => {
      Peers.districts["z{at}"].is_burning = false
      _ = run_command("-t town all-clear z{at}")
    }
    :gauge_stops(at) => Peers.districts["z{at}"].gauge_stopped_at = now
    :gauge_lags(at) => Peers.districts["z{at}"].gauge_age = 20s
    :gateway_falters => set_peer("gateway", :flaky(20))
    :restart => { process = restart_keeper(process) }
    :quiet => {}
  }
}

// The pipes may form chains, forks, joins and rings.
fn plots_of(pipes: Pipes, spare: [Spare; 5], own_times: [Duration?]) -> List<Plot> {
  List.filled_by(5, at => Plot {
    fed_by: pipes.filter(pipe => pipe.1 == at).map(pipe => Int(pipe.0)),
    spare: F64(spare[at]) / 2.0,
    settle: own_times[at],
  })
}

// The waterworks checks each reduction.
fn trim_any_town(pipes: Pipes, spare: [Spare; 5], own_times: [Duration?], events: Events) {
  with_layout(plots_of(pipes, spare, own_times), first => {
    var process = first
    for event in events {
      wait(47s)
      undergo(event, edit process)
    }

    wait(2m)
    set_peer("gateway", :ok)
    for at in 0..5 {
      undergo(:all_clear(at), edit process)
      Peers.districts["z{at}"].gauge_stopped_at = none
    }

    // A step that was undone before its gauge showed it counts until that gauge changes (rule 4).
    // So demand eases for a minute, by too little to pay for a step.
    for eased in [0.25, -0.25] {
      for at in 0..5 { Peers.districts["z{at}"].drop -= eased }
      wait(1m)
    }

    for _ in 0..43 {
      if not is_fully_trimmed() { wait(1m) }
    }

    expect is_fully_trimmed()
    wait(2m)  // A step too many would come now.
    skip_to("06:00")
    wait(11s)
    expect valves() == [50, 50, 50, 50, 50]
  })
}

test "any town is trimmed as far as it can be, and breaks no rule whatever happens" (
  pipes: Pipes,
  spare: [Spare; 5],
  events: Events,
) with scenarios {
  set_time_limit(120s)
  trim_any_town(pipes, spare, List.filled(5, none), events)
}

table Mains | settle: Duration {
  tiny      | 2.5s
  short     | 15s
  long      | 70s
  very_long | 130s
}

test "so is one whose zones have settling times of their own" (
  pipes: Pipes,
  spare: [Spare; 5],
  mains: [Mains?; 5],
  events: Events,
) with scenarios {
  set_time_limit(120s)
  trim_any_town(pipes, spare, mains.map(own => own?.settle), events)
}

test "no street goes short within a run, whichever gauges never change" (
  pipes: Pipes,
  spare: [Spare; 5],
  mains: [Mains?; 5],
  is_stuck: [Bool; 5],
  events: Events,
) with scenarios {
  set_time_limit(120s)
  with_layout(plots_of(pipes, spare, mains.map(own => own?.settle)), first => {
    for at in 0..5 {
      pressure = Peers.pressure("z{at}")
      if is_stuck[at] { Peers.districts["z{at}"].gauge_stuck_at = pressure }
    }

    var process = first
    for event in events {
      wait(47s)
      if event is not :restart { undergo(event, edit process) }
    }

    wait(9m)
    expect Peers.districts.keys().all(zone => Peers.pressure(zone) >= 20)
  })
}

test "quick valves don't spend a meter that's still on its way through a slow zone" with scenarios {
  chain = [
    Plot { spare: 9, settle: 5s },
    Plot { fed_by: [0], spare: 9, settle: 5m },
    Plot { fed_by: [1], spare: 1.5, settle: 5s },
  ]
  with_layout(chain, _ => {
    wait_minutes(15)
    expect valves() == [49, 50, 50]
  })
}

// A zone's entry in config.json, with any other fields that it has.
fn zone_json(name: Str, fields: [Str]) -> Text {
  limits = `"minimum": 15, "lowest": 40, "full": 50`
  "\{\"name\": \"{name}\", {fields.map(field => "{field}, ").join("")}{limits}}"
}

fn settles_in(seconds: Str) -> Text { `"settle_seconds": ` + seconds }

fn configure_town(zones: [Text], pace: Str = "") {
  head = "\"time_zone\": \"UTC\", \"pace\": \{{pace}}"
  write_file("town/config.json", "\{{head}, \"zones\": [{zones.join(", ")}]}")
}

fn configure_three_speeds() {
  configure_town([
    zone_json("quick", [settles_in("60")]),
    zone_json("slow", [settles_in("900")]),
    zone_json("plain", []),
  ])
}

const fed_by_low = `"fed_by": ["low"]`

// A zone of `zone_json`'s, with plenty of pressure to spare.
fn roomy(settle: Duration, fed_by: List<Text> = []) -> District {
  District { fed_by, minimum: 15, full: 50, setting: 50, drop: 5, settles_in: settle }
}

fn with_three_speeds(story: fn(HostProcess)) {
  with_town(brisk_town, () => {
    Peers.districts =
      Map.of_pairs([("quick", roomy(1m)), ("slow", roomy(15m)), ("plain", roomy(5m))])
    Peers.call_limit = keeper.Pace {}.call
    configure_three_speeds()
    skip_to("23:00")
    story(start_keeper())
  })
}

// How long after that time today the valve's next step came.
fn next_step(valve: Str, after: Str) -> Duration {
  start = today().at(time.TimeOfDay.parse(after) else panic("that's a time"))
  (steps_of(valve).first_where(at => at > start) else panic("it took a step")) - start
}

test "each zone's steps come at its own pace" with scenarios {
  with_three_speeds(_ => {
    wait_minutes(48)
    for (valve, least) in [("quick", 70s), ("plain", 310s), ("slow", 910s)] {
      steps = steps_of(valve)
      expect steps.size >= 3
      for at in 1..steps.size { expect least <= steps[at] - steps[at - 1] <= least + 30s }
    }
  })
}

test "after a restart, each zone waits its own settling time" with scenarios {
  with_three_speeds(process => {
    wait_minutes(20)
    process.signal(:kill)
    _ = process.wait_for_exit(1s)
    _ = start_keeper()
    wait_minutes(17)
    expect 1m <= next_step("quick", after: "23:20") <= 2m
    expect 15m <= next_step("slow", after: "23:20") <= 16m
  })
}

test "after a turn by hand, a zone waits its own settling time" with scenarios {
  with_three_speeds(_ => {
    wait_minutes(10)
    Peers.districts["quick"].setting = 50
    Peers.districts["quick"].revision += 1
    wait_minutes(3)
    expect 1m <= next_step("quick", after: "23:10") <= 2m
  })
}

// Runs a night's first hour on a new machine, and returns each step's valve and time.
fn trim_low_and_high(fields: [Str], pace: Str = "") -> List<(Text, Moment)> {
  with_town(brisk_town, () => {
    Peers.districts = Map.of_pairs([("low", roomy(1m)), ("high", roomy(1m, ["low"]))])
    Peers.call_limit = keeper.Pace {}.call
    Peers.steps.clear()
    configure_town([zone_json("low", fields), zone_json("high", fields + [fed_by_low])], pace)
    skip_to("23:00")
    _ = start_keeper()
    wait_minutes(60)
    expect valves() == [40, 40]
  })

  Peers.steps
}

test "two zones with the same time of their own are trimmed as if it were the pace's"
    with scenarios {
  minute = settles_in("60")
  by_zone = trim_low_and_high([minute])
  by_pace = trim_low_and_high([], pace: minute)
  expect by_zone.map(step => step.0) == by_pace.map(step => step.0)

  // A wait ends right on a poll, so a millisecond's delay in the network can cost a step that poll.
  // keeper.tests compares the times exactly.
  for at in 1..by_zone.size {
    difference = (by_zone[at].1 - by_zone[at - 1].1) - (by_pace[at].1 - by_pace[at - 1].1)
    expect -11s < difference < 11s
  }
}

// Trunk feeds hill, and lone stands alone.
const three_zones_json = `
  {"time_zone": "UTC", "pace": {}, "night": {}, "zones": [
    {"name": "trunk", "minimum": 20, "lowest": 30, "full": 50},
    {"name": "hill", "fed_by": ["trunk"], "minimum": 20, "lowest": 30, "full": 50},
    {"name": "lone", "minimum": 20, "lowest": 30, "full": 50}]}
  `

// It begins at 23:00, with no keeper yet. Each zone has 28 m to spare, and loses the whole of every
// step on its supply path.
fn with_three_zones(config: Str, story: fn()) {
  with_town(brisk_town, () => {
    district = District {
      minimum: 20,
      full: 50,
      setting: 50,
      drop: 2,
      loses_upstream_steps: true,
      settles_in: 0s,
    }

    Peers.districts = Map.of_pairs([
      ("trunk", district),
      ("hill", District { ..district, fed_by: ["trunk"] }),
      ("lone", district),
    ])
    Peers.call_limit = keeper.Pace {}.call
    write_file("town/config.json", config)
    skip_to("23:00")
    story()
  })
}

test "a valve that sticks and then moves gets its whole settling period" with scenarios {
  with_three_zones(three_zones_json, () => {
    Peers.districts["trunk"].is_jammed = true
    _ = start_keeper()
    wait(5m)
    wait(310s)
    expect Peers.districts["trunk"].revision == 1
    Peers.districts["trunk"].is_jammed = false
    Peers.districts["trunk"].setting = 49.5
    wait(5m)
    expect valves()[..2] == [49.5, 50]
    wait(1m)
    expect valves()[..2] == [49, 50]
  })
}

test "a trimmed valve that only wavers goes on at the usual pace" with scenarios {
  with_three_zones(three_zones_json, () => {
    Peers.districts["lone"].drop = 26  // It has four steps to spare.
    Peers.districts["lone"].wavers_by = 0.05
    process = start_keeper()
    wait_minutes(17)
    steps = steps_of("lone")
    expect steps.size == 3 and not process.stderr().contains("stuck")
    for at in 1..steps.size { expect 310s <= steps[at] - steps[at - 1] <= 340s }
  })
}
