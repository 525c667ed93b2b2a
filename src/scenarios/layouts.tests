// Chains, joins, rings and generated towns, with the waterworks checking each reduction.
import server/scenarios { HostProcess, Peers, consistently, run_command, set_peer, wait }
import ./helpers { has_full_path, restart_keeper, skip_to, start_keeper_at, valves, wait_minutes }
import ./towns { Pace, Town, Zone, brisk, brisk_town, with_town }
import ./waterworks { Waterworks }

with Peers = Waterworks {}

// Zone z0 is the first, and so on. It has `spare` meters above its minimum when nothing is trimmed.
data Plot { fed_by: List<Int> = [], spare: F64, settle_seconds: F64? = none }

// Its zones lose the whole of every step upstream. Each valve has three steps to give, and there's
// no margin, so a single step too many leaves a street short.
fn town_of(plots: [Plot]) -> Town {
  zones = List.filled_by(plots.size, at => Zone {
    name: "z{at}",
    fed_by: plots[at].fed_by.map(feeder => "z{feeder}"),
    lowest: 47,
    settle_seconds: plots[at].settle_seconds,
    drop: 30.0 - plots[at].spare,
  })

  Town { ..brisk_town, zones, pace: Pace { ..brisk, margin: 0 }, loses_upstream_steps: true }
}

test "the far end of a chain limits every valve above it, and a fire there restores them all"
    with scenarios {
  chain = [
    Plot { spare: 9 },
    Plot { fed_by: [0], spare: 9 },
    Plot { fed_by: [1], spare: 9 },
    Plot { fed_by: [2], spare: 7.5 },
  ]
  with_town(town_of(chain), () => {
    _ = start_keeper_at("23:00")
    wait_minutes(15)
    expect valves() == [47, 47, 49, 50]
    expect run_command("-t town fire z3").exit_code == 0
    expect consistently(2m, () => valves() == [50, 50, 50, 50])
  })
}

test "two feeders don't both spend a zone's last meter" with scenarios {
  join = [Plot { spare: 9 }, Plot { spare: 9 }, Plot { fed_by: [0, 1], spare: 1.999 }]
  with_town(town_of(join), () => {
    _ = start_keeper_at("23:00")
    age = each(0s, 20s)
    Peers.districts["z2"].gauge_age = age
    wait(8m)
    expect valves().sorted_by(setting => setting) == [49, 50, 50] and valves()[2] == 50
  })
}

test "valves in a ring take turns, and a stale gauge in it raises them all" with scenarios {
  ring = [
    Plot { fed_by: [2], spare: 9 },
    Plot { fed_by: [0], spare: 4 },
    Plot { fed_by: [1], spare: 9 },
    Plot { fed_by: [2], spare: 6 },
  ]
  with_town(town_of(ring), () => {
    _ = start_keeper_at("23:00")
    wait_minutes(15)
    expect Peers.pressure("z1") == 20 and valves()[3] == 48
    now = Clock.monotonic()
    Peers.districts["z1"].gauge_stopped_at = now
    wait_minutes(5)
    expect valves() == [50, 50, 50, 47]
  })
}

test "quick valves don't spend a meter that's still on its way through a slow zone" with scenarios {
  chain = [
    Plot { spare: 9, settle_seconds: 5 },
    Plot { fed_by: [0], spare: 9, settle_seconds: 300 },
    Plot { fed_by: [1], spare: 1.5, settle_seconds: 5 },
  ]
  with_town(town_of(chain), () => {
    _ = start_keeper_at("23:00")
    wait_minutes(15)
    expect valves() == [49, 50, 50]
  })
}

type Place = Int where 0 <= it < 5
type Spare = Int where 0 <= it <= 12  // in half meters
type Pipes = List<(Place, Place)> where it.size <= 8

type Event =
  | fire(Place)
  | all_clear(Place)
  | gauge_stops(Place)
  | gauge_lags(Place)
  | gateway_falters
  | restart
  | quiet

type Events = List<Event> where it.size <= 8

// No valve could go down another step.
fn is_fully_trimmed() -> Bool {
  zones = Peers.districts.keys()
  zones.all(valve => {
    Peers.districts[valve].setting == 47
      or zones.any(zone => Peers.valves_above(zone).has(valve) and Peers.pressure(zone) < 21)
  })
}

fn undergo(event: Event, edit process: HostProcess) {
  now = Clock.monotonic()
  match event {
    :fire(at) => if run_command("-t town fire z{at}").exit_code == 0 {
      expect has_full_path("z{at}")
      Peers.districts["z{at}"].is_burning = true
    }
    :all_clear(at) => {
      Peers.districts["z{at}"].is_burning = false
      _ = run_command("-t town all-clear z{at}")
    }
    :gauge_stops(at) => Peers.districts["z{at}"].gauge_stopped_at = now
    :gauge_lags(at) => Peers.districts["z{at}"].gauge_age = 20s
    :gateway_falters => set_peer("gateway", :flaky(20))
    :restart => { process = restart_keeper(process) }
    :quiet => {}
  }
}

// The pipes may form chains, forks, joins and rings.
fn plots_of(pipes: Pipes, spare: [Spare; 5], own_times: [F64?]) -> List<Plot> {
  List.filled_by(5, at => Plot {
    fed_by: pipes.filter(pipe => pipe.1 == at).map(pipe => Int(pipe.0)),
    spare: F64(spare[at]) / 2.0,
    settle_seconds: own_times[at],
  })
}

fn trim_any_town(pipes: Pipes, spare: [Spare; 5], own_times: [F64?], events: Events) {
  with_town(town_of(plots_of(pipes, spare, own_times)), () => {
    var process = start_keeper_at("23:00")
    for event in events {
      wait(47s)
      undergo(event, edit process)
    }

    wait(2m)
    set_peer("gateway", :ok)
    for at in 0..5 {
      undergo(:all_clear(at), edit process)
      Peers.districts["z{at}"].gauge_stopped_at = none
    }

    // A step that was undone before its gauge showed it counts until that gauge changes (rule 4).
    // So demand eases for a minute, by too little to pay for a step.
    for eased in [0.25, -0.25] {
      for at in 0..5 { Peers.districts["z{at}"].drop -= eased }
      wait(1m)
    }

    for _ in 0..43 {
      if not is_fully_trimmed() { wait(1m) }
    }

    expect is_fully_trimmed()
    wait(2m)  // A step too many would come now.
    skip_to("06:00")
    wait(11s)
    expect valves() == [50, 50, 50, 50, 50]
  })
}

test "any town is trimmed as far as it can be, and breaks no rule whatever happens" (
  pipes: Pipes,
  spare: [Spare; 5],
  events: Events,
) with scenarios {
  set_time_limit(120s)
  trim_any_town(pipes, spare, List.filled(5, none), events)
}

table Mains | settle_seconds: F64 {
  tiny      | 2.5
  short     | 15
  long      | 70
  very_long | 130
}

test "so is one whose zones have settling times of their own" (
  pipes: Pipes,
  spare: [Spare; 5],
  mains: [Mains?; 5],
  events: Events,
) with scenarios {
  set_time_limit(120s)
  trim_any_town(pipes, spare, mains.map(own => own?.settle_seconds), events)
}

test "no street goes short within a run, whichever gauges never change" (
  pipes: Pipes,
  spare: [Spare; 5],
  mains: [Mains?; 5],
  is_stuck: [Bool; 5],
  events: Events,
) with scenarios {
  set_time_limit(120s)
  with_town(town_of(plots_of(pipes, spare, mains.map(own => own?.settle_seconds))), () => {
    for at in 0..5 {
      pressure = Peers.pressure("z{at}")
      if is_stuck[at] { Peers.districts["z{at}"].gauge_stuck_at = pressure }
    }

    var process = start_keeper_at("23:00")
    for event in events {
      wait(47s)
      if event is not :restart { undergo(event, edit process) }
    }

    wait(9m)
    expect Peers.districts.keys().all(zone => Peers.pressure(zone) >= 20)
  })
}
