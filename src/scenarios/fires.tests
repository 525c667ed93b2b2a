// Firefighting requests, and how they hold a supply path. restores.tests has what `fire` says of
// each valve, and disks.tests has what becomes of a hold when saved/ fails under a keeper.
import tasks
import server/scenarios {
  CommandResult, Peers, becomes_true, consistently, main_host, read_file, remove_file, run_command,
  set_disk_fault, set_peer, start_command, wait, write_file,
}
import ./helpers {
  book_tonight, clear_fire, confirm_fire, has_full_path, report_row, restart_keeper, skip_to,
  start_keeper, start_keeper_at, steps_of, valves, wait_minutes,
}
import ./towns {
  Locality, Night, Pace, Town, Zone, brisk_town, hurried, plain_town, trimmed_town, with_town,
  write_config,
}
import ./waterworks { District, Waterworks }

with Peers = Waterworks {}

test "a fire restores its supply path, through a restart and until the all-clear" with scenarios {
  with_town(brisk_town, () => {
    process = start_keeper_at("23:00")
    wait(9m)
    expect run_command("-t town fire hill").exit_code == 0
    expect valves() == [60, 45, 36]
    _ = restart_keeper(process)
    wait(5m)
    expect valves() == [60, 45, 36]
    expect run_command("-t town all-clear hill") == CommandResult {}
    wait(9m)
    expect valves() == [56, 42, 36]
  })
}

test "a fire or an all-clear for the wrong zone or town is refused" with scenarios {
  with_town(brisk_town, () => {
    expect run_command("-t town fire hil")
      == CommandResult { exit_code: 2, stderr: "nightkeeper: there's no zone named hil\n" }
    expect run_command("-t town all-clear hill").exit_code == 1
    expect run_command("-t twon {each("fire", "all-clear")} hill").exit_code == 2
  })
}

test "crews can open and close requests at the same time" with scenarios {
  with_town(brisk_town, () => {
    _ = start_keeper_at("23:00")
    wait(55s)
    expect run_command("-t town fire harbor").exit_code == 0
    commands = ["fire hill", "fire hill", "fire trunk", "all-clear harbor"]
    outcomes =
      simulate(only: [], () => tasks.map(commands, words => run_command("-t town {words}")))
    expect outcomes.all(outcome => outcome.exit_code == 0)
    wait(2m)
    expect valves() == [60, 45, 39]
  })
}

test "a request that the keeper can't place restores every zone" with scenarios {
  with_town(brisk_town, () => {
    _ = start_keeper_at("23:00")
    wait(9m)
    write_file("town/saved/fires/renamed.fire", "")
    wait(1s)
    expect valves() == [60, 45, 40]
    expect run_command("-t town all-clear renamed") == CommandResult {}
  })
}

test "a fire restores pressure even if the keeper is dead or the disk is full" with scenarios {
  with_town(brisk_town, () => {
    process = start_keeper_at("23:00")
    wait(9m)
    process.signal(:kill)
    expect run_command("-t town fire hill").exit_code == 0
    expect valves() == [60, 45, 36]
    set_disk_fault(:full, optional: true)
    expect run_command("-t town fire harbor").exit_code == 0  // An empty file needs no room.
    expect valves() == [60, 45, 40]
  })
}

test "a request that can't be saved still restores pressure, and says so" with scenarios {
  with_town(brisk_town, () => {
    Peers.districts["trunk"].setting = 56
    write_file("town/saved", "not a folder")
    outcome = run_command("-t town fire harbor")
    expect outcome.exit_code == 1 and outcome.stderr.contains("NOT SAVED")
    expect valves() == [60, 45, 40]
  })
}

test "a disk that hangs doesn't hold up a fire's restore" with scenarios {
  with_town(brisk_town, () => {
    Peers.districts["trunk"].setting = 56
    write_file("town/saved/lock", "")
    set_disk_fault(:stalled("town/saved"))
    command = start_command("-t town fire hill")
    wait(2s)
    expect valves() == [60, 45, 40]
    expect command.wait_for_exit(1m) == 1 and command.stderr().contains("NOT SAVED")
  })
}

test "a request that's saved late is followed by another restore" with scenarios {
  with_town(brisk_town, () => {
    write_file("town/saved/lock", "")
    set_disk_fault(:stalled("town/saved"))
    command = start_command("-t town fire hill")
    wait(10s)
    Peers.districts["trunk"].setting = 59
    set_disk_fault(:ok)
    expect command.wait_for_exit(5s) == 0 and valves() == [60, 45, 40]
    expect read_file("town/saved/fires/hill.fire") == ""
  })
}

test "a fire with no gateway saves its request, and waits for no valve" with scenarios {
  with_town(Town { ..trimmed_town, pace: Pace { open_seconds: 600 }, has_gateway: false }, () => {
    command = start_command("-t town fire high")
    expect command.wait_for_exit(1s) == 1 and command.stderr().contains("NOT CONFIRMED")
    expect run_command("-t town all-clear high") == CommandResult {}
  })
}

test "whatever fails, a fire that's confirmed has full pressure and keeps it" with scenarios {
  with_town(brisk_town, () => {
    process = start_keeper_at("23:00")
    wait(45s)  // The first reduction is due at 50 seconds.
    outcome = simulate(() => {
      wait(5s)
      run_command("-t town fire hill")
    })

    if outcome.exit_code != 0 { expect run_command("-t town fire hill").exit_code == 0 }
    if process.exit_code() is not none { _ = start_keeper() }
    expect consistently(70s, () => valves()[..2] == [60, 45])
  })
}

test "a fire cancels a reduction that's on its way" with scenarios {
  with_town(brisk_town, () => {
    _ = start_keeper_at("23:00")
    Peers.delays_reductions = true
    expect becomes_true(2m, () => Peers.delayed.size == 1)

    // Either of the two has to be enough: the command's own restore, or the keeper's.
    if each(true, false) {
      expect run_command("-t town fire hill").exit_code == 0
    } else {
      write_file("town/saved/fires/hill.fire", "")
      wait(500ms)
    }

    Peers.deliver_delayed()
    expect valves() == [60, 45, 40]
  })
}

test "no reduction follows a fire, even with a settling time of 0.05 seconds" with scenarios {
  var town = plain_town.at_pace(Pace { poll_seconds: 0.05, call_seconds: 0.2 })
  town.zones[2].settle_seconds = 0.05
  with_town(town, () => {
    _ = start_keeper_at("23:00")
    for round in 0..25 {
      expect becomes_true(2s, () => valves()[2] < 50)
      wait(11ms * round)
      confirm_fire("lone")
      wait(400ms)
      clear_fire("lone")
    }
  })
}

type Milliseconds = Int where 1 <= it <= 1000

test "no reduction follows a fire, at any pace and however slow the keeper is to hear of it" (
  settle: Milliseconds,
  poll: Milliseconds,
  call: Milliseconds,
  fire_after: Milliseconds,
  zone: Locality,
  is_keeper_stalled: Bool,
) with scenarios {
  set_time_limit(120s)
  pace = Pace {
    settle_seconds: F64(settle) / 1000.0,
    poll_seconds: F64(poll + 40) / 1000.0,
    call_seconds: F64(call + 40) / 1000.0,
  }

  with_town(plain_town.at_pace(pace), () => {
    write_file("town/saved/fires/other", "")
    _ = start_keeper_at("23:00")
    wait(1s + 1ms * fire_after)
    if is_keeper_stalled {
      // This does what `fire` would, from a machine whose disk still answers.
      set_disk_fault(:stalled("town/saved/fires"))
      main_host().edit_disk(disk => disk.files["town/saved/fires/{zone}.fire"] = [])
      for valve in Peers.valves_above(zone.name) {
        Peers.districts[valve].setting = 50
        Peers.districts[valve].revision += 1
      }

      Peers.districts[zone.name].is_burning = true
    } else {
      confirm_fire(zone.name)
    }

    wait(6s)
    expect has_full_path(zone.name)
  })
}

test "a request reaches a running keeper, though the config has since been spoiled" with scenarios {
  with_town(brisk_town, () => {
    _ = start_keeper_at("23:00")
    wait(9m)
    write_file("town/config.json", brisk_town.config().replace("settle_seconds", "setle_seconds"))
    outcome = run_command("-t town fire hill")
    wait(1s)
    expect valves() == [60, 45, 40]
    expect outcome.exit_code == 1 and outcome.stderr.contains("NOT CONFIRMED")
    expect run_command("-t town all-clear hill") == CommandResult {}
    wait(9m)
    expect valves() == [56, 42, 36]
  })
}

test "a fire holds every zone, just if config.json has changed under the keeper" with scenarios {
  with_town(plain_town, () => {
    _ = start_keeper_at("23:00")
    wait(1m)
    is_changed = each(true, false)
    var rewritten = copy plain_town
    if is_changed { rewritten.zones[1].fed_by = ["trunk", "lone"] }
    write_config(rewritten)
    wait(5m)
    expect valves() == [49.5, 50, 49.5]
    confirm_fire("hill")
    wait(6m)
    expect valves() == [50, 50, if is_changed { 50.0 } else { 49.0 }]
    clear_fire("hill")
    wait(1m)
    expect valves()[0] == 49.5 and valves()[2] < 50
  })
}

type Feeds = List<(Locality, Locality)> where it.size <= 3

// It has these pipes alone, from the first zone of each to the second.
fn town_of(feeds: Feeds) -> Town {
  zones = Locality.all.map(zone => {
    fed_by: List<Text> = feeds.filter(pipe => pipe.1 == zone).map(pipe => "{pipe.0}")
    Zone { name: zone.name, fed_by }
  })

  Town { ..plain_town, zones, pace: hurried }
}

test "a fire's whole supply path is held, whichever pipes the keeper started with" (
  at_start: Feeds,
  at_fire: Feeds,
  zone: Locality,
  is_then_removed: Bool,
) with scenarios {
  set_time_limit(120s)
  with_town(town_of(at_start), () => {
    _ = start_keeper_at("23:00")
    wait(10s)
    relaid = town_of(at_fire)
    write_config(relaid)
    for fed in relaid.zones { Peers.districts[fed.name].fed_by = fed.fed_by else [] }
    confirm_fire(zone.name)
    if is_then_removed { remove_file("town/config.json") }
    wait(30s)
    expect has_full_path(zone.name)
  })
}

test "the keeper finishes a restore that the command couldn't" with scenarios {
  with_town(brisk_town, () => {
    _ = start_keeper_at("23:00")
    wait(9m)
    set_peer("gateway", :down)
    outcome = run_command("-t town fire hill")
    expect outcome.exit_code == 1 and outcome.stderr.count("NOT CONFIRMED") == 2
    set_peer("gateway", :ok)
    wait(2s)
    expect valves() == [60, 45, 36]
  })
}

// Trunk can't be trimmed.
const fixed_trunk = Town {
  ..plain_town,
  zones: [
    Zone { name: "trunk", lowest: 50 },
    Zone { name: "hill", fed_by: ["trunk"], drop: 25 },
    Zone { name: "lone" },
  ],
  night: Night { flow_until: "02:10" },
}

// The gateway refuses trunk's restore, for a fire that's then over.
fn refuse_restore() {
  Peers.districts["trunk"].refuses_raises = true
  wait(1s)
  expect run_command("-t town fire hill").exit_code == 1  // This takes 33 seconds.
  clear_fire("hill")
}

test "a valve whose restore is refused is still read, so a turn by hand is seen" with scenarios {
  with_town(fixed_trunk, () => {
    process = start_keeper_at("23:00")
    refuse_restore()
    wait(336s)
    expect 36 <= Peers.districts["trunk"].valve_reads <= 38
    expect process.stderr().count("valve trunk") == 1  // It's failing.
    Peers.districts["hill"].gauge_stuck_at = 25
    Peers.districts["trunk"].setting = 45.2
    Peers.districts["trunk"].revision += 1
    wait(200s)
    Peers.districts["hill"].gauge_stuck_at = none
    wait(9m)
    expect steps_of("hill").is_empty() and process.stderr().count("valve trunk: failing") == 1
    expect process.stderr().count("valve trunk: NOT CONFIRMED") == 1
    Peers.districts["trunk"].refuses_raises = false
    wait(3s)
    expect valves()[0] == 50 and process.stderr().count("valve trunk: working again") == 1
    expect process.stderr().count("valve trunk: restored") == 1
  })
}

test "a restore that's refused doesn't cost a reference night" with scenarios {
  with_town(fixed_trunk, () => {
    _ = start_keeper_at("22:00")
    refuse_restore()
    book_tonight()
    wait(2m)
    skip_to("02:00")
    wait_minutes(10)
    expect report_row("trunk").ends_with(" 10/10") and report_row("hill").ends_with(" 10/10")
  })
}

type Hitch = refused | refused_slowly | reads_hang
type PollSeconds = Int where 1 <= it <= 8
type Tenths = Int where 0 <= it <= 200  // of a second

test "polls and tries both keep their pace while a restore fails, and the valve isn't lowered" (
  hitch: Hitch,
  poll: PollSeconds,
  fire_after: Tenths,
  is_cleared: Bool,
) with scenarios {
  set_time_limit(120s)
  with_town(plain_town.at_pace(Pace { poll_seconds: F64(poll), settle_seconds: 2 }), () => {
    _ = start_keeper_at("23:00")
    wait(100ms * fire_after)
    Peers.districts["lone"].refuses_raises = true
    if hitch is :refused_slowly { Peers.districts["lone"].refusal_reply_ms = 9000 }
    if hitch is :reads_hang { Peers.districts["lone"].valve_reply_ms = 9000 }
    write_file("town/saved/fires/lone.fire", "")
    wait(1s)
    if is_cleared { clear_fire("lone") }
    District { valve_reads, refusals, setting, .. } = Peers.districts["lone"]
    wait(2m)

    polls = 120 / (poll + if hitch is :reads_hang { 9 } else { 0 })
    expect polls - 2 <= Peers.districts["lone"].valve_reads - valve_reads <= polls + 1
    tries = Peers.districts["lone"].refusals - refusals
    expect tries >= if hitch is :refused_slowly { 11 } else { 115 }
    expect valves()[2] == setting

    Peers.districts["lone"].refuses_raises = false
    expect becomes_true(11s, () => valves()[2] == 50)
  })
}
