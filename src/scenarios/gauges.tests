// Gauges that stop, lag, garble their readings or stick.
import server/scenarios { Peers, becomes_true, consistently, wait }
import ./helpers { skip_to, start_keeper_at, steps_of, valves, wait_minutes }
import ./towns { brisk_town, plain_town, with_town }
import ./waterworks { Waterworks }

with Peers = Waterworks {}

test "a gauge that stops holds and raises its own supply path only" with scenarios {
  with_town(brisk_town, () => {
    _ = start_keeper_at("23:00")
    wait(90s)
    expect valves() != [60, 45, 40]
    now = Clock.monotonic()
    Peers.districts["hill"].gauge_stopped_at = now
    wait(8m)
    expect valves() == [60, 45, 36]
  })
}

test "a slow reply doesn't make a reading look newer" with scenarios {
  with_town(brisk_town, () => {
    _ = start_keeper_at("23:00")

    // Together, these leave less than a call's time before the reading is stale.
    Peers.districts["hill"].gauge_age = 31s
    Peers.districts["hill"].gauge_reply_ms = 4500
    wait(8m)
    expect valves() == [60, 45, 36]
  })
}

test "an absurd reading counts as none, and is logged once" with scenarios {
  with_town(brisk_town, () => {
    process = start_keeper_at("23:00")
    Peers.districts["hill"].drop = -1e30
    wait(8m)
    expect valves() == [60, 45, 36]
    expect process.stderr().count("gauge hill: failing") == 1
  })
}

test "a broken flow meter doesn't hide a fall in pressure" with scenarios {
  with_town(brisk_town, () => {
    _ = start_keeper_at("23:00")

    // The hill is waiting for its first turn, on readings that are good.
    expect becomes_true(9m, () => valves()[0] == 56)
    wait(85s)
    expect valves() == [56, 45, 40]
    Peers.districts["hill"].garbled_flow = `"overrange"`
    Peers.districts["hill"].drop = 35
    expect consistently(1m, () => valves()[1] == 45)
  })
}

fn stick_gauge(zone: Str, pressure: F64) {
  Peers.districts[zone].drop = Peers.districts[zone].setting - pressure
  Peers.districts[zone].gauge_stuck_at = pressure
}

test "a gauge that's stuck pays for just what it shows to spare, and is logged once"
    with scenarios {
  set_time_limit(120s)
  with_town(plain_town, () => {
    stick_gauge("lone", 28)
    stick_gauge("hill", 28)
    process = start_keeper_at("23:00")
    wait_minutes(80)
    expect valves() == [44, 50, 44] and steps_of("lone").size == 12
    stick_gauge("lone", 27)
    wait_minutes(65)
    expect valves() == [44, 50, 39]
    for line in [
      "hill: may be stuck at 28",
      "lone: may be stuck at 28",
      "lone: may be stuck at 27",
    ] {
      expect process.stderr().count("gauge {line}.00 m\n") == 1
    }

    expect process.stderr().count("stuck") == 3 and not process.stderr().contains("raised")
    skip_to("06:00")
    wait(11s)
    expect valves() == [50, 50, 50]
    skip_to("23:00")  // The climb gives nothing back.
    wait(9m)
    expect valves() == [50, 50, 50] and process.stderr().count("stuck") == 3
  })
}
