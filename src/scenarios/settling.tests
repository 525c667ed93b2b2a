// How long a valve waits after a move, and zones with settling times of their own.
import time
import server/scenarios { Peers, becomes_true, wait }
import ./helpers { restart_keeper, start_keeper_at, steps_of, today, valves, wait_minutes }
import ./towns { Pace, Town, Zone, brisk_town, plain_town, with_town }
import ./waterworks { Waterworks }

with Peers = Waterworks {}

test "a restart doesn't cut a settling period short" with scenarios {
  with_town(brisk_town, () => {
    process = start_keeper_at("23:00")
    expect becomes_true(2m, () => valves()[0] == 59)
    _ = restart_keeper(process)
    wait(9m)
    expect valves() == [56, 42, 36]
  })
}

test "a valve that sticks and then moves gets its whole settling period" with scenarios {
  with_town(plain_town, () => {
    Peers.districts["trunk"].is_jammed = true
    _ = start_keeper_at("23:00")
    wait(5m)
    wait(310s)
    expect Peers.districts["trunk"].revision == 1
    Peers.districts["trunk"].is_jammed = false
    Peers.districts["trunk"].setting = 49.5
    wait(5m)
    expect valves()[..2] == [49.5, 50]
    wait(1m)
    expect valves()[..2] == [49, 50]
  })
}

test "a trimmed valve that only wavers goes on at the usual pace" with scenarios {
  with_town(plain_town, () => {
    Peers.districts["lone"].drop = 26  // It has four steps to spare.
    Peers.districts["lone"].wavers_by = 0.05
    process = start_keeper_at("23:00")
    wait_minutes(17)
    steps = steps_of("lone")
    expect steps.size == 3 and not process.stderr().contains("stuck")
    for at in 1..steps.size { expect 310s <= steps[at] - steps[at - 1] <= 340s }
  })
}

const three_speeds = Town {
  zones: [
    Zone { name: "quick", lowest: 40, settle_seconds: 60 },
    Zone { name: "slow", lowest: 40, settle_seconds: 900 },
    Zone { name: "plain", lowest: 40 },
  ],
}

// How long after that time today the valve's next step came.
fn next_step(valve: Str, after: Str) -> Duration {
  start = today().at(time.TimeOfDay.parse(after) else panic("that's a time"))
  (steps_of(valve).first_where(at => at > start) else panic("it took a step")) - start
}

test "each zone's steps come at its own pace" with scenarios {
  with_town(three_speeds, () => {
    _ = start_keeper_at("23:00")
    wait_minutes(48)
    for (valve, least) in [("quick", 70s), ("plain", 310s), ("slow", 910s)] {
      steps = steps_of(valve)
      expect steps.size >= 3
      for at in 1..steps.size { expect least <= steps[at] - steps[at - 1] <= least + 30s }
    }
  })
}

test "after a restart, each zone waits its own settling time" with scenarios {
  with_town(three_speeds, () => {
    process = start_keeper_at("23:00")
    wait_minutes(19)
    wait(59s)
    _ = restart_keeper(process)
    wait_minutes(17)
    expect 1m <= next_step("quick", after: "23:20") <= 2m
    expect 15m <= next_step("slow", after: "23:20") <= 16m
  })
}

test "after a turn by hand, a zone waits its own settling time" with scenarios {
  with_town(three_speeds, () => {
    _ = start_keeper_at("23:00")
    wait_minutes(10)
    Peers.districts["quick"].setting = 50
    Peers.districts["quick"].revision += 1
    wait_minutes(3)
    expect 1m <= next_step("quick", after: "23:10") <= 2m
  })
}

// Runs a night's first hour on a new machine, and returns each step's valve and time.
fn trim_low_and_high(settle_seconds: F64?, pace: Pace) -> List<(Text, Moment)> {
  zones: List<Zone> = [
    Zone { name: "low", lowest: 40, settle_seconds },
    Zone { name: "high", fed_by: ["low"], lowest: 40, settle_seconds },
  ]
  with_town(Town { zones, pace }, () => {
    _ = start_keeper_at("23:00")
    wait_minutes(60)
    expect valves() == [40, 40]
  })

  Peers.steps
}

test "two zones with the same time of their own are trimmed as if it were the pace's"
    with scenarios {
  by_zone = trim_low_and_high(settle_seconds: 60, pace: Pace {})
  by_pace = trim_low_and_high(settle_seconds: none, pace: Pace { settle_seconds: 60 })
  expect by_zone.map(step => step.0) == by_pace.map(step => step.0)

  // A wait ends right on a poll, so a millisecond's delay in the network can cost a step that poll.
  // keeper.tests compares the times exactly.
  for at in 1..by_zone.size {
    difference = (by_zone[at].1 - by_zone[at - 1].1) - (by_pace[at].1 - by_pace[at - 1].1)
    expect -11s < difference < 11s
  }
}
