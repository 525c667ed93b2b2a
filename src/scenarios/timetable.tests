// Trimming by night, and full pressure for the morning.
import server/scenarios { Peers, set_peer, wait }
import ./helpers { skip_to, skip_to_moment, start_keeper, start_keeper_at, valves, wait_minutes }
import ./towns { Pace, Town, brisk, brisk_town, with_town }
import ./waterworks { Waterworks }

with Peers = Waterworks {}

test "pressure is left alone by day, trimmed at night, and full again by morning" with scenarios {
  with_town(brisk_town, () => {
    _ = start_keeper_at("22:55")
    wait(290s)
    expect valves() == [60, 45, 40]
    wait(9m)
    expect valves() == [56, 42, 36]  // The hill stops 2 m above its minimum.
    skip_to("05:55")
    wait(150s)
    expect valves() == [58, 42, 38]
    wait(150s)
    expect valves() == [60, 45, 40]
  })
}

test "the night follows the town's clocks" with scenarios {
  with_town(Town { ..brisk_town, time_zone: "Europe/Berlin" }, () => {
    _ = start_keeper()
    skip_to_moment("2027-07-13T21:00:00Z")
    wait(9m)
    expect valves() == [56, 42, 36]
    skip_to_moment("2027-07-14T04:00:00Z")
    wait(11s)
    expect valves() == [60, 45, 40]
  })
}

fn polled_every(poll_seconds: F64) -> Town {
  brisk_town.at_pace(Pace { ..brisk, poll_seconds, stale_seconds: 1800 })
}

// Starts a keeper at half past five, with every valve trimmed.
fn start_late_keeper() {
  for name in Peers.districts.keys() { Peers.districts[name].setting -= 3.0 }
  _ = start_keeper_at("05:30")
}

test "the morning's pressure is on time, though no poll falls on the hour" with scenarios {
  with_town(polled_every(420), () => {
    start_late_keeper()
    wait_minutes(30)
    expect valves() == [60, 45, 40]
  })
}

type PollSeconds = Int where 30 <= it <= 1700
type Minute = Int where 0 <= it < 30

test "every valve is full on the hour, at any pace, and whether or not it can be read" (
  poll_seconds: PollSeconds,
  unreadable_from: Minute?,
  is_slow: Bool,
) with scenarios {
  set_time_limit(120s)
  with_town(polled_every(F64(poll_seconds)), () => {
    start_late_keeper()
    if is_slow { set_peer("gateway", :slow(4.5s)) }
    for minute in 0..30 {
      if unreadable_from == minute { Peers.districts["hill"].garbles_setting = true }
      wait(1m)
    }

    expect valves() == [60, 45, 40]
  })
}

// The waterworks checks rules 1, 2 and 4 at each reduction, including late ones.
test "a gateway that often fails breaks no rule, and the morning is met" with scenarios {
  with_town(brisk_town, () => {
    _ = start_keeper_at("23:00")
    set_peer("gateway", :flaky(each(5, 20, 50)))
    for _ in 0..3 { wait(9m) }
    set_peer("gateway", :ok)
    wait(9m)
    expect valves()[2] == 36
    skip_to("06:00")
    wait(11s)
    expect valves() == [60, 45, 40]
  })
}
