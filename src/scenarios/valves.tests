// Raising valves for a street that's short, and valves that jam or can't be read.
import server/scenarios { Peers, wait }
import ./helpers { start_keeper_at, valves, wait_minutes }
import ./towns { brisk_town, trimmed_town, with_town }
import ./waterworks { District, Waterworks }

with Peers = Waterworks {}

test "a rise in demand at night is met" with scenarios {
  with_town(brisk_town, () => {
    process = start_keeper_at("23:00")
    wait(9m)
    Peers.districts["hill"].drop = 27.5
    wait(2m)
    expect valves()[1] - 27.5 >= 16
    expect process.stderr().contains("valve hill: raised to 43.00 m as a zone it feeds is short")
  })
}

test "a valve that can't be read is sent to full" with scenarios {
  with_town(brisk_town, () => {
    _ = start_keeper_at("23:00")
    wait(9m)
    Peers.districts["hill"].garbles_setting = true
    wait(1m)
    expect valves() == [56, 45, 36]
  })
}

test "one failed read sends a valve to full, just if a street that it feeds is short"
    with scenarios {
  with_town(trimmed_town, () => {
    _ = start_keeper_at("23:00")
    wait(15s)
    District { setting, revision, .. } = Peers.districts["low"]
    is_short = each(true, false)
    Peers.districts["high"].drop = if is_short { 30.005 } else { 30 }  // It reads 14.99 or 15.00.
    Peers.districts["low"].valve_reply_ms = 60_000  // The read fails after the gauge has answered.
    wait(16s)
    District { setting: new_setting, revision: new_revision, .. } = Peers.districts["low"]
    expect setting < 50
    expect (new_setting, new_revision)
      == if is_short { (50.0, revision + 1) } else { (setting, revision) }
  })
}

test "a jammed valve is sent to full after a minute of steps, just if a street is short"
    with scenarios {
  with_town(trimmed_town, () => {
    is_short = each(true, false)
    Peers.districts["high"].drop = if is_short { 35 } else { 30 }  // It reads 10.00 or 15.00.
    Peers.districts["low"].is_jammed = true
    process = start_keeper_at("23:00")
    wait(55s)
    expect process.stderr().count("valve low: raised to 42.50 m") == 6
    expect not process.stderr().contains("50.00")
    wait(1m)
    expect process.stderr().contains("valve low: raised to 50.00 m") == is_short
    expect not process.stderr().contains("NOT CONFIRMED")
    wait(30s)
    unconfirmed = "valve low: NOT CONFIRMED at full pressure: it reads 42.00 m\n"
    expect process.stderr().ends_with(unconfirmed) == is_short
    wait(5m)
    expect process.stderr().count("NOT CONFIRMED") == if is_short { 1 } else { 0 }
    expect process.stderr().contains("50.00") == is_short
  })
}

test "a jammed valve doesn't keep those below it from being trimmed" with scenarios {
  with_town(brisk_town, () => {
    _ = start_keeper_at("23:00")
    Peers.districts["trunk"].is_jammed = true
    wait_minutes(20)
    expect valves() == [60, 42, 36]
  })
}
