// Restoring valves, and when one is called restored or NOT CONFIRMED: by `fire`, by a keeper that's
// stopping, and by one that's running.
import server/scenarios {
  CommandResult, Peers, becomes_true, read_file, run_command, set_disk_fault, set_peer,
  start_command, wait, write_file,
}
import ../keeper
import ./helpers { book_tonight, skip_to, start_keeper, start_keeper_at, valves }
import ./towns { Pace, Town, brisk_town, trimmed_town, with_town }
import ./waterworks { Waterworks }

with Peers = Waterworks {}

const quick_to_open = Town { ..trimmed_town, pace: Pace { open_seconds: 2 } }
const high_restored = "valve high: restored to 45.00 m\n"
const low_jammed = "valve low: NOT CONFIRMED at full pressure: it reads 42.00 m\n"

test "a fire doesn't call a jammed valve restored, and gives it a minute" with scenarios {
  with_town(trimmed_town, () => {
    Peers.districts["low"].is_jammed = true
    command = start_command("-t town fire high")
    wait(59s)
    expect command.stderr() == high_restored
    expect command.wait_for_exit(2s) == 1 and command.stderr() == high_restored + low_jammed
  })
}

test "a fire gives up on a jammed valve after open_seconds, and its request stays open"
    with scenarios {
  with_town(quick_to_open, () => {
    Peers.districts["low"].is_jammed = true
    command = start_command("-t town fire high")
    wait(200ms)
    expect command.stderr() == high_restored
    garbles = each(false, true)  // Reads that fail don't hide the last one that didn't.
    Peers.districts["low"].garbles_setting = garbles
    expect command.wait_for_exit(1700ms) is none
    expect command.wait_for_exit(300ms) == 1 and command.stderr() == high_restored + low_jammed
    expect run_command("-t town all-clear high") == CommandResult {}
  })
}

test "a fire waits for a valve that opens at 4 m a second" with scenarios {
  with_town(trimmed_town, () => {
    Peers.districts["low"].is_jammed = true  // The test moves it.
    command = start_command("-t town fire high")
    for _ in 0..8 {
      wait(250ms)
      expect command.stderr() == high_restored
      Peers.districts["low"].setting += 1.0
    }

    expect command.wait_for_exit(1s) == 0
  })
}

test "a valve may be 0.1 m short of full, and no more" with scenarios {
  with_town(quick_to_open, () => {
    Peers.districts["low"].is_jammed = true
    Peers.districts["low"].setting = 49.9
    expect start_command("-t town fire high").wait_for_exit(200ms) == 0
    Peers.districts["low"].setting = 49.89
    expect run_command("-t town fire high") == CommandResult {
      exit_code: 1,
      stderr: high_restored + low_jammed.replace("42.00", "49.89"),
    }
  })
}

test "a fire says why a valve couldn't be read, and a read that hangs doesn't make it late"
    with scenarios {
  with_town(quick_to_open, () => {
    hangs = each(false, true)
    if hangs {
      Peers.districts["low"].valve_reply_ms = 60_000
    } else {
      Peers.districts["low"].garbles_setting = true
    }

    why = if hangs { "reading it timed out" } else { "the setting is out of range" }
    command = start_command("-t town fire high")
    expect command.wait_for_exit(1900ms) is none and command.wait_for_exit(300ms) == 1
    expect command.stderr() == high_restored + low_jammed.replace("it reads 42.00 m", why)
  })
}

test "a jammed valve delays neither a late save nor the raises that follow it" with scenarios {
  with_town(trimmed_town, () => {
    Peers.districts["low"].is_jammed = true
    write_file("town/saved/lock", "")
    set_disk_fault(:stalled("town/saved"))
    command = start_command("-t town fire high")
    wait(3s)
    expect command.stderr() == high_restored
    Peers.districts["high"].setting = 44
    set_disk_fault(:ok)
    wait(1s)
    expect read_file("town/saved/fires/high.fire") == "" and valves() == [42, 45]
    expect command.wait_for_exit(1m) == 1
  })
}

type Centimeters = Int where -5 <= it <= 20
type TensOfSeconds = Int where 0 <= it <= 7

test "a valve is called restored just if it's read within 0.1 m of full in time" (
  is_fire: Bool,
  shortfall: Centimeters,
  moves_after: TensOfSeconds,
  readable_after: TensOfSeconds,
) with scenarios {
  with_town(trimmed_town, () => {
    Peers.districts["low"].is_jammed = true
    Peers.districts["low"].garbles_setting = true
    process = if is_fire { start_command("-t town fire high") } else { start_keeper() }
    wait(1s)
    if not is_fire { process.signal(:term) }
    wait(2s)
    seen_after = max(moves_after, readable_after)
    opens = shortfall <= 10 and seen_after < 6
    for tens in 0..=7 {
      if tens == moves_after {
        Peers.districts["low"].setting = 50.0 - F64(shortfall) / 100.0
      }

      if tens == readable_after { Peers.districts["low"].garbles_setting = false }
      wait(1s)
      expect process.stderr().contains("valve low: restored") == (opens and tens >= seen_after)
      wait(9s)
    }

    expect process.exit_code() == if opens { 0 } else { 1 }
    expect process.stderr().count("valve low: NOT CONFIRMED") == if opens { 0 } else { 1 }
  })
}

test "a keeper that's stopped restores every valve, even through a short outage" with scenarios {
  with_town(brisk_town, () => {
    process = start_keeper_at("23:00")
    wait(9m)
    set_peer("gateway", each(:ok, :down, :stall))
    process.signal(:term)
    wait(3s)
    set_peer("gateway", :ok)
    expect process.wait_for_exit(1m) == 0
    expect valves() == [60, 45, 40]
  })
}

test "a keeper that can't restore the valves as it stops says so" with scenarios {
  with_town(brisk_town, () => {
    process = start_keeper_at("23:00")
    wait(2m)
    set_peer("gateway", each(:down, :stall))
    process.signal(:int)
    expect process.wait_for_exit(1m) == 1
    expect process.stderr().count("NOT CONFIRMED") == 3
  })
}

test "a keeper that's stopping waits all of open_seconds, and holds up no other valve"
    with scenarios {
  with_town(trimmed_town.at_pace(Pace { open_seconds: 120 }), () => {
    Peers.districts["low"].is_jammed = true
    process = start_keeper()
    wait(1s)
    Peers.districts["high"].setting = 40
    process.signal(:term)
    wait(200ms)
    expect valves() == [42, 45]
    expect process.wait_for_exit(119s) is none and process.wait_for_exit(2s) == 1
    expect process.stderr().ends_with(high_restored + low_jammed)
  })
}

test "a keeper reports a jammed valve, and stops saying that it was raised" with scenarios {
  with_town(trimmed_town, () => {
    Peers.districts["low"].is_jammed = true
    process = start_keeper()
    wait(2m)
    expect process.stderr().ends_with(low_jammed)
  })
}

test "a keeper reports a valve that doesn't open, whatever it was sent to full for" with scenarios {
  with_town(trimmed_town, () => {
    reason = each(keeper.Reason.all)
    if reason is :reference { book_tonight() }
    skip_to("23:00")
    Peers.districts["low"].setting = 50  // Or the first poll would raise it, for lack of readings.
    process = start_keeper()
    wait(5s)
    Peers.districts["low"].setting = 49.6
    Peers.districts["low"].is_jammed = true
    match reason {
      :fire => write_file("town/saved/fires/high.fire", "")
      :morning => skip_to("06:00")
      :reference => {}
      :low_pressure => Peers.districts["high"].drop = 32
      :stale_readings => Peers.districts["high"].gauge_age = 2m
      :unreadable => Peers.districts["low"].garbles_setting = true
    }

    expect becomes_true(2m, () => process.stderr().contains("50.00 m {reason.words}"))
    Peers.districts["low"].garbles_setting = false
    wait(55s)
    expect not process.stderr().contains("NOT CONFIRMED")
    wait(1m)
    expect process.stderr().count("NOT CONFIRMED") == 1
    expect process.stderr().ends_with(low_jammed.replace("42.00", "49.60"))
    expect not process.stderr().contains("restored")
    Peers.districts["low"].setting = 50
    wait(1m)
    expect process.stderr().count("valve low: restored to 50.00 m\n") == 1
  })
}

test "a keeper goes on raising a jammed valve, and reports each jam and its end once"
    with scenarios {
  with_town(quick_to_open, () => {
    raised = "valve low: raised to 50.00 m for the day's demand\n"
    whole_jam = raised + low_jammed + "valve low: restored to 50.00 m\n"
    Peers.districts["low"].is_jammed = true
    process = start_keeper()
    wait(5s)
    for jams in 0..2 {
      revision = Peers.districts["low"].revision
      wait(1m)
      expect process.stderr() == whole_jam.repeat(jams) + raised + low_jammed
      expect Peers.districts["low"].revision == revision + 6
      Peers.districts["low"].is_jammed = false
      wait(1m)
      expect process.stderr() == whole_jam.repeat(jams + 1)
      Peers.districts["low"].is_jammed = true
      Peers.districts["low"].setting = 42
    }

    process.signal(:term)
    expect process.wait_for_exit(3s) == 1
  })
}

test "a valve whose raises are all refused is reported, and never called restored" with scenarios {
  with_town(quick_to_open, () => {
    Peers.districts["low"].refuses_raises = true
    process = start_keeper()
    wait(1m)
    Peers.districts["low"].setting = 50
    wait(1m)
    expect process.stderr().ends_with(low_jammed + "valve low: working again\n")
  })
}

test "a valve that's trimmed again before it's due to be open isn't reported" with scenarios {
  pace = Pace { open_seconds: 300, settle_seconds: 30, call_seconds: 5 }
  with_town(trimmed_town.at_pace(pace), () => {
    skip_to("23:00")
    Peers.districts["low"].is_jammed = true
    Peers.districts["low"].drop = 10
    Peers.districts["high"].drop = 10
    write_file("town/saved/fires/low.fire", "")
    process = start_keeper()
    wait(5s)
    expect run_command("-t town all-clear low") == CommandResult {}
    Peers.districts["low"].is_jammed = false
    wait(6m)
    expect valves()[0] == 40 and not process.stderr().contains("NOT CONFIRMED")
  })
}
