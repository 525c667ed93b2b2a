// Booking reference nights, and what the keeper does on one.
import json
import tasks
import server/scenarios {
  CommandResult, HostProcess, Peers, consistently, main_host, read_file, run_command,
  set_disk_fault, start_command, wait, write_file,
}
import ./helpers {
  book_tonight, booked_dates, report_row, restart_keeper, skip_to, skip_to_moment, start_keeper,
  start_keeper_at, today, valves, wait_minutes,
}
import ./towns { Night, Town, brisk_town, plain_town, trimmed_town, with_town }
import ./waterworks { Waterworks }

with Peers = Waterworks {}

fn is_too_late(command: Str) -> Bool {
  outcome = run_command("-t town {command}")
  outcome.exit_code == 1 and outcome.stdout == "" and outcome.stderr.contains("too late")
}

test "nights are booked, listed in order and canceled, with no gateway" with scenarios {
  with_town(Town { ..plain_town, has_gateway: false }, () => {
    skip_to_moment("2027-07-13T12:00:00Z")
    expect booked_dates() == ""
    expect run_command("-t town reference 2099-07-14") == CommandResult {}
    expect is_too_late("reference 2026-07-14") and is_too_late("reference 0000-01-01")
    expect booked_dates() == "2099-07-14\n"
    for date in ["9999-12-31", "2027-08-01", "2099-07-14"] {
      expect run_command("-t town reference {date}") == CommandResult {}
    }

    expect booked_dates() == "2027-08-01\n2099-07-14\n9999-12-31\n"
    expect run_command("-t town cancel-reference 2099-07-14") == CommandResult {}
    expect run_command("-t town cancel-reference 2099-07-14") == CommandResult {
      exit_code: 1,
      stderr: "nightkeeper: the night that ends on 2099-07-14 isn't booked\n",
    }

    expect booked_dates() == "2027-08-01\n9999-12-31\n"
  })
}

test "a booking stops changing a minute before its night" with scenarios {
  with_town(brisk_town, () => {
    is_booked = each(true, false)
    skip_to_moment("2027-07-13T22:58:59Z")
    if is_booked {
      expect run_command("-t town reference 2027-07-14") == CommandResult {}
    }

    skip_to_moment("2027-07-13T22:59:00Z")
    expect is_too_late("reference 2027-07-14") and is_too_late("cancel-reference 2027-07-14")
    expect booked_dates() == if is_booked { "2027-07-14\n" } else { "" }
  })
}

test "a disk that hangs doesn't let a booking land after its night has begun" with scenarios {
  with_town(brisk_town, () => {
    skip_to_moment("2027-07-13T22:58:59Z")
    write_file("town/saved/lock", "")
    set_disk_fault(:stalled("town/saved"))
    expect start_command("-t town reference 2027-07-14").wait_for_exit(31s) == 1
    set_disk_fault(:ok)
    expect booked_dates() == ""
  })
}

test "planners can book and cancel at the same time" with scenarios {
  with_town(brisk_town, () => {
    expect run_command("-t town reference 2099-01-01").exit_code == 0
    commands = [
      "reference 2099-01-02",
      "reference 2099-01-02",
      "reference 2099-01-03",
      "cancel-reference 2099-01-01",
    ]
    outcomes =
      simulate(only: [], () => tasks.map(commands, words => run_command("-t town {words}")))
    expect outcomes.all(outcome => outcome == CommandResult {})
    expect booked_dates() == "2099-01-02\n2099-01-03\n"
  })
}

test "whatever fails, a booking that's confirmed is kept" with scenarios {
  with_town(brisk_town, () => {
    outcome = simulate(() => run_command("-t town reference 2099-01-01"))
    expect booked_dates() == "2099-01-01\n" or (outcome.exit_code != 0 and booked_dates() == "")
  })
}

test "a booked night isn't trimmed, even after a restart, and the next one is" with scenarios {
  with_town(brisk_town, () => {
    skip_to_moment("2027-07-13T12:00:00Z")
    process = start_keeper()
    wait(2m)
    skip_to("22:58")
    book_tonight()
    if each(true, false) { skip_to("23:00") }  // The keeper needs none of its minute's notice.
    expect consistently(5m, () => valves() == [60, 45, 40])
    skip_to("01:00")
    _ = restart_keeper(process)
    expect consistently(3m, () => valves() == [60, 45, 40])

    Peers.is_reference_night = false
    skip_to("23:00")
    wait(9m)
    expect valves() == [56, 42, 36] and booked_dates() == "2027-07-14\n"
  })
}

test "a night whose booking is canceled is trimmed" with scenarios {
  with_town(brisk_town, () => {
    skip_to("22:57")
    book_tonight()
    _ = start_keeper()
    wait(1m)
    expect run_command("-t town cancel-reference {booked_dates().trim()}") == CommandResult {}
    Peers.is_reference_night = false
    wait_minutes(11)
    expect valves() == [56, 42, 36]
  })
}

test "nothing is lowered or sampled while the bookings can't be read" with scenarios {
  with_town(brisk_town, () => {
    process = start_keeper_at("23:00")
    wait(2m)
    hangs = each(true, false)
    write_file(if hangs { "town/saved/references/other" } else { "town/saved/references" }, "")
    if hangs { set_disk_fault(:stalled("town/saved/references")) }
    expect consistently(3m, () => valves() == [58, 45, 40])
    skip_to("02:00")
    wait(1m)
    expect read_file("town/saved/nights/{today()}.json") is none
    expect process.stderr().count("reading the bookings: failing") == 1
    set_disk_fault(:ok)
    main_host().edit_disk(disk => _ = disk.files.swap_remove("town/saved/references"))
    wait(9m)
    expect valves() == [56, 42, 36] and report_row("hill").ends_with(" 4/5")
  })
}

// Returns as the flows start to be measured, with low jammed at this setting.
fn start_reference_night(setting: F64) -> HostProcess {
  book_tonight()
  Peers.districts["low"].setting = setting
  Peers.districts["low"].is_jammed = true
  process = start_keeper_at("01:59:55")
  wait(5s)
  process
}

// For low and high.
fn minutes_read() -> List<Text> {
  ["low", "high"].map(zone => "{report_row(zone).words().last() else panic("it has cells")}")
}

test "a fire's minutes are left out of a reference night, for the zones that its water passes"
    with scenarios {
  set_time_limit(120s)
  with_town(trimmed_town, () => {
    _ = start_reference_night(50)
    (zone, high_minutes) = each(("high", "90/120"), ("low", "120/120"))
    wait_minutes(30)
    expect run_command("-t town fire {zone}").exit_code == 0
    wait_minutes(30)
    expect run_command("-t town all-clear {zone}") == CommandResult {}
    wait_minutes(60)
    expect minutes_read() == ["90/120", high_minutes]
  })
}

test "a reference night is sampled only below valves that are at full" with scenarios {
  setting = each(49.89, 49.9, 51.0)
  with_town(trimmed_town, () => {
    process = start_reference_night(setting)
    wait(3m)
    is_below_full = setting == 49.89
    expect minutes_read() == if is_below_full { ["0/120", "0/120"] } else { ["3/120", "3/120"] }
    expect process.stderr().count("valve low: NOT CONFIRMED") == if is_below_full { 1 } else { 0 }
  })
}

test "a gauge that stops during a fire gives no more samples, and costs the others none"
    with scenarios {
  with_town(trimmed_town, () => {
    _ = start_reference_night(50)
    expect run_command("-t town fire low").exit_code == 0
    wait(55s)
    now = Clock.monotonic()
    Peers.districts["low"].gauge_stopped_at = now
    wait(1s)
    expect run_command("-t town all-clear low") == CommandResult {}
    wait(124s)
    expect minutes_read() == ["0/120", "3/120"]
  })
}

test "a reference night's record and report say so, and take no ordinary minutes" with scenarios {
  with_town(trimmed_town, () => {
    _ = start_reference_night(50)
    wait(1m)
    date = today()
    main_host().edit_disk(disk => _ = disk.files.swap_remove("town/saved/references/{date}"))
    wait(2m)
    skip_to("06:00")
    wait(20s)
    saved = json.parse(read_file("town/saved/nights/{date}.json") else panic("it's saved"))
    expect saved.at("reference").bool() and minutes_read() == ["1/120", "1/120"]
    report = read_file("town/saved/reports/{date}.txt") else panic("there's a report")
    expect report.starts_with("Night flows for {date}, in liters a second (reference night)\n")
  })
}

test "a night that's booked by hand once it has been trimmed is no reference" with scenarios {
  with_town(brisk_town, () => {
    _ = start_keeper_at("23:00")
    wait(2m)
    skip_to("02:00")
    wait(30s)
    write_file("town/saved/references/{today()}", "")
    wait(5m)
    expect valves() == [60, 45, 40] and report_row("hill").ends_with(" 1/5")
    expect not run_command("-t town report").stdout.contains("reference")
  })
}
