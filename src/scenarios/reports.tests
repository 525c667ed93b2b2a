// Recording each night's flows, and the daily report.
import json
import server/scenarios { CommandResult, Peers, read_file, run_command, wait, write_file }
import ./helpers {
  kill_keeper, pass_night, report_row, restart_keeper, skip_to, skip_to_moment, start_keeper,
  start_keeper_at, today, wait_minutes,
}
import ./towns { Night, Pace, Town, brisk_town, trimmed_town, with_town, write_config }
import ./waterworks { Waterworks }

with Peers = Waterworks {}

test "each morning's report compares the night with the one before" with scenarios {
  with_town(brisk_town, () => {
    _ = start_keeper_at("23:00")
    wait(9m)
    expect run_command("-t town report").exit_code == 1
    first = pass_night()
    first_date = today()

    skip_to("23:00")
    Peers.districts["trunk"].drop = 28.1
    wait(9m)
    second = pass_night() else panic("there's a report")
    expect second.lines()[3].words().list()
      == ["trunk", "2.79", "3.10", "-10.0%", "3.10", "-10.0%", "27.90", "m", "5/5"]
    expect run_command("-t town report") == CommandResult { stdout: second }
    expect run_command("-t town report {first_date}").stdout == first

    write_file("town/saved/nights/{first_date}.json", "[")
    outcome = run_command("-t town report")
    expect outcome.exit_code == 1 and outcome.stderr.contains("{first_date}.json is damaged")
  })
}

test "night flows are saved through a restart, and stale ones are left out" with scenarios {
  with_town(brisk_town, () => {
    process = start_keeper_at("23:00")
    now = Clock.monotonic()
    Peers.districts["hill"].gauge_stopped_at = now
    wait(9m)
    skip_to("02:00")
    wait(150s)
    _ = restart_keeper(process)
    wait(5m)
    saved = json.parse(read_file("town/saved/nights/{today()}.json") else panic("it's saved"))
    expect saved.at("zones").at("harbor").at("minutes").int() == 5
    expect saved.at("zones").at("hill").at("minutes").as_int() is none
  })
}

test "whatever fails as a minute is saved, it's counted once at most" with scenarios {
  with_town(brisk_town, () => {
    // A late power cut lets the keeper run on past the minute, so this is the night's last one.
    skip_to("02:04")
    write_file("town/saved/fires/hill.fire", "")  // This keeps its flow steady.
    process = start_keeper()
    wait(9s)
    simulate(() => wait(2s))
    kill_keeper(process)
    skip_to_moment("{today()}T02:04:12Z")
    _ = start_keeper()
    wait(35s)
    expect report_row("hill") == "hill - - - - - 20.00 m 1/5"
  })
}

test "an hour that's skipped counts as unread, and one that repeats is measured once"
    with scenarios {
  night = Night { flow_from: "02:58", flow_until: "03:02" }
  with_town(Town { ..brisk_town, time_zone: "Europe/Berlin", night }, () => {
    _ = start_keeper()
    write_file("town/saved/fires/hill.fire", "")
    skip_to_moment("2027-03-28T00:58:00Z")  // Two minutes on, 02:00 becomes 03:00.
    wait(5m)
    expect report_row("hill") == "hill - - - - - 20.00 m 2/4"

    skip_to_moment("2027-10-31T00:58:00Z")  // Two minutes on, 03:00 becomes 02:00.
    wait(3m)
    Peers.districts["hill"].drop = 15
    skip_to_moment("2027-10-31T01:58:00Z")
    wait(5m)
    expect report_row("hill") == "hill 2.50 - - - - 20.00 m 4/4"
  })
}

test "a gauge that died before the measurement gets no flow" with scenarios {
  with_town(trimmed_town.at_pace(Pace { stale_seconds: 10_800, poll_seconds: 60 }), () => {
    skip_to("01:50:30")
    now = Clock.monotonic()
    Peers.districts["high"].gauge_stopped_at = now
    _ = start_keeper()
    wait_minutes(130)
    expect report_row("high") == "high - - - - - 17.00 m 15/120"
    expect report_row("low").ends_with(" 120/120") and Peers.steps.is_empty()
  })
}

type MeasuredMinutes = Int where 5 <= it <= 15
type StaleSeconds = Int where 90 <= it <= 86_400
type Lateness = Int where 0 <= it <= 160  // in seconds, from two minutes before the measurement

test "one reading never gives a known flow, and a gauge that's only slow still does" (
  minutes: MeasuredMinutes,
  stale_seconds: StaleSeconds,
  lateness: Lateness,
  is_lengthened: Bool,
) with scenarios {
  set_time_limit(120s)
  town = trimmed_town.at_pace(Pace { stale_seconds: F64(stale_seconds), poll_seconds: 30 })
  with_town(Town { ..town, night: Night { flow_until: "02:{minutes.zero_pad(2)}" } }, () => {
    skip_to("01:58")
    wait(1s * lateness)
    now = Clock.monotonic()
    Peers.districts["high"].gauge_stopped_at = now
    Peers.districts["low"].gauge_age = 55s
    process = start_keeper()
    wait(135s)
    if is_lengthened {
      // The night has begun, so it keeps its length.
      kill_keeper(process)
      write_config(town)
      _ = start_keeper()
    }

    wait_minutes(minutes)
    expect report_row("high").starts_with("high - ")
    expect not report_row("low").starts_with("low - ") and Peers.steps.is_empty()
  })
}
