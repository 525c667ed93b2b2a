// What the tests of several subjects do to a town, and ask of it.
import time
import server/scenarios {
  CommandResult, HostProcess, Peers, checkpoint, move_clock, read_file, run_command, start_command,
  wait,
}
import ./waterworks { Waterworks }

with Peers = Waterworks {}

pub fn today() -> time.Date { time.date(Moment.from_ms(checkpoint().at)) }

// Moves the date on to the next time that UTC shows this.
pub fn skip_to(time_of_day: Str) {
  now = Moment.from_ms(checkpoint().at)
  target = today().at(time.TimeOfDay.parse(time_of_day) else panic("that's a time"))
  move_clock(if target >= now { target - now } else { target + 24h - now })
}

pub fn skip_to_moment(text: Str) {
  move_clock((time.parse(text) else panic("that's a moment")) - Moment.from_ms(checkpoint().at))
}

// One wait of over ten minutes would skip some polls.
pub fn wait_minutes(count: Int) {
  for _ in 0..count { wait(1m) }
}

pub fn start_keeper() -> HostProcess { start_command("-t town run") }

pub fn start_keeper_at(time_of_day: Str) -> HostProcess {
  skip_to(time_of_day)
  start_keeper()
}

// This takes a second, and gives the keeper no chance to restore the valves.
pub fn kill_keeper(process: HostProcess) {
  process.signal(:kill)
  wait(1s)
}

pub fn restart_keeper(process: HostProcess) -> HostProcess {
  kill_keeper(process)
  start_keeper()
}

// Their settings, in the order of the town's zones.
pub fn valves() -> List<F64> { Peers.districts.map((_, district) => district.setting) }

pub fn output_of(command: Str) -> Text {
  outcome = run_command("-t town {command}")
  expect outcome.exit_code == 0
  outcome.stdout
}

// The zone's row in the latest report.
pub fn report_row(zone: Str) -> Text {
  report = run_command("-t town report").stdout
  rows = report.lines().map(line => line.words().list().join(" "))
  rows.first_where(row => row.starts_with("{zone} ")) else panic("each zone has a row")
}

// Lets a night's flows be measured, and returns the report that's saved in the morning.
pub fn pass_night() -> Text? {
  skip_to("02:00")
  wait(5m)
  skip_to("06:00")
  wait(20s)
  read_file("town/saved/reports/{today()}.txt")
}

// The waterworks then fails the test at any reduction.
pub fn book_tonight() {
  tomorrow = today().plus_days(1) else panic("there's a tomorrow")
  expect run_command("-t town reference {tomorrow}") == CommandResult {}
  Peers.is_reference_night = true
}

pub fn booked_dates() -> Text { output_of("reference") }

pub fn has_full_path(zone: Str) -> Bool {
  Peers.valves_above(zone)
    .all(valve => Peers.districts[valve].setting == Peers.districts[valve].full)
}

// The waterworks then fails the test at any reduction on the zone's supply path.
pub fn confirm_fire(zone: Str) {
  expect run_command("-t town fire {zone}").exit_code == 0
  Peers.districts[zone].is_burning = true
}

pub fn clear_fire(zone: Str) {
  Peers.districts[zone].is_burning = false
  expect run_command("-t town all-clear {zone}") == CommandResult {}
}

pub fn steps_of(valve: Str) -> List<Moment> {
  Peers.steps.filter(step => step.0 == valve).map(step => step.1)
}
