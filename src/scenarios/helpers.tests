// What the tests of several subjects do to a town, and ask of it.
import time
import server/scenarios { HostProcess, Peers, checkpoint, move_clock, start_command, wait }
import ./waterworks { Waterworks }

with Peers = Waterworks {}

pub fn today() -> time.Date { time.date(Moment.from_ms(checkpoint().at)) }

// Moves the date on to the next time that UTC shows this.
pub fn skip_to(time_of_day: Str) {
  now = Moment.from_ms(checkpoint().at)
  target = today().at(time.TimeOfDay.parse(time_of_day) else panic("that's a time"))
  move_clock(if target >= now { target - now } else { target + 24h - now })
}

pub fn skip_to_moment(text: Str) {
  move_clock((time.parse(text) else panic("that's a moment")) - Moment.from_ms(checkpoint().at))
}

// One wait of over ten minutes would skip some polls.
pub fn wait_minutes(count: Int) {
  for _ in 0..count { wait(1m) }
}

pub fn start_keeper() -> HostProcess { start_command("-t town run") }

pub fn start_keeper_at(time_of_day: Str) -> HostProcess {
  skip_to(time_of_day)
  start_keeper()
}

// This takes a second, and gives the keeper no chance to restore the valves.
pub fn kill_keeper(process: HostProcess) {
  process.signal(:kill)
  wait(1s)
}

pub fn restart_keeper(process: HostProcess) -> HostProcess {
  kill_keeper(process)
  start_keeper()
}

// Their settings, in the order of the town's zones.
pub fn valves() -> List<F64> { Peers.districts.map((_, district) => district.setting) }
