// The `fire` command. It restores the valves itself, so that it works even if the keeper is dead.
// The saved request stops the keeper from trimming them again, and has it go on trying any that
// weren't reached.
import cores
import io
import tasks
import ./config { Config }
import ./fires
import ./gateway { Gateway }
import ./restore

const quick_save_limit = 1s
const slow_save_limit = 30s

pub fn run(town: Config, name: Str) -> u8 {
  // Rule 3: it reports success only if the request is saved and its whole supply path is restored.
  claim if succeeds and result == 0 {
    town.network.find(name) is some(zone) and save_and_restore(town, name, zone) returned 0
  }

  claim before restore.to_full(_, _, _) { fires.open(_, name) called }

  zone = town.network.find(name) else fail fires.UnknownZone { name }
  save_and_restore(town, name, zone, quick_save_limit) catch _ {
    // The pressure can't wait for the disk, nor the request for a valve to open.
    (exit_code, _) = tasks.all(
      () => save_and_restore(town, name, zone, slow_save_limit) catch e { report_unsaved("{e}") },
      () => restore_path(town, zone),
    )

    exit_code
  }
}

fn save_and_restore(town: Config, name: Str, zone: Int, save_limit: Duration) -> u8 {
  claim if succeeds and result == 0 {
    fires.open(_, name) returned _
      and last restore.to_full(_, restored, _) returned true
      and every valve in town.network.paths[zone] { restored.has(town.network.zones[valve]) }
  }

  // The keeper may trim again until the request is saved, so a restore has to follow that.
  claim if succeeds and result == 0 {
    after fires.open returned _ { restore.to_full returned true }
  }

  save_request(town.saved_path, name, save_limit)
  if restore_path(town, zone) { 0 } else { 1 }
}

// Without a config, this command doesn't know the supply path.
pub fn leave_to_keeper(saved_path: Path, name: Str, why: LogLine) -> u8 {
  claim result != 0

  Log.line("nightkeeper: full pressure is NOT CONFIRMED: {why}")
  save_request(saved_path, name, slow_save_limit) catch e { return report_unsaved("{e}") }
  io.report(1, "nightkeeper: the request is saved, so a keeper that's running will act on it")
}

fn report_unsaved(why: LogLine) -> u8 {
  io.report(
    1,
    "nightkeeper: the request was NOT SAVED, so stop the keeper or it will trim again: {why}",
  )
}

fn save_request(saved_path: Path, name: Str, limit: Duration) {
  tasks.limit_waits(limit, () => cores.without_blocking(() => fires.open(saved_path, name)))
}

// Returns whether all of it was read at full.
fn restore_path(town: Config, zone: Int) -> Bool {
  field = Gateway.from_env(town.pace.call) catch e {
    Log.line("nightkeeper: full pressure is NOT CONFIRMED: {e}")
    return false
  }

  restore.to_full(
    field,
    town.network.paths[zone].map(valve => town.network.zones[valve]),
    town.pace,
  )
}
