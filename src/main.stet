// nightkeeper --town FOLDER COMMAND
//
// Exits with 1 if a command couldn't do all of its work, and with 2 if it couldn't start.
import cli
import client
import io
import sockets
import tasks
import ./config { Config }
import ./control
import ./gateway { Gateway }
import ./network { Network }
import ./restore

// No other code lowers a valve.
claim never uses Gateway.lower except [control.adjust]

// Trims water pressure at night, zone by zone, to reduce leakage.
data Options {
  town: cli.File,  // the folder that has config.json
  command: Command,
}

type Command =
  | run    // keep the pressure trimmed, until stopped
  | check  // check the config, and list each zone's supply path

Options is cli.Cli { town as "-t --town FOLDER", command as "COMMAND" }

fn print_paths(network: Network) -> u8 {
  for at, zone in network.zones {
    names = network.paths[at].map(valve => network.zones[valve].name)
    Console.print("{zone.name}: {names.join(", ")}")
  }

  0
}

fn run(town: Config) -> u8 {
  field = Gateway.from_env(town.pace.call)
  io.make_folders(town.saved)
  _lock = io.lock("{town.saved}/lock", 0s) catch io.Error { reason: :busy, .. } {
    return io.report(2, "nightkeeper: another keeper is running for this town")
  }

  grace = restore.time_limit(town.pace) + 5s
  (is_restored, _) = sockets.until_signal([:int, :term, :hup], grace, () => {
    control.run(town, field)

    // Nobody will be watching the gauges, or there to prepare for the morning.
    Log.line("stopping, so restoring every valve")
    tasks.uncanceled(grace, () => restore.to_full(field, town.network.zones, town.pace))
  })

  if is_restored { 0 } else { 1 }
}

fn obey(options: Options) -> u8 {
  town = Config.load(options.town.path())
  match options.command {
    :run => run(town)
    :check => print_paths(town.network)
  }
}

fn main() -> u8 {
  options = cli.read<Options>("nightkeeper") catch e { return cli.report(e) }

  // The pool would log every failed poll of a dead device.
  with Http = client.new_pool(quiet: true) {
    obey(options) catch e { io.report(2, "nightkeeper: {e}") }
  }
}
