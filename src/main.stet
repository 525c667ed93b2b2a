// nightkeeper --config FILE COMMAND
//
// Exits with 1 if a command couldn't do all of its work, and with 2 if it couldn't start.
import cli
import client
import io
import ./config { Config }
import ./control
import ./gateway { Gateway }
import ./network { Network }

// No other code lowers a valve.
claim never uses Gateway.lower except [control.adjust]

// Trims water pressure at night, zone by zone, to reduce leakage.
data Options {
  config: cli.File,  // the zones and the night's timetable
  command: Command,
}

type Command =
  | run    // keep the pressure trimmed, until stopped
  | check  // check the config, and list each zone's supply path

Options is cli.Cli { config as "-c --config FILE", command as "COMMAND" }

fn print_paths(network: Network) -> u8 {
  for at, zone in network.zones {
    names = network.paths[at].map(valve => network.zones[valve].name)
    Console.print("{zone.name}: {names.join(", ")}")
  }

  0
}

fn run(town: Config) -> u8 {
  field = Gateway.from_env(town.pace.call)
  control.run(town, field)
  0
}

fn obey(options: Options) -> u8 {
  town = Config.load(options.config.path())
  match options.command {
    :run => run(town)
    :check => print_paths(town.network)
  }
}

fn main() -> u8 {
  options = cli.read<Options>("nightkeeper") catch e { return cli.report(e) }

  // The pool would log every failed poll of a dead device.
  with Http = client.new_pool(quiet: true) {
    obey(options) catch e { io.report(2, "nightkeeper: {e}") }
  }
}
