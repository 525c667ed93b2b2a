// nightkeeper --config FILE COMMAND
//
// Exits with 1 if a command couldn't do all of its work, and with 2 if it couldn't start.
import cli
import io
import ./config { Config }
import ./network { Network }

// Trims water pressure at night, zone by zone, to reduce leakage.
data Options {
  config: cli.File,  // the zones and the night's timetable
  command: Command,
}

type Command =
  | check  // check the config, and list each zone's supply path

Options is cli.Cli { config as "-c --config FILE", command as "COMMAND" }

fn print_paths(network: Network) -> u8 {
  for at, zone in network.zones {
    names = network.paths[at].map(valve => network.zones[valve].name)
    Console.print("{zone.name}: {names.join(", ")}")
  }

  0
}

fn main() -> u8 {
  options = cli.read<Options>("nightkeeper") catch e { return cli.report(e) }
  town = Config.load(options.config.path()) catch e { return io.report(2, "nightkeeper: {e}") }
  match options.command {
    :check => print_paths(town.network)
  }
}
