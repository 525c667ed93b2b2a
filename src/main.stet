// nightkeeper --town FOLDER COMMAND
//
// Exits with 1 if a command couldn't do all of its work, and with 2 if it couldn't start.
import cli
import client
import cores
import io
import sockets
import tasks
import time { Date }
import ./bookings
import ./config { Config }
import ./control
import ./fire_command
import ./fires
import ./gateway { Gateway }
import ./inlet { Inlet }
import ./logbook { Backlog, Logbook }
import ./network { Name, Network }
import ./opening { Opening }
import ./pinned_folder { PinnedFolder }
import ./records
import ./restore
import ./savings

// No other code lowers a valve.
claim never uses Gateway.lower except [control.adjust]
claim never uses Http except [Gateway.read_gauge, Gateway.read_valve, Gateway.lower, Gateway.raise]

// Rule 7: no other code calls a valve restored, or takes a raise to have been accepted.
claim never uses restore.log_restored except [restore.restore_valve, Inlet.read]

claim never uses Opening.note_accepted except [Inlet.raise, Inlet.restore]

// Trims water pressure at night, zone by zone, to reduce leakage.
data Options {
  town: cli.File,  // the folder that has config.json
  command: Command,
}

type Command =
  // keep the pressure trimmed, until stopped
  | run
  // restore a zone's supply path now, and hold it at full pressure
  | fire(zone: Name)
  // end a zone's firefighting request
  | all_clear(zone: Name)
  // compare a night's flows with earlier ones (default: the latest night)
  | report(date: Date?)
  // book the night that ends on this date to be left untrimmed, or list those that are booked
  | reference(date: Date?)
  // cancel a night's booking
  | cancel_reference(date: Date)
  // show the water saved on these two dates and those between, against reference nights
  | savings(from: Date, until: Date)
  // check the config, and list each zone's supply path
  | check

Options is cli.Cli { town as "-t --town FOLDER", command as "COMMAND" }

fn print_paths(network: Network) -> u8 {
  for at, zone in network.zones {
    names = network.paths[at].map(valve => network.zones[valve].name)
    Console.print("{zone.name}: {names.join(", ")}")
  }

  0
}

fn run(town: Config) -> u8 {
  field = Gateway.from_env(town.pace.call)
  io.make_folders(town.saved_path)
  pinned = PinnedFolder.open(town.saved_path)
  _lock = io.lock("{town.saved_path}/lock", 0s) catch io.Error { reason: :busy, .. } {
    return io.report(2, "nightkeeper: another keeper is running for this town")
  }

  grace = restore.time_limit(town.pace) + 5s
  (is_restored, _) = sockets.until_signal([:int, :term, :hup], grace, () => {
    control.run(town, pinned, field)

    // Nobody will be watching the gauges, or there to prepare for the morning.
    Log.line("stopping, so restoring every valve")
    tasks.uncanceled(grace, () => restore.to_full(field, town.network.zones, town.pace))
  })

  if is_restored { 0 } else { 1 }
}

// The zone needn't be in the config, so that a request can be closed after its zone is renamed.
fn all_clear(saved_path: Path, name: Str) -> u8 {
  was_open = fires.close(saved_path, name) catch e { return io.report(1, "nightkeeper: {e}") }
  if was_open {
    0
  } else {
    io.report(1, "nightkeeper: zone {name} has no firefighting request")
  }
}

fn print_report(town: Config, wanted: Date?) -> u8 {
  date = wanted else town.night.latest_measured(town.time_zone.to_local(Clock.now()))
  found = records.report_on(town, date) catch e { return io.report(1, "nightkeeper: {e}") }
  text = found else return io.report(1, "nightkeeper: no night flows were recorded for {date}")
  Console.print(text.trim_end())
  0
}

// This gives up on a slow disk well before the night begins.
fn change_booking(town: Config, date: Date, is_wanted: Bool) -> u8 {
  tasks.limit_waits(bookings.notice / 2, () => {
    cores.without_blocking(() => {
      if is_wanted {
        bookings.book(town.saved_path, date, town.night, town.time_zone)
      } else {
        bookings.cancel(town.saved_path, date, town.night, town.time_zone)
      }
    })
  }) catch e {
    return io.report(1, "nightkeeper: {e}")
  }

  0
}

fn print_bookings(town: Config) -> u8 {
  dates = {
    if io.exists(town.saved_path) { bookings.list(PinnedFolder.open(town.saved_path)) } else { [] }
  } catch e {
    return io.report(1, "nightkeeper: {e}")
  }

  for date in dates { Console.print("{date}") }
  0
}

fn print_savings(town: Config, from: Date, until: Date) -> u8 {
  if from > until { return io.report(2, "nightkeeper: {from} is after {until}") }
  if time.days_between(from, until) + 1 > savings.max_dates {
    return io.report(2, "nightkeeper: savings covers at most {savings.max_dates} dates")
  }

  text = records.savings_between(town, from, until) catch e {
    return io.report(1, "nightkeeper: {e}")
  }

  Console.print(text.trim_end())
  0
}

fn obey(options: Options) -> u8 {
  // Rule 3: a request is turned away only if there's no such zone, or no sign of a keeper to tell.
  claim if options.command is :fire(name) {
    fire_command.save_request(_, name) called
      or Network.find(_, name) returned none
      or io.exists returned false
      or io.exists failed _
  }

  folder = options.town.path()
  town = Config.load(folder) catch e {
    // A keeper may be running on the config as it was, and its requests can't wait for a repair.
    saved_path = config.saved_path(folder)
    return match options.command {
      :fire(zone) if io.exists(saved_path) => fire_command.leave_to_keeper(saved_path, zone, "{e}")
      :all_clear(zone) if io.exists(saved_path) => all_clear(saved_path, zone)
      else => fail e
    }
  }

  match options.command {
    :run => run(town)
    :fire(zone) => fire_command.run(town, zone)
    :all_clear(zone) => all_clear(town.saved_path, zone)
    :report(date) => print_report(town, date)
    :reference(none) => print_bookings(town)
    :reference(some(date)) => change_booking(town, date, is_wanted: true)
    :cancel_reference(date) => change_booking(town, date, is_wanted: false)
    :savings(from, until) => print_savings(town, from, until)
    :check => print_paths(town.network)
  }
}

pub fn main() -> u8 {
  options = cli.read<Options>("nightkeeper") catch e { return cli.report(e) }

  with logbook.Pending = Backlog {} {
    // The pool would log every failed poll of a dead device.
    with Log = Logbook {}, Http = client.new_pool(quiet: true) {
      logbook.write_during(() => obey(options) catch e { io.report(2, "nightkeeper: {e}") })
    }
  }
}
