// The running keeper. Each gauge and each valve has a task of its own, so a device that hangs holds
// up no other. They share one Keeper, whose decisions run from start to finish without a wait.
import tasks
import ./config { Config }
import ./gateway { Gateway }
import ./keeper { Keeper, Reason }
import ./network { Level, Zone }
import ./trouble { Trouble }

shared port State = Keeper { note_reading, decide, decide_unread }

// Runs until it's canceled.
pub fn run(town: Config, field: Gateway) {
  count = town.network.zones.size
  with State = Keeper(town.network, town.night, town.pace, Clock.monotonic()) {
    _ = tasks.all(
      () => tasks.each_index(count, zone => poll_gauge(town, field, zone)),
      () => tasks.each_index(count, valve => tend_valve(town, field, valve)),
    )
  }
}

fn poll_gauge(town: Config, field: Gateway, zone: Int) {
  name = town.network.zones[zone].name
  var problems = Trouble("gauge {name}")
  while not tasks.is_canceled() {
    problems.watch(() => State.note_reading(zone, field.read_gauge(name)))
    _ = tasks.sleep(town.pace.poll)
  }
}

fn tend_valve(town: Config, field: Gateway, valve: Int) {
  var problems = Trouble("valve {town.network.zones[valve].name}")
  while not tasks.is_canceled() {
    problems.watch(() => adjust(town, field, valve))
    _ = tasks.sleep(town.pace.poll)
  }
}

fn adjust(town: Config, field: Gateway, valve: Int) {
  // The only reduction that's sent is the one that the Keeper has just decided on.
  claim before Gateway.lower(_, name, to, _, _) {
    name == town.network.zones[valve].name and last State.decide(valve, _, _, _) returned :lower(to)
  }

  claim Gateway.lower.calls.size <= 1

  zone = town.network.zones[valve]
  position = field.read_valve(zone.name) catch e {
    if State.decide_unread(valve, Clock.monotonic()) is :raise(to, why) {
      raise(field, zone, to, why)
    }

    fail e
  }

  now = Clock.now()
  match State.decide(valve, position, Clock.monotonic(), town.time_zone.to_local(now).time) {
    :hold => {}
    :raise(to, why) => raise(field, zone, to, why)
    :lower(to) => {
      field.lower(zone.name, to, position.revision, now + town.pace.call)
      Log.line("valve {zone.name}: lowered to {to} m")
    }
  }
}

fn raise(field: Gateway, zone: Zone, to: Level, why: Reason) {
  field.raise(zone.name, to)
  Log.line("valve {zone.name}: raised to {to} m {why.words}")
}
