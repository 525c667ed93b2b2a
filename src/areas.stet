// Works out the water that a zone, or the whole town, uses itself. A zone's meter is at its inlet,
// so its reported flow includes all that it passes downstream.
import ./flows { Minutes, Night }
import ./network { LitersPerSecond, Network, Zone }

// Part of the town, given by the zones whose meters its water enters and leaves through.
pub data Area { inlets: List<Int>, outlets: List<Int> } where inlets.size > 0

// An area's flow on one night, and the fewest minutes that any of its meters was read for.
pub data Usage { flow: LitersPerSecond, minutes: Minutes }

// Returns none if the meters can't tell the zone's water from another's.
pub fn of_zone(network: Network, zone: Int) -> Area? {
  claim (result is none)
    == ((any feeder in network.feeders[zone] { network.paths[feeder].has(zone) })
      or any feeders in network.feeders {
        feeders.has(zone) and any feeder in feeders { feeder != zone }
      })

  claim if result is some(area) {
    area.inlets == [zone] and has_no_repeats(area.outlets) and every other: Int {
      area.outlets.has(other) == (network.feeders.get(other) is some(named) and named.has(zone))
    }
  }

  is_on_ring = network.feeders[zone].any(feeder => network.feeds(zone, feeder))
  if is_on_ring { return none }

  var outlets = List<Int>()
  for other, feeders in network.feeders {
    if not feeders.has(zone) { continue }
    if feeders.any(feeder => feeder != zone) { return none }
    outlets.push(other)
  }

  Area { inlets: [zone], outlets }
}

// Returns none if some zone's water comes by none of the zones that have no feeder.
pub fn of_town(network: Network) -> Area? {
  // Rule 11: it counts each zone that has no feeder once, and none whose water has passed another.
  claim if result is some(area) {
    area.outlets.is_empty() and has_no_repeats(area.inlets) and every zone: Int {
      area.inlets.has(zone) == (network.feeders.get(zone) is some(named) and named.is_empty())
    }
  }

  var inlets = List<Int>()
  for zone, feeders in network.feeders {
    if feeders.is_empty() { inlets.push(zone) }
  }

  is_metered = network.paths.all(path => path.any(valve => network.feeders[valve].is_empty()))
  if is_metered { Area { inlets, outlets: [] } } else { none }
}

spec fn has_no_repeats(zones: [Int]) -> Bool {
  every one in 0..zones.size {
    every other in 0..one { zones[other] != zones[one] }
  }
}

pub fn Area.usage(self, zones: [Zone], night: Night) -> Usage? {
  // Rule 10: it's known only if every flow in it is, and it covers no more minutes than any of
  // them.
  claim if result is some(usage) {
    (every meter in @inlets { was_read(meter, zones, night, usage.minutes) })
      and every meter in @outlets { was_read(meter, zones, night, usage.minutes) }
  }

  // Rule 11: each meter counts once.
  claim if result is some(usage) {
    usage.flow >= 0
      and usage.flow.units
        == total_units(@inlets, zones, night) - total_units(@outlets, zones, night)
  }

  // Rule 6: one flow is taken off another only if they're of the very same minutes.
  claim if result is not none {
    every inlet in @inlets {
      every outlet in @outlets { were_read_together(zones[inlet], zones[outlet], night) }
    }
  }

  entering = try read_meters(@inlets, zones, night)
  leaving = try read_meters(@outlets, zones, night)
  is_in_step = @inlets.all(inlet => @outlets.all(outlet => {
    night.zones[zones[inlet].name].has_same_minutes(night.zones[zones[outlet].name])
  }))

  if not is_in_step { return none }

  flow = entering.sum(meter => meter.flow) - leaving.sum(meter => meter.flow)
  if flow < 0 { return none }
  least_read = (entering + leaving).min_by(meter => meter.minutes) else panic("it has an inlet")
  Usage { flow, minutes: least_read.minutes }
}

// The meter's flow is known, from at least this many minutes.
spec fn was_read(meter: Int, zones: [Zone], night: Night, minutes: Int) -> Bool {
  zones.get(meter) is some(zone)
    and night.flow(zone.name) is not none
    and night.zones.get(zone.name) is some(tally)
    and minutes <= tally.minutes
}

spec fn were_read_together(one: Zone, other: Zone, night: Night) -> Bool {
  night.zones.get(one.name) is some(a)
    and night.zones.get(other.name) is some(b)
    and a.minutes == b.minutes
    and every minute: Int { flows.covers(a.runs, minute) == flows.covers(b.runs, minute) }
}

spec fn total_units(meters: [Int], zones: [Zone], night: Night) -> Int {
  meters.sum(meter => if zones.get(meter) is some(zone) {
    night.flow(zone.name)?.units else 0
  } else {
    0
  })
}

fn read_meters(meters: [Int], zones: [Zone], night: Night) -> List<Usage>? {
  claim if result is some(found) {
    found.sum(meter => meter.flow).units == total_units(meters, zones, night)
      and found.size == meters.size
      and every at in 0..meters.size { was_read(meters[at], zones, night, found[at].minutes) }
  }

  var usages = List<Usage>()
  for meter in meters {
    name = zones[meter].name
    usages.push(Usage { flow: try night.flow(name), minutes: night.zones[name].minutes })
  }

  usages
}
