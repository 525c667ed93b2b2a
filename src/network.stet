// The zones, and which of them feed which. Each zone has one inlet valve and one gauge, so a zone's
// position in the network also stands for its valve and its gauge.
import json { Json }
import time

// Pressures are in meters of water. Ten kilometers is far past what any pipe holds.
pub type Meters = Decimal(2)
pub type Pressure = Meters where -10_000 <= it <= 10_000
pub type Level = Meters where 0 <= it <= 10_000

// A flow is negative if water runs back out of a zone.
pub type LitersPerSecond = Decimal(2)
pub type Flow = LitersPerSecond where -1_000_000 <= it <= 1_000_000

pub type Period = time.Seconds where 0s < it <= 24h, "must be above 0, and at most a day"

// A name goes into addresses and file names as it is.
pub type Name = Text where is_name(it), "must be 1 to 200 lower-case letters, digits, - or _"

fn is_name(text: Str) -> Bool {
  1 <= text.size <= 200 and text.bytes.all(c => c is 'a'..='z' | '0'..='9' | '-' | '_')
}

pub data Zone {
  name: Name,
  fed_by: List<Name> = [],
  minimum: Level,          // the least pressure that its weakest point may have
  lowest: Level,           // the valve's lowest setting
  full: Level,             // the valve's setting when nothing is trimmed
  settle: Period? = none,  // in place of the pace's
} where lowest <= full, "lowest is above full"

pub Zone is Json {
  settle as "settle_seconds"
  null_is_none = false
}

// Rules 7 and 10: a valve that reads no further than this below its full setting is at full.
const full_tolerance: Meters = 0.1

pub fn Zone.is_at_full(self, setting: Level) -> Bool { setting >= @full - full_tolerance }

pub type Mistake = repeated_name(Text) | unknown_feeder(zone: Text, feeder: Text)

pub Mistake is Shown {
  fn text(self) -> LogLine {
    match self {
      :repeated_name(name) => "two zones are named {name}"
      :unknown_feeder(zone, feeder) => "zone {zone} is fed by {feeder}, which isn't a zone"
    }
  }
}

pub type Network {
  pub readonly zones: List<Zone>,
  // For each zone, the zones that its `fed_by` names.
  pub readonly feeders: List<List<Int>>,
  // For each zone, its own valve and every valve upstream of it.
  pub readonly paths: List<List<Int>>,
}
  claim @feeders.size == @zones.size and @paths.size == @zones.size
  // No two zones share a name.
  claim every one in 0..@zones.size {
    every other in 0..one { @zones[one].name != @zones[other].name }
  }
  // A supply path leaves out no valve, however far upstream.
  claim every zone in 0..@zones.size { is_whole_path(@feeders, zone, @paths[zone]) }

spec fn is_whole_path(feeders: [List<Int>], zone: Int, path: [Int]) -> Bool {
  path.has(zone) and every valve in path {
    0 <= valve < feeders.size and every feeder in feeders[valve] { path.has(feeder) }
  }
}

pub fn Network.new(zones: [Zone]) -> Network {
  claim if succeeds { result.zones == zones }
  claim if succeeds {
    every zone in 0..zones.size { are_named(zones, result.feeders[zone], zones[zone].fed_by) }
  }

  var feeders = List<List<Int>>(), paths = List<List<Int>>()
  for at, zone in zones {
    if find_zone(zones, zone.name) != at { fail Mistake.repeated_name(zone.name) }
    feeders.push(find_feeders(zones, zone))
  }

  for zone in 0..zones.size { paths.push(trace_path(feeders, zone)) }

  Network { zones, feeders, paths }
}

spec fn are_named(zones: [Zone], found: [Int], names: [Name]) -> Bool {
  found.size == names.size and every at in 0..found.size {
    0 <= found[at] < zones.size and zones[found[at]].name == names[at]
  }
}

fn find_zone(zones: [Zone], name: Str) -> Int? { zones.find_where(zone => zone.name == name) }

fn find_feeders(zones: [Zone], zone: Zone) -> List<Int> {
  claim if succeeds { are_named(zones, result, zone.fed_by) }

  var found = List<Int>()
  for name in zone.fed_by {
    found.push(find_zone(zones, name) else fail Mistake.unknown_feeder(zone.name, name))
  }

  found
}

// Walks upstream, visiting each valve once, so zones may even feed one another in a ring.
fn trace_path(feeders: [List<Int>], zone: Int) -> List<Int> {
  claim is_whole_path(feeders, zone, result)

  var path: List<Int> = [zone], visited = 0
  while visited < path.size {
    for feeder in feeders[path[visited]] { path.push_unique(feeder) }
    visited += 1
  }

  path
}

pub fn Network.find(self, name: Str) -> Int? {
  claim every at, zone in @zones { (result == at) == (zone.name == name) }

  find_zone(@zones, name)
}

pub fn Network.feeds(self, valve: Int, zone: Int) -> Bool { @paths[zone].has(valve) }
