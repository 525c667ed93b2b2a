// The tests in this folder run the real program on a simulated machine, and each file has one
// subject. Every test describes a `Town`, and passes it to `with_town`.
import json { Json }
import server/scenarios { Peers, peer_address, write_file }
import ../main
import ./waterworks { District, Waterworks }

with Peers = Waterworks {}

// Both config.json and the simulated pipes are made from this. A field that's none is left out of
// the file, so the program's own default applies.
pub data Town {
  zones: List<Zone>,
  time_zone: Text = "UTC",
  pace: Pace? = none,
  night: Night? = none,
  // Whether GATEWAY_URL is set.
  has_gateway: Bool = true,
  // Whether a street loses the whole of each step upstream. If not, its own valve makes up for it.
  loses_upstream_steps: Bool = false,
  // Whether gauges show a step at once. If not, they hide it for all of its settling time.
  settles_at_once: Bool = false,
}

pub data Zone {
  name: Text,
  fed_by: List<Text>? = none,
  minimum: F64 = 20,
  lowest: F64 = 30,
  full: F64 = 50,
  settle_seconds: F64? = none,
  // How much less pressure its highest street has than its valve.
  drop: F64 = 2,
  // Where its valve starts, if that isn't at full.
  trimmed_to: F64? = none,
}

pub data Pace {
  step: F64? = none,
  margin: F64? = none,
  poll_seconds: F64? = none,
  call_seconds: F64? = none,
  settle_seconds: F64? = none,
  stale_seconds: F64? = none,
  open_seconds: F64? = none,
}

pub data Night { flow_from: Text? = none, flow_until: Text? = none, prepare_from: Text? = none }

Town is Json {
  skip has_gateway
  skip loses_upstream_steps
  skip settles_at_once
}

Zone is Json {
  skip drop
  skip trimmed_to
}

// The story begins at 09:00 UTC, with nothing running, and the town's folder at town/.
pub fn with_town(town: Town, story: fn()) {
  Peers.districts = Map.of(town.zones, zone => (zone.name, town.district(zone)))
  Peers.call_limit = duration(town.pace?.call_seconds else 10.0)
  Peers.steps.clear()
  gateway: [Str] = ["GATEWAY_URL={peer_address("gateway")}", "GATEWAY_TOKEN=sesame"]
  settings: [Str] = if town.has_gateway { gateway } else { [] }
  scenarios.run(main.main, autostart: false, settings: settings, () => {
    write_config(town)
    story()
  })
}

// This leaves the pipes as they are.
pub fn write_config(town: Town) { write_file("town/config.json", town.config()) }

pub fn Town.config(self) -> Text { json.encode(self) }

fn Town.district(self, zone: Zone) -> District {
  settle_seconds = zone.settle_seconds else @pace?.settle_seconds else 300.0
  District {
    fed_by: zone.fed_by else [],
    minimum: zone.minimum,
    full: zone.full,
    setting: zone.trimmed_to else zone.full,
    drop: zone.drop,
    loses_upstream_steps: @loses_upstream_steps,
    settles_in: if @settles_at_once { 0s } else { duration(settle_seconds) },
  }
}

fn duration(seconds: F64) -> Duration {
  Duration.from_ms((seconds * 1000.0).round().to_int() else panic("that's a time"))
}

pub fn Town.at_pace(self, pace: Pace) -> Town { Town { ..self, pace } }

pub const brisk = Pace {
  step: 1,
  poll_seconds: 10,
  call_seconds: 5,
  settle_seconds: 30,
  stale_seconds: 40,
}

// For a whole night. Its valves go from [60, 45, 40] down to [56, 42, 36] within nine minutes.
pub const brisk_town = Town {
  zones: [
    Zone { name: "trunk", lowest: 56, full: 60, drop: 25 },
    Zone { name: "hill", fed_by: ["trunk"], minimum: 15, full: 45, drop: 25 },
    Zone { name: "harbor", fed_by: ["trunk"], lowest: 36, full: 40, drop: 5 },
  ],
  pace: brisk,
  night: Night { flow_until: "02:05", prepare_from: "05:55" },
}

// At the default pace. Each zone has 28 m to spare, and its gauge shows every step above it at
// once.
pub const plain_town = Town {
  zones: [Zone { name: "trunk" }, Zone { name: "hill", fed_by: ["trunk"] }, Zone { name: "lone" }],
  loses_upstream_steps: true,
  settles_at_once: true,
}

// For raising a valve, at the default pace. Low starts 8 m down, and neither can spare a step then.
pub const trimmed_town = Town {
  zones: [
    Zone { name: "low", lowest: 40, drop: 20, trimmed_to: 42 },
    Zone { name: "high", fed_by: ["low"], minimum: 15, full: 45, drop: 28 },
  ],
}

// The zones of plain_town.
pub type Locality = trunk | hill | lone

// A step every few seconds, for tests that are run on many inputs.
pub const hurried = Pace { poll_seconds: 3, call_seconds: 1, settle_seconds: 2, stale_seconds: 5 }
