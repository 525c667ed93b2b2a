// What config.json may say, and the `check` command.
import server/scenarios { CommandResult, Peers, run_command, write_file }
import ./helpers { output_of }
import ./towns { Pace, Town, Zone, brisk_town, with_town, write_config }
import ./waterworks { Waterworks }

with Peers = Waterworks {}

const demo_json: [u8] = embed "../../demo/config.json"

test "check lists each zone's supply path" with scenarios {
  with_town(brisk_town, () => {
    write_file("demo/config.json", demo_json)
    expect run_command("-t demo check") == CommandResult {
      stdout: """
        trunk: trunk
        old-town: old-town, trunk
        hilltop: hilltop, old-town, trunk
        harbor: harbor, trunk

        """,
    }
  })
}

table Slip   | right: Str      | wrong: Str     | message: Str {
  time_zone  | "Europe/London" | "Mars"         | `"Mars" isn't a time zone`
  feeder     | `["old-town"]`  | `["oldtown"]`  | "zone hilltop is fed by oldtown"
  misspelled | "fed_by"        | "fedby"        | "fedby"
  name       | "harbor"        | "../harbor"    | "lower-case letters"
  range      | `"lowest": 45`  | `"lowest": 65` | "lowest is above full"
}

test "a mistake in the config is named" with scenarios {
  with_town(brisk_town, () => {
    slip = each(Slip.all)
    write_file("town/config.json", demo_json.replace(slip.right, slip.wrong))
    outcome = run_command("-t town check")
    expect outcome.exit_code == 2 and outcome.stderr.contains(slip.message)
  })
}

const low_and_high = Town {
  zones: [Zone { name: "low" }, Zone { name: "high", fed_by: ["low"] }],
  has_gateway: false,
}

fn is_refused_for(field: Str) -> Bool {
  outcome = run_command("-t town check")
  outcome.exit_code == 2 and outcome.stdout == "" and outcome.stderr.contains(field)
}

test "open_seconds has the limits of the other times" with scenarios {
  with_town(low_and_high, () => {
    for open_seconds in [2.5, 86_400.0] {
      write_config(low_and_high.at_pace(Pace { open_seconds }))
      expect run_command("-t town check") == CommandResult { stdout: "low: low\nhigh: high, low\n" }
    }

    for open_seconds in [0.0, 86_401.0] {
      write_config(low_and_high.at_pace(Pace { open_seconds }))
      expect is_refused_for("open_seconds")
    }
  })
}

test "a zone may have a settle_seconds of its own" with scenarios {
  apart: List<Zone> = [
    Zone { name: "quick", settle_seconds: 60 },
    Zone { name: "slow", settle_seconds: 900 },
    Zone { name: "plain" },
  ]
  with_town(Town { zones: apart, has_gateway: false }, () => {
    expect output_of("check") == "quick: quick\nslow: slow\nplain: plain\n"
    zones: List<Zone> = [
      Zone { name: "low", settle_seconds: 2.5 },
      Zone { name: "high", fed_by: ["low"], settle_seconds: 2.5 },
      Zone { name: "far", settle_seconds: 86_400 },
    ]
    write_config(Town { zones, pace: Pace { settle_seconds: 120 } })
    expect output_of("check") == "low: low\nhigh: high, low\nfar: far\n"
  })
}

test "a zone's settle_seconds has the pace's limits" with scenarios {
  // A Town can't hold all of these.
  seconds = each("0", "-1", "86401", "86400.5", "1e300", `"60"`, "null", "true")
  config = """
    \{"time_zone": "UTC", "zones": [
      \{"name": "plain", "minimum": 15, "lowest": 40, "full": 50},
      \{"name": "quick", "settle_seconds": {seconds}, "minimum": 15, "lowest": 40, "full": 50}]}
    """
  with_town(low_and_high, () => {
    write_file("town/config.json", config)
    expect is_refused_for("settle_seconds")
  })
}
