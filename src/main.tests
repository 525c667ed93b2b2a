// These tests run the real main on a simulated machine.
import server/scenarios { CommandResult, run_command, write_file }

const town: [u8] = embed "../demo/town.json"

fn with_town(story: fn()) {
  scenarios.run(main, autostart: false, files: [("town.json", town)], story)
}

test "check lists each zone's supply path" with scenarios {
  with_town(() => {
    expect run_command("-c town.json check") == CommandResult {
      stdout: """
        trunk: trunk
        old-town: old-town, trunk
        hilltop: hilltop, old-town, trunk
        harbor: harbor, trunk

        """,
    }
  })
}

table Slip   | right: Str      | wrong: Str     | message: Str {
  time_zone  | "Europe/London" | "Mars"         | `"Mars" isn't a time zone`
  feeder     | `["old-town"]`  | `["oldtown"]`  | "zone hilltop is fed by oldtown"
  misspelled | "fed_by"        | "fedby"        | "fedby"
  name       | "harbor"        | "../harbor"    | "lower-case letters"
  range      | `"lowest": 45`  | `"lowest": 65` | "lowest is above full"
}

test "a mistake in the config is named" with scenarios {
  with_town(
    () => for slip in Slip.all {
      write_file("town.json", town.replace(slip.right, slip.wrong))
      outcome = run_command("-c town.json check")
      expect outcome.exit_code == 2 and outcome.stderr.contains(slip.message)
    }
  )
}
