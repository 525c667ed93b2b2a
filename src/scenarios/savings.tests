// The `savings` command.
import server/scenarios { Peers, run_command, wait, write_file }
import ../network { LitersPerSecond }
import ./helpers {
  book_tonight, output_of, pass_night, report_row, restart_keeper, skip_to, start_keeper,
  start_keeper_at, today,
}
import ./towns { Night, Town, Zone, brisk_town, plain_town, with_town }
import ./waterworks { Waterworks }

with Peers = Waterworks {}

// A town with no gateway. Each zone has its name and its feeders.
fn town_of(zones: [(Text, List<Text>)]) -> Town {
  Town { zones: zones.map(((name, fed_by)) => Zone { name, fed_by }), has_gateway: false }
}

// Each zone has its flow, and the minutes for which that was read. An ordinary night's record is
// written as it was before there were reference nights.
fn record(
  date: Str,
  zones: [(Text, LitersPerSecond, Int)],
  is_reference: Bool = false,
  length: Int = 120,
) {
  tallies = zones.map(((name, flow, minutes)) => {
    "\"{name}\": \{\"minutes\": {minutes}, \"flow_sum\": {flow * minutes}, \"lowest_pressure\": 20}"
  })

  var head = "\"minutes\": {length}, \"next_minute\": {length}"
  if is_reference { head += `, "reference": true` }
  write_file("town/saved/nights/{date}.json", "\{{head}, \"zones\": \{{tallies.join(", ")}}}")
}

fn savings_rows(dates: Str) -> List<Text> {
  output = output_of("savings {dates}")
  output.lines()[3..].map(line => line.words().list().join(" "))
}

test "savings go by each zone's own flow, for the minutes that were read" with scenarios {
  with_town(town_of([("low", []), ("mid", ["low"]), ("high", ["mid"])]), () => {
    record("2026-07-10", [("low", 10, 120), ("mid", 6, 120), ("high", 2, 120)], is_reference: true)
    record("2026-07-11", [("low", 8, 120), ("mid", 5, 120), ("high", 1.5, 120)])
    record("2026-07-12", [("low", 8.5, 120), ("mid", 5, 120), ("high", 1.75, 96)])
    record("2026-07-13", [("low", 9, 120), ("mid", 5.5, 120), ("high", 1, 95)])
    expect output_of("savings 2026-07-10 2026-07-14") == """
      Water saved from 2026-07-10 to 2026-07-14, with flows in liters a second

      zone        nights  untrimmed  trimmed  change  cubic meters saved
      low            3/5       4.00     3.33  -16.8%               14.40
      mid            1/5       4.00     3.50  -12.5%                3.60
      high           2/5       2.00     1.62  -19.0%                5.04
      whole town     3/5      10.00     8.50  -15.0%               32.40

      """
    expect output_of("report 2026-07-10") == """
      Night flows for 2026-07-10, in liters a second (reference night)

      zone   flow  night before  change  week before  change  lowest pressure  minutes read
      low   10.00             -       -            -       -          20.00 m       120/120
      mid    6.00             -       -            -       -          20.00 m       120/120
      high   2.00             -       -            -       -          20.00 m       120/120

      """
  })
}

test "each row takes the latest reference that it can use, and a loss counts" with scenarios {
  with_town(town_of([("low", []), ("high", ["low"])]), () => {
    record("2026-07-01", [("low", 10, 120), ("high", 4, 120)], is_reference: true)
    record("2026-07-20", [("low", 9, 120), ("high", 3, 95)], is_reference: true)
    record("2026-07-29", [("low", 8, 120), ("high", 3, 120)])
    record("2026-07-30", [("low", 11, 120), ("high", 3, 120)])
    record("2026-07-31", [("low", 20, 120), ("high", 9, 120)], is_reference: true)
    expect output_of("savings 2026-07-29 2026-07-31") == """
      Water saved from 2026-07-29 to 2026-07-31, with flows in liters a second

      zone        nights  untrimmed  trimmed  change  cubic meters saved
      low            1/3       6.00     5.00  -16.7%                7.20
      high           1/3       4.00     3.00  -25.0%                7.20
      whole town     2/3       9.00     9.50   +5.6%               -7.20

      """
  })
}

test "zones that feed another together have savings only as part of the town" with scenarios {
  town = town_of([("east", []), ("west", []), ("center", ["east", "west"]), ("hill", ["center"])])
  with_town(town, () => {
    record(
      "2026-07-10",
      [("east", 10, 120), ("west", 8, 120), ("center", 6, 120), ("hill", 2, 120)],
      is_reference: true,
    )
    record("2026-07-11", [
      ("east", 9, 120),
      ("west", 7, 100),
      ("center", 5, 120),
      ("hill", 1.5, 120),
    ])
    record("2026-07-12", [("east", 9, 60), ("center", 1, 60), ("hill", 1.5, 60)], length: 60)
    expect output_of("savings 2026-07-11 2026-07-12") == """
      Water saved from 2026-07-11 to 2026-07-12, with flows in liters a second

      zone        nights  untrimmed  trimmed  change  cubic meters saved
      east           0/2          -        -       -                   -
      west           0/2          -        -       -                   -
      center         1/2       4.00     3.50  -12.5%                3.60
      hill           2/2       2.00     1.50  -25.0%                5.40
      whole town     1/2      18.00    16.00  -11.1%               12.00

      """
  })
}

test "below a ring with no source, only a zone that's off it has savings" with scenarios {
  with_town(town_of([("a", ["b"]), ("b", ["a"]), ("c", ["b"])]), () => {
    record("2026-07-10", [("a", 9, 120), ("b", 8, 120), ("c", 2, 120)], is_reference: true)
    record("2026-07-11", [("a", 8, 120), ("b", 7, 120), ("c", 1, 120)])
    expect savings_rows("2026-07-11 2026-07-11")
      == ["a 0/1 - - - -", "b 0/1 - - - -", "c 1/1 2.00 1.00 -50.0% 7.20", "whole town 0/1 - - - -"]
  })
}

test "savings cover from one date to 366" with scenarios {
  with_town(town_of([("low", [])]), () => {
    for year in ["2028", "0000"] {
      expect savings_rows("{year}-01-01 {year}-12-31")
        == ["low 0/366 - - - -", "whole town 0/366 - - - -"]
    }

    for dates in ["2028-01-01 2029-01-01", "2026-07-12 2026-07-11"] {
      outcome = run_command("-t town savings {dates}")
      expect outcome.exit_code == 2 and outcome.stdout == ""
    }
  })
}

test "a damaged record stops savings, from 28 days before the first date to the last"
    with scenarios {
  with_town(town_of([("low", [])]), () => {
    for date in ["2026-06-30", "2026-08-01"] { write_file("town/saved/nights/{date}.json", "[") }
    expect savings_rows("2026-07-29 2026-07-31")[0] == "low 0/3 - - - -"
    damaged = each("2026-07-01", "2026-07-31")
    write_file("town/saved/nights/{damaged}.json", "[")
    outcome = run_command("-t town savings 2026-07-29 2026-07-31")
    expect outcome.exit_code == 1 and outcome.stdout == ""
    expect outcome.stderr.contains("{damaged}.json is damaged")
  })
}

test "a keeper's own reference night and the next give a saving" with scenarios {
  with_town(brisk_town, () => {
    skip_to("12:00")
    book_tonight()
    _ = start_keeper()
    expect pass_night() is not none
    Peers.is_reference_night = false
    skip_to("23:00")
    wait(9m)
    expect pass_night() is not none
    expect savings_rows("{today()} {today()}")[3] == "whole town 1/1 3.50 3.10 -11.4% 0.12"
  })
}

test "a zone's settle_seconds has no part in its savings" with scenarios {
  zones: List<Zone> = [Zone { name: "quick", settle_seconds: 60 }, Zone { name: "plain" }]
  with_town(Town { zones, has_gateway: false }, () => {
    record("2026-07-10", [("quick", 2, 120), ("plain", 6, 120)], is_reference: true)
    record("2026-07-11", [("quick", 1.5, 120), ("plain", 5.4, 120)])
    expect output_of("savings 2026-07-11 2026-07-11") == """
      Water saved from 2026-07-11 to 2026-07-11, with flows in liters a second

      zone        nights  untrimmed  trimmed  change  cubic meters saved
      quick          1/1       2.00     1.50  -25.0%                3.60
      plain          1/1       6.00     5.40  -10.0%                4.32
      whole town     1/1       8.00     6.90  -13.8%                7.92

      """
  })
}

test "a gap in a feeder's meter isn't shown as water saved" with scenarios {
  with_town(town_of([("trunk", []), ("hill", ["trunk"])]), () => {
    record("2026-07-10", [("trunk", 14, 120), ("hill", 9, 120)], is_reference: true)
    record("2026-07-11", [("trunk", 10, 96), ("hill", 9, 120)])
    expect savings_rows("2026-07-11 2026-07-11") == [
      "trunk 0/1 - - - -",
      "hill 1/1 9.00 9.00 0.0% 0.00",
      "whole town 1/1 14.00 10.00 -28.6% 23.04",
    ]
  })
}

test "in an older record, equal counts of minutes will do" with scenarios {
  with_town(town_of([("trunk", []), ("hill", ["trunk"])]), () => {
    record("2026-07-10", [("trunk", 14, 120), ("hill", 9, 120)], is_reference: true)
    record("2026-07-11", [("trunk", 12, 120), ("hill", 8, 119)])
    record("2026-07-12", [("trunk", 12, 100), ("hill", 8, 100)])
    expect savings_rows("2026-07-11 2026-07-12") == [
      "trunk 1/2 5.00 4.00 -20.0% 6.00",
      "hill 2/2 9.00 8.00 -11.1% 13.14",
      "whole town 2/2 14.00 12.00 -14.3% 26.40",
    ]
  })
}

test "a reference night with a gap in one meter is passed over for an earlier one" with scenarios {
  with_town(town_of([("trunk", []), ("hill", ["trunk"])]), () => {
    record("2026-07-08", [("trunk", 16, 120), ("hill", 10, 120)], is_reference: true)
    record("2026-07-10", [("trunk", 14, 110), ("hill", 9, 120)], is_reference: true)
    record("2026-07-11", [("trunk", 12, 120), ("hill", 8, 120)])
    expect savings_rows("2026-07-11 2026-07-11") == [
      "trunk 1/1 6.00 4.00 -33.3% 14.40",
      "hill 1/1 9.00 8.00 -11.1% 7.20",
      "whole town 1/1 14.00 12.00 -14.3% 14.40",
    ]
  })
}

test "a gap costs just the zone above it, and never the town" with scenarios {
  town = town_of([("trunk", []), ("hill", ["trunk"]), ("top", ["hill"]), ("lone", [])])
  with_town(town, () => {
    reference: List<(Text, LitersPerSecond, Int)> = [
      ("trunk", 14, 120),
      ("hill", 9, 120),
      ("top", 4, 120),
      ("lone", 6, 120),
    ]
    record("2026-07-10", reference, is_reference: true)
    record("2026-07-11", [("trunk", 12, 120), ("hill", 8, 120), ("top", 3, 100), ("lone", 5, 110)])
    expect savings_rows("2026-07-11 2026-07-11") == [
      "trunk 1/1 5.00 4.00 -20.0% 7.20",
      "hill 0/1 - - - -",
      "top 1/1 4.00 3.00 -25.0% 6.00",
      "lone 1/1 6.00 5.00 -16.7% 6.60",
      "whole town 1/1 20.00 17.00 -15.0% 19.80",
    ]
  })
}

test "two meters have to miss the very same minutes, whether or not the keeper restarts"
    with scenarios {
  with_town(Town { ..plain_town, night: Night { flow_until: "02:10" } }, () => {
    (hill_misses, restarts) = (each(3, 7), each(true, false))
    record("{today()}", [("trunk", 14, 10), ("hill", 9, 10)], is_reference: true, length: 10)
    Peers.districts["hill"].drop = 12
    process = start_keeper_at("01:59:35")
    for minute in 1..=10 {
      for (zone, missed) in [("trunk", 3), ("hill", hill_misses)] {
        Peers.districts[zone].garbled_flow = if minute == missed { "null" } else { none }
      }

      wait(59s)
      if restarts and minute == 5 { _ = restart_keeper(process) } else { wait(1s) }
    }

    expect report_row("trunk").ends_with(" 9/10") and report_row("hill").ends_with(" 9/10")
    row = savings_rows("{today()} {today()}")[0]
    expect if hill_misses == 3 { row.starts_with("trunk 1/1 ") } else { row == "trunk 0/1 - - - -" }
  })
}
