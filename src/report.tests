import ./flows { Tally }

const date = Date { year: 2027, month: 7, day: 14 }

// Each zone has its flow, and the minutes out of 120 for which that was read.
fn night_of(zones: [(Text, LitersPerSecond, Int)]) -> Night {
  Night {
    minutes: 120,
    next_minute: 120,
    zones: Map.of(zones, ((name, flow, minutes)) => {
      (name, Tally { minutes, flow_sum: flow * minutes, lowest_pressure: 17.25 })
    }),
  }
}

test "a night is compared with the night and the week before" {
  night = night_of([("trunk", 9, 120), ("hill", 2.2, 96), ("harbor", 1, 95), ("park", 1, 120)])
  earlier: List<Night?> = [
    night_of([("trunk", 10, 120), ("hill", 50, 3), ("harbor", 4, 120), ("park", 0, 120)]),
    none,
    night_of([("trunk", 14, 120), ("hill", 2, 120), ("gone", 1, 120)]),
  ]
  expect write(date, ["trunk", "hill", "harbor", "park", "new"], night, earlier) == """
    Night flows for 2027-07-14, in liters a second

    zone    flow  night before  change  week before  change  lowest pressure  minutes read
    trunk   9.00         10.00  -10.0%        12.00  -25.0%          17.25 m       120/120
    hill    2.20             -       -         2.00  +10.0%          17.25 m        96/120
    harbor     -          4.00       -         4.00       -          17.25 m        95/120
    park    1.00          0.00       -         0.00       -          17.25 m       120/120
    new        -             -       -            -       -                -         0/120

    Too few readings to compare: harbor, new

    """
}
