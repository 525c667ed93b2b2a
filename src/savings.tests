import ./network { LitersPerSecond }

// The row for nights of one measured minute each, which follow a reference night.
fn row_of(untrimmed: LitersPerSecond, trimmed: [LitersPerSecond]) -> Text {
  var nights = List.filled(max_reference_age - 1, Measured.unknown)
  nights.push(:reference(Usage { flow: untrimmed, minutes: 120 }))
  for flow in trimmed { nights.push(:ordinary(Usage { flow, minutes: 1 })) }
  row("hill", nights).join(" ")
}

test "the total is rounded once, and a tie goes to even" {
  expect row_of(1, [0.75]) == "hill 1/1 1.00 0.75 -25.0% 0.02"  // It's 15 liters,
  expect row_of(1, [0.25]) == "hill 1/1 1.00 0.25 -75.0% 0.04"  // and these are 45.
  expect row_of(1, [0.75, 0.75, 0.75]) == "hill 3/3 1.00 0.75 -25.0% 0.04"
  expect row_of(1, [1.75]) == "hill 1/1 1.00 1.75 +75.0% -0.04"
}

test "a reference with no flow gives a total, though no change" {
  expect row_of(0, [0.01]) == "hill 1/1 0.00 0.01 - 0.00"
}

test "a reference serves for 28 nights" {
  expect row_of(2, List.filled(29, 1)) == "hill 28/29 2.00 1.00 -50.0% 1.68"
}
