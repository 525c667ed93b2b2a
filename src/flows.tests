fn hill(flow: Flow, pressure: Pressure = 20, age: Duration = 0s) -> Map<Text, Sample> {
  Map.of_pairs([("hill", Sample { flow, pressure, age })])
}

test "a night's flow is the mean of the minutes sampled, once there are enough" {
  var night = Night { minutes: 5 }
  for minute in 0..3 { expect night.add(minute, hill(4)) }
  expect night.flow("hill") is none
  expect night.add(3, Map())
  expect night.add(4, hill(6, pressure: 17))
  expect night.flow("hill") == 4.5 and night.zones["hill"].lowest_pressure == 17
  expect night.flow("harbor") is none
}

test "a minute that comes round again isn't counted again" {
  var night = Night { minutes: 2 }
  for minute in 0..2 { expect night.add(minute, hill(4)) }
  for minute in 0..2 { expect not night.add(minute, hill(9)) }
  expect night.flow("hill") == 4
}

test "a night that an older version began is compared by count, and then by minute" {
  tally = `{"minutes":2,"flow_sum":8,"lowest_pressure":20}`
  var night = json.decode_saved<Night>(
    "\{\"minutes\":9,\"next_minute\":3,\"zones\":\{\"hill\":{tally},\"twin\":{tally}}}"
  )
  twin: Map<Text, Sample> = Map.of_pairs([("twin", hill(4)["hill"])])
  expect night.zones["hill"].has_same_minutes(night.zones["twin"])
  expect night.add(3, hill(4)) and night.add(4, twin)
  expect not night.zones["hill"].has_same_minutes(night.zones["twin"])
  for minute in [5, 6, 7] { expect night.add(minute, hill(4)) }
  expect night.zones["hill"].runs == [Run { first: 3, last: 3 }, Run { first: 5, last: 7 }]
}

test "a night keeps its length, though the keeper restarts with a longer timetable" {
  var night = Night { minutes: 5 }
  for minute in 5..9 { expect not night.add(minute, hill(4)) }
  expect night.flow("hill") is none
}

table AgeLimit | minutes: Minutes | length: Duration | oldest: Duration {
  short        | 5                | 5m               | 90s
  uneven       | 8                | 460s             | 92s
  usual        | 120              | 2h               | 24m
  lengthened   | 10               | 2h               | 2m
}

test "a sample may be as old as a fifth of the measurement, or else 90 seconds" {
  limit = each(AgeLimit.all)
  night = Night { minutes: limit.minutes }
  expect night.recent(hill(4, age: limit.oldest), limit.length).has("hill")
  expect night.recent(hill(4, age: limit.oldest + 1ms), limit.length).is_empty()
}

test "a record whose numbers are impossible isn't read" {
  sound =
    `{"minutes":5,"next_minute":1,"zones":{"a":{"minutes":1,"flow_sum":7,"lowest_pressure":2}}}`
  expect json.try_decode<Night>(sound) is not none
  expect json.try_decode<Night>(sound.replace("7", "90000000000000000")) is none
  expect json.try_decode<Night>(sound.replace(`"minutes":1`, `"minutes":1440`)) is none
}
