fn hill(flow: Flow, pressure: Pressure = 20) -> Map<Text, Sample> {
  Map.of_pairs([("hill", Sample { flow, pressure })])
}

test "a night's flow is the mean of the minutes sampled, once there are enough" {
  var night = Night { minutes: 5 }
  for minute in 0..3 { expect night.add(minute, hill(4)) }
  expect night.flow("hill") is none
  expect night.add(3, Map())
  expect night.add(4, hill(6, pressure: 17))
  expect night.flow("hill") == 4.5 and night.zones["hill"].lowest_pressure == 17
  expect night.flow("harbor") is none
}

test "a minute that comes round again isn't counted again" {
  var night = Night { minutes: 2 }
  for minute in 0..2 { expect night.add(minute, hill(4)) }
  for minute in 0..2 { expect not night.add(minute, hill(9)) }
  expect night.flow("hill") == 4
}

test "a night keeps its length, though the keeper restarts with a longer timetable" {
  var night = Night { minutes: 5 }
  for minute in 5..9 { expect not night.add(minute, hill(4)) }
  expect night.flow("hill") is none
}

test "a record whose numbers are impossible isn't read" {
  sound =
    `{"minutes":5,"next_minute":1,"zones":{"a":{"minutes":1,"flow_sum":7,"lowest_pressure":2}}}`
  expect json.try_decode<Night>(sound) is not none
  expect json.try_decode<Night>(sound.replace("7", "90000000000000000")) is none
  expect json.try_decode<Night>(sound.replace(`"minutes":1`, `"minutes":1440`)) is none
}
