import tzdata

const hill = Zone { name: "hill", minimum: 15, lowest: 30, full: 50 }

fn at(text: Str) -> TimeOfDay { TimeOfDay.parse(text) else panic("that's a time") }

fn night_of(timetable: Timetable, time_of_day: Str) -> Text {
  date = Date { year: 2026, month: 12, day: 31 }
  "{timetable.latest_measured(LocalTime { date, time: at(time_of_day) })}"
}

test "the floor drops at night, and climbs evenly to full by morning" {
  times = ["22:59", "23:00", "00:00", "05:00", "05:15", "05:45", "06:00", "12:00"]
  floors = times.map(text => Timetable {}.floor(hill, at(text)))
  expect floors == [50, 30, 30, 30, 35, 45, 50, 50]
}

test "flows are measured in the small hours" {
  times = ["01:59", "02:00", "03:59", "04:00", "14:30"]
  expect times.map(text => Timetable {}.measuring_minute(at(text))) == [none, 0, 119, none, none]
  expect Timetable {}.minutes_measured() == 120
  expect Timetable { flow_from: at("23:59:30") }.time_measured() == 4h + 30s
  expect Timetable {}.left_of_minute(at("02:30:15")) == 45s
  expect Timetable { flow_until: at("02:30:20") }.left_of_minute(at("02:30:15")) == 5s
}

test "a night goes by the date of its end" {
  expect night_of(Timetable {}, each("02:00", "06:00", "23:59")) == "2026-12-31"
  expect night_of(Timetable {}, "01:59") == "2026-12-30"
  expect night_of(Timetable { flow_from: at("23:30") }, "23:30") == "2027-01-01"
}

test "a night may begin after midnight" {
  late = Timetable { trim_from: at("01:00") }
  expect night_of(late, "00:30") == "2026-12-30" and late.floor(hill, at("00:30")) == 50
  expect night_of(late, "02:00") == "2026-12-31" and late.floor(hill, at("01:00")) == 30
}

test "a night starts when the clocks first reach trim_from, even as they change" {
  berlin = tzdata.load("Europe/Berlin") else panic("that's a time zone")
  (trim_from, end, start) = each(
    ("23:00", "2027-07-14", "2027-07-13T21:00:00Z"),
    ("00:00", "2027-07-14", "2027-07-13T22:00:00Z"),
    ("02:30", "2027-03-28", "2027-03-28T01:00:00Z"),  // 02:00 becomes 03:00.
    ("02:00", "2027-03-28", "2027-03-28T01:00:00Z"),
    ("02:30", "2027-10-31", "2027-10-31T00:30:00Z"),  // 03:00 becomes 02:00.
  )

  timetable = Timetable { trim_from: at(trim_from), flow_from: at("03:00") }
  date = Date.parse(end) else panic("that's a date")
  expect timetable.start_of(date, berlin) == time.parse(start)
}

type QuarterHour = Int where 0 <= it < 96
type Quarters = Int where 2 <= it < 96

test "no night is under way before the start that its booking goes by" (
  begins: QuarterHour,
  length: Quarters,
) {
  trim_from = at("00:00").plus(15m * begins)
  flow_until = trim_from.plus(15m)
  full_by = trim_from.plus(15m * length)
  timetable = Timetable {
    trim_from,
    flow_from: trim_from,
    flow_until,
    prepare_from: flow_until,
    full_by,
  }

  // Santiago's clocks change at midnight, a day after each of these dates.
  santiago = tzdata.load("America/Santiago") else panic("that's a time zone")
  for text in ["2027-04-03T00:00:00Z", "2027-09-04T00:00:00Z"] {
    for quarter in 0..192 {
      now = (time.parse(text) else panic("that's a moment")) + 15m * quarter
      start = timetable.start_of(timetable.latest_begun(santiago.to_local(now)), santiago)
      expect start is some(moment) and 0s <= now - moment < 25h
    }
  }
}

test "times that are out of order are refused" {
  text = each(`{"prepare_from":"06:00"}`, `{"flow_until":"02:00"}`, `{"full_by":"23:00"}`)
  expect json.try_decode<Timetable>(text) is none
}
