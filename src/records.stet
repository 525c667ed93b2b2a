// Keeps each night's flows and each day's report on disk.
import io
import json
import time { Date }
import ./config { Config }
import ./flows { Night, Sample }
import ./report
import ./savings

fn night_file(town: Config, date: Date) -> Path { "{town.saved_path}/nights/{date}.json" }

// Returns none if nothing was recorded that night.
pub fn load(town: Config, date: Date) -> Night? {
  saved = io.read(night_file(town, date)) catch io.Error { reason: :missing, .. } { return none }
  json.decode_saved<Night>(saved) catch e { fail Damaged { date, why: "{e}" } }
}

fn load_near(town: Config, date: Date, days_later: Int) -> Night? {
  load(town, try date.plus_days(days_later))
}

pub data Damaged { date: Date, why: LogLine }

pub Damaged is Shown {
  fn text(self) -> LogLine { "saved/nights/{@date}.json is damaged: {@why}" }
}

// Only the keeper that holds the town's lock calls this.
pub fn add_samples(
  town: Config,
  date: Date,
  minute: Int,
  samples: Map<Text, Sample>,
  is_reference: Bool,
) {
  // Rule 6: the minute is added to what's saved for its night, and to nothing else, so a restart
  // can't count it again.
  claim before Night.add(night, added, sampled) {
    added == minute
      and identical(sampled, night.recent(samples, town.night.time_measured()))
      and last load(_, date) returned saved
      and if saved is some(found) {
        identical(night, found)
      } else {
        night.zones.is_empty() and night.minutes == town.night.minutes_measured()
      }
  }

  // Rule 10: a reference night's record has no samples but those that were taken for one.
  claim before Night.add(night, _, _) { night.reference == is_reference }

  claim Night.add.calls.size <= 1
  claim before io.save(_, _) { Night.add returned true }
  claim if succeeds {
    Night.add returned false
      or io.save returned _
      or (last load(_, date) returned some(found) and found.reference != is_reference)
  }

  var night = load(town, date)
    else Night { minutes: town.night.minutes_measured(), reference: is_reference }

  // The booking may have been changed by hand, or under another timetable, since the night began.
  if night.reference != is_reference { return }
  if not night.add(minute, night.recent(samples, town.night.time_measured())) { return }
  io.make_folders("{town.saved_path}/nights")
  io.save(night_file(town, date), json.encode(night))
}

// Returns none if nothing was recorded that night.
pub fn report_on(town: Config, date: Date) -> Text? {
  night = try load(town, date)
  var earlier = List<Night?>()
  for back in 1..=report.nights_compared { earlier.push(load_near(town, date, -back)) }

  report.write(date, town.network.zones.map(zone => zone.name[..]), night, earlier)
}

pub fn publish_report_once(town: Config, date: Date) {
  file: Path = "{town.saved_path}/reports/{date}.txt"
  if io.exists(file) { return }
  text = report_on(town, date) else return
  io.make_folders("{town.saved_path}/reports")
  io.save(file, text)
  Log.line("the report for {date} is ready")
}

pub fn savings_between(town: Config, from: Date, until: Date) -> Text {
  var nights = List<Night?>()
  for days_later in -savings.max_reference_age..=time.days_between(from, until) {
    nights.push(load_near(town, from, days_later))
  }

  savings.write(from, until, town.network, nights)
}
