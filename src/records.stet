// Keeps each night's flows on disk.
import io
import json
import time { Date }
import ./config { Config }
import ./flows { Night, Sample }

fn night_file(town: Config, date: Date) -> Path { "{town.saved}/nights/{date}.json" }

// Returns none if nothing was recorded that night.
pub fn load(town: Config, date: Date) -> Night? {
  saved = io.read(night_file(town, date)) catch io.Error { reason: :missing, .. } { return none }
  json.decode_saved<Night>(saved) catch e { fail Damaged { date, why: "{e}" } }
}

pub data Damaged { date: Date, why: LogLine }

pub Damaged is Shown {
  fn text(self) -> LogLine { "saved/nights/{@date}.json is damaged: {@why}" }
}

// Only the keeper that holds the town's lock calls this.
pub fn add_samples(town: Config, date: Date, minute: Int, samples: Map<Text, Sample>) {
  var night = load(town, date) else Night { minutes: town.night.minutes_measured() }
  if not night.add(minute, samples) { return }
  io.make_folders("{town.saved}/nights")
  io.save(night_file(town, date), json.encode(night))
}
