// Reads the operator's config file.
import io
import json { Json }
import settings
import tzdata
import zone as time_zones
import ./network { Network, Zone }
import ./pace { Pace }
import ./timetable { Timetable }

pub data Config {
  network: Network,
  time_zone: time_zones.Zone,
  night: Timetable,
  pace: Pace,
  saved_path: Path,  // saved/, for all that the program writes (see pinned_folder.stet)
  path: Path,
  source: List<u8>?,  // what the file held
}

type Zones = List<Zone> where it.size > 0, "must list at least one zone"

data ConfigFile is Json {
  time_zone: Text,
  zones: Zones,
  night: Timetable = Timetable {},
  pace: Pace = Pace {},
}

pub data UnknownTimeZone { name: Text }

pub UnknownTimeZone is Shown {
  fn text(self) -> LogLine { "{@name} isn't a time zone, such as Europe/London" }
}

pub data Changed {}

pub Changed is Shown {
  fn text(self) -> LogLine { "config.json has changed since the keeper started" }
}

pub fn saved_path(town_folder: Path) -> Path { "{town_folder}/saved" }

pub fn Config.load(folder: Path) -> Config {
  path: Path = "{folder}/config.json"

  // This comes first, so that an edit between the two reads counts as a change. The second one
  // reports a file that can't be read.
  source: List<u8>? = io.read(path) catch _ { none }
  file = settings.json_file<ConfigFile>(path)
  time_zone = tzdata.load(file.time_zone) else fail UnknownTimeZone { name: file.time_zone }
  Config {
    network: Network(file.zones),
    time_zone,
    night: file.night,
    pace: file.pace,
    saved_path: saved_path(folder),
    path,
    source,
  }
}

// Fails unless the file is just as it was when this was loaded.
pub fn Config.confirm(self) {
  claim if succeeds { last io.read returned contents and @source == contents }

  if @source != io.read(@path) { fail Changed {} }
}
