// Bookings of reference nights, which are left untrimmed. Each is an empty file that's named for
// the date on which its night ends, so any number of people can book and cancel at once.
import io
import time { Date }
import zone as time_zones
import ./pinned_folder { PinnedFolder }
import ./timetable { Timetable }

// How long before a night its booking stops changing.
pub const notice = 1m

pub type Refusal = too_late(Date) | not_booked(Date)

pub Refusal is Shown {
  fn text(self) -> LogLine {
    match self {
      :too_late(date) => "it's too late to book or cancel the night that ends on {date}"
      :not_booked(date) => "the night that ends on {date} isn't booked"
    }
  }
}

// Both writing and listing go by this.
fn folder(saved_path: Path) -> Path { "{saved_path}/references" }

fn file_of(saved_path: Path, date: Date) -> Path { "{folder(saved_path)}/{date}" }

fn is_in_time(date: Date, night: Timetable, time_zone: time_zones.Zone, now: Moment) -> Bool {
  claim result == (night.start_of(date, time_zone) is some(start) and start - now > 1m)

  start = night.start_of(date, time_zone) else return false
  start - now > notice
}

pub fn book(saved_path: Path, date: Date, night: Timetable, time_zone: time_zones.Zone) {
  // Rule 9: a night that may have been trimmed can't be booked.
  claim before io.save(_, _) {
    last Clock.now returned now and is_in_time(date, night, time_zone, now)
  }

  claim if succeeds { io.save returned _ }

  if not is_in_time(date, night, time_zone, Clock.now()) { fail Refusal.too_late(date) }
  io.make_folders(folder(saved_path))
  io.save(file_of(saved_path, date), "")
}

pub fn cancel(saved_path: Path, date: Date, night: Timetable, time_zone: time_zones.Zone) {
  // Rule 10: nor can a reference night be given back to trimming once it has begun.
  claim before io.remove(_, _) {
    last Clock.now returned now and is_in_time(date, night, time_zone, now)
  }

  claim if succeeds { io.remove returned _ }

  if not is_in_time(date, night, time_zone, Clock.now()) { fail Refusal.too_late(date) }
  file = file_of(saved_path, date)
  if not io.exists(file) { fail Refusal.not_booked(date) }
  io.remove(file)
}

// Earliest first, which is how the names sort.
pub fn list(pinned: PinnedFolder) -> List<Date> {
  // Rule 9: no booking in the folder is passed over.
  claim every PinnedFolder.list_names(_, _) returned names {
    fails or every name in names {
      if Date.parse(name) is some(date) { result.has(date) }
    }
  }

  // A folder that can't be read is never taken for an empty one.
  claim if succeeds { PinnedFolder.list_names returned _ }

  files = pinned.list_names(folder)
  files.filter_map(file => Date.parse(file))  // A save's temporary file has another name.
}
