// Firefighting requests. Each is an empty file, so it outlasts a restart of the keeper, and any
// number of people can open and close them at once.
import io
import ./config { Config }
import ./pinned_folder { PinnedFolder }

const suffix = ".fire"

pub data UnknownZone { name: Text }

pub UnknownZone is Shown {
  fn text(self) -> LogLine { "there's no zone named {@name}" }
}

// Both writing and listing go by this.
fn folder(saved_path: Path) -> Path { "{saved_path}/fires" }

fn file_of(saved_path: Path, zone: Str) -> Path { "{folder(saved_path)}/{zone}{suffix}" }

pub fn open(saved_path: Path, zone: Str) {
  claim if succeeds { io.save returned _ }

  io.make_folders(folder(saved_path))
  io.save(file_of(saved_path, zone), "")
}

// Returns false if the zone had no request.
pub fn close(saved_path: Path, zone: Str) -> Bool {
  file = file_of(saved_path, zone)
  if not io.exists(file) { return false }
  io.remove(file)
  true
}

// The zones that have a request.
pub fn list(pinned: PinnedFolder, town: Config) -> List<Int> {
  // Rule 3: no request in the folder is passed over.
  claim every PinnedFolder.list_names(_, _) returned names {
    fails or every file in names {
      if file.strip_suffix(suffix) is some(name) {
        town.network.find(name) is some(zone) and result.has(zone)
      }
    }
  }

  // A folder that can't be read is never taken for an empty one.
  claim if succeeds { PinnedFolder.list_names returned _ }

  // Rule 3: `fire` goes by config.json as it finds it, so a request's supply path is known only if
  // that's still the keeper's.
  claim before Config.confirm(_) { PinnedFolder.list_names returned _ }
  claim if succeeds { result.is_empty() or Config.confirm returned _ }

  files = pinned.list_names(folder)
  var zones = List<Int>()
  for file in files {
    name = file.strip_suffix(suffix) else continue  // It's a save's temporary file.
    zones.push(town.network.find(name) else fail UnknownZone { name })
  }

  if not zones.is_empty() { town.confirm() }
  zones
}
