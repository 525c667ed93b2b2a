// saved/ is reached in two ways.
//
// A `saved_path` is a plain path, and leads to whichever folder is there now. Everything is written
// by that, since writing may have to make the folder, and the nights' records are read by it too.
//
// A `PinnedFolder` is the one folder that was there when it was opened. The requests and the
// bookings are listed only through that, since finding none lets valves be lowered, and a folder
// that's missing or replaced mustn't pass for an empty one. It's kept open, so that no other folder
// can be taken for it, even for a moment.
import io

pub type PinnedFolder { path: Path, folder: io.Folder }

pub type Lost = missing | replaced

pub Lost is Shown {
  fn text(self) -> LogLine {
    match self {
      :missing => "saved/ is missing"
      :replaced => "another folder has taken the place of saved/"
    }
  }
}

pub fn PinnedFolder.open(path: Path) -> PinnedFolder {
  PinnedFolder { path, folder: io.Folder.open_to_read(path) }
}

// Fails unless it's still the folder that its path leads to.
pub fn PinnedFolder.confirm(self) {
  claim if succeeds {
    last io.stat returned some(found)
      and last io.Folder.stat returned some(own)
      and own.is_same_file(found)
  }

  found = io.stat(@path) else fail Lost.missing
  own = @folder.stat() else fail Lost.missing
  if not own.is_same_file(found) { fail Lost.replaced }
}

// `subfolder` takes a `saved_path`, and gives the folder just inside it that writers use. That
// isn't made until something is saved in it.
pub fn PinnedFolder.list_names(self, subfolder: fn(Path) -> Path) -> List<Text> {
  // Rules 3 and 9: a folder that can't be read, or is out of reach, is never taken for an empty
  // one.
  claim if succeeds {
    PinnedFolder.confirm returned _ and io.Folder.list_names called
  }

  claim every io.Folder.list_names(_, _) returned names { fails or result == names }
  claim every io.Folder.list_names(_, _) failed problem { problem.reason is :missing or fails }

  name = subfolder(@path).name() else panic("a subfolder has a name")
  names = @folder.list_names("{name}") catch io.Error { reason: :missing, .. } { [] }
  @confirm()
  names
}
