// The saved/ folder that a keeper started with. It's kept open, so that no other folder can pass
// for it, even for a moment.
import io

pub type SavedFolder { path: Path, folder: io.Folder }

pub type Lost = missing | replaced

pub Lost is Shown {
  fn text(self) -> LogLine {
    match self {
      :missing => "saved/ is missing"
      :replaced => "another folder has taken the place of saved/"
    }
  }
}

pub fn SavedFolder.open(path: Path) -> SavedFolder {
  SavedFolder { path, folder: io.Folder.open_to_read(path) }
}

// Fails unless it's still where the other commands save.
pub fn SavedFolder.confirm(self) {
  claim if succeeds {
    last io.stat returned some(found)
      and last io.Folder.stat returned some(own)
      and own.is_same_file(found)
  }

  found = io.stat(@path) else fail Lost.missing
  own = @folder.stat() else fail Lost.missing
  if not own.is_same_file(found) { fail Lost.replaced }
}

// A subfolder isn't made until something is saved in it.
pub fn SavedFolder.list_names(self, subfolder: Str) -> List<Text> {
  // Rules 3 and 9: a folder that can't be read, or is out of reach, is never taken for an empty
  // one.
  claim if succeeds {
    SavedFolder.confirm returned _ and io.Folder.list_names called
  }

  claim every io.Folder.list_names(_, _) returned names { fails or result == names }
  claim every io.Folder.list_names(_, _) failed problem { problem.reason is :missing or fails }

  names = @folder.list_names(subfolder) catch io.Error { reason: :missing, .. } { [] }
  @confirm()
  names
}
