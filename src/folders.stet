// Keeps the folders that the program fills apart from its user's other files.
import error
import file_details
import file_trees
import io

// Takes a missing or empty folder. The lock keeps a second command from finding it empty too.
pub fn start(folder: Path, who_needs: LogLine) -> io.Lock {
  lock = make_and_lock(folder)
  check_empty(folder, who_needs)
  lock
}

pub fn make_and_lock(folder: Path) -> io.Lock {
  io.make_folders(folder)
  io.lock("{folder}/")
}

// What a cut-off save has left doesn't count.
pub fn check_empty(folder: Path, who_needs: LogLine) {
  if not io.list_names(folder).all(name => file_trees.is_unfinished(name)) {
    fail error.other("{who_needs} an empty folder, and {folder} isn't one")
  }
}

// Keeps `--out` from leading into the command's own folder.
pub fn check_outside(out: Path, folder: Path, what: LogLine, owner: LogLine) {
  // A save follows a link to a missing file, and `is_within` alone doesn't.
  if io.is_within(file_details.resolve_link(out), folder) {
    fail error.other("{what} can't be saved in the {owner}'s folder")
  }
}
