// Keeps what a command writes for its user out of the folders that the program keeps.
import file_details
import io

// A save follows a link to a missing file, and `is_within` alone doesn't.
pub fn leads_into(path: Path, folder: Path) -> Bool {
  io.is_within(file_details.resolve_link(path), folder)
}
