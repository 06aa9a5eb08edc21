// An empty file named latest-N, in the office's folder, says that edition N has been sealed. The
// catalog alone can't say so, since it may have come from a backup. The number is in the name, so
// that copying an older backup over the folder can't lower it.
import file_changes
import io

// Returns 0 if there's no mark.
pub fn read(folder: Path) -> Size {
  io.list_names(folder).filter_map(name => number_in(name)).max() else 0
}

pub fn raise(folder: Path, latest: Size) {
  // An older mark goes only once the new one is on the disk.
  claim before io.remove(_, _) { io.save(_, _, true) returned _ }

  io.save("{folder}/latest-{latest}", "")
  for name in io.list_names(folder) {
    if number_in(name) is some(number) and number < latest { io.remove("{folder}/{name}") }
  }

  _ = file_changes.remove_temps(folder)
}

fn number_in(name: Str) -> Size? {
  digits = try name.strip_prefix("latest-")
  Size.of(try digits.parse_digits(10))
}
