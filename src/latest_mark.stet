// A file named latest-N, in the office's folder, says that edition N has been sealed, and has the
// digest of each edition up to it. The catalog alone can't say so, since it may have come from a
// backup. The number is in the name, so that copying an older backup over the folder can't replace
// it.
import bytes { Bytes }
import error
import file_changes
import io
import ./checked
import ./editions { Digest }

// Edition 1's digest is first. An earlier release left the file empty, so its mark has none.
pub data Mark { latest: Size, digests: List<Digest> } where digests.size <= latest

Mark is Bytes { is_saved = true }

// `listed` is the catalog's latest edition. If there's no mark, the result's is 0.
pub fn read(folder: Path, listed: Size) -> Mark {
  latest = io.list_names(folder).filter_map(name => number_in(name)).max() else 0
  read_file(folder, latest) catch e {
    // A catalog that lacks nothing can do without the digests, and the next change mends the file.
    if listed < latest { fail e }
    Mark { latest, digests: [] }
  }
}

fn read_file(folder: Path, latest: Size) -> Mark {
  path: Path = "{folder}/latest-{latest}"
  file = io.read(path)
  if file.is_empty() { return Mark { latest, digests: [] } }
  if decode(file) is some(mark) and mark.latest == latest { return mark }
  fail error.other("{path} is damaged")
}

fn decode(file: [u8]) -> Mark? { bytes.try_decode<Mark>(try checked.unwrap(file)) }

pub fn raise(folder: Path, take digests: List<Digest>) {
  // An older mark goes only once the new one is on the disk.
  claim before io.remove(_, _) { io.save(_, _, true) returned _ }

  latest = digests.size
  io.save("{folder}/latest-{latest}", checked.wrap(bytes.encode(Mark { latest, digests })))
  for name in io.list_names(folder) {
    if number_in(name) is some(number) and number < latest { io.remove("{folder}/{name}") }
  }

  _ = file_changes.remove_temps(folder)
}

fn number_in(name: Str) -> Size? {
  digits = try name.strip_prefix("latest-")
  Size.of(try digits.parse_digits(10))
}
