// Gives `fetch` and `send` the bytes of a part.
import error
import /src/catalog { Catalog }
import /src/office
import /src/planner { Part }
import ./part_files { read_history, read_part }

// Where a ship gets parts from. It outlasts the office's lock, so a slow ship holds nobody up. It
// needs no lock, as a sealed patch never changes, and any other part can be made again.
pub type Source { folder: Path, catalog: Catalog }

pub fn Source.open(folder: Path) -> Source {
  Source { folder, catalog: office.open_to_read(folder).catalog }
}

// Returns the whole part, since only the whole can be checked.
pub fn Source.read(self, part: Part) -> List<u8> {
  claim if succeeds { part.matches(result) }

  if @catalog.sealed.any(sealed => sealed.patch == part) { return read_part(@folder, part) }
  if not @catalog.kept().has(part) { return @rebuild(part) }

  // Whatever is wrong with a shortcut's or a full copy's file, the sealed patches can stand in.
  read_part(@folder, part) catch _ { @rebuild(part) }
}

// A part that has been dropped since a plan named it is made again, to the same bytes. Otherwise a
// ship that takes days over a full copy would have to start again at each new edition.
fn Source.rebuild(self, part: Part) -> List<u8> {
  var contents = List<u8>()
  if part.to <= @catalog.latest() {
    history = read_history(@folder, @catalog.sealed[..part.to])
    history.compose_each([part.span()], patch => contents = patch.encode())
  }

  if not part.matches(contents) {
    fail error.other("this office doesn't have the plan's {part}")
  }

  contents
}
