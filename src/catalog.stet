// What the office has published. A part's file counts only once it's listed here.
import bytes { Bytes }
import ./editions { Digest, Edition, Table }
import ./planner { Part }

// An edition, and the patch that leads to it from the one before.
pub data Sealed { digest: Digest, patch: Part }

pub type Catalog {
  pub readonly sealed: List<Sealed> = [],  // Edition 1 is first.
  pub readonly full_copy: Part? = none,    // This is of the latest edition.
}
  // A sealed edition is never changed or dropped.
  claim every method { (old @sealed).is_prefix_of(@sealed) }

pub Catalog is Bytes { is_saved = true }

pub fn Catalog.new() -> Catalog { Catalog {} }

pub fn Catalog.latest(self) -> Size { @sealed.size }

pub fn Catalog.edition(self, number: Size) -> Edition {
  require number <= @latest()

  if number == 0 { return Table.empty().edition }
  Edition { number, digest: @sealed[number - 1].digest }
}

// Returns every part that a ship can download. Edition 1's patch is also its full copy.
pub fn Catalog.kept(self) -> List<Part> {
  var parts = @sealed.map(sealed => sealed.patch)
  if @full_copy is some(part) { parts.push_unique(part) }
  parts
}

pub fn Catalog.seal(edit self, digest: Digest, patch: Part, full_copy: Part) {
  require patch.from == @latest() and patch.to == patch.from + 1
  require full_copy.from == 0 and full_copy.to == patch.to

  @sealed.push(Sealed { digest, patch })
  @full_copy = full_copy
}
