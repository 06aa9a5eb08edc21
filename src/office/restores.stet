// Keeps a restored backup from losing or changing a sealed edition.
//
// The catalog alone can't say what has been sealed, since it may have come from a backup. So the
// office's folder also has a mark: a file named latest-N, with the digest of each edition up to N.
// The number is in the name, so that copying an older backup over the folder can't replace it.
//
// The mark is raised after each save of the catalog. If a catalog is found to be behind it, a
// change recovers the editions that it lacks, and every other command refuses.
import bytes { Bytes }
import error
import file_changes
import io
import /src/catalog { Catalog, Sealed }
import /src/checked
import /src/editions { Digest, Patch, Table, digest_of }
import /src/history { Span }
import ./part_files { damaged, part_of, path_of, read_table }

// Edition 1's digest is first. An earlier release left the file empty, so its mark has none.
pub data Mark { latest: Size, digests: List<Digest> } where digests.size <= latest

Mark is Bytes { is_saved = true }

// Whether each edition that's both listed and marked has the same digest in both.
pub spec fn agrees(sealed: [Sealed], mark: Mark) -> Bool {
  every i in 0..min(sealed.size, mark.digests.size) { sealed[i].digest == mark.digests[i] }
}

// Fails if the catalog would pass off an older edition as the latest.
pub fn check_current(folder: Path, catalog: Catalog) {
  mark = read_mark(folder, catalog.latest())
  check_digests(folder, catalog, mark)
  if catalog.latest() < mark.latest {
    fail error.other(
      "the catalog in {folder} lacks edition {mark.latest}, until the office's next seal, report or allow"
    )
  }
}

// Lists again the editions that a restored catalog lacks. A patch beyond the mark is from a seal
// that was cut off, and doesn't count. A restore can also put such a patch in a sealed one's place.
pub fn recover_editions(folder: Path, edit catalog: Catalog) {
  claim if succeeds {
    last read_mark returned marked
      and catalog.latest() >= marked.latest
      and agrees(catalog.sealed, marked)
  }

  claim (old catalog.sealed).is_prefix_of(catalog.sealed)

  // Each entry is that of the bytes that were read, and of the rows that they gave.
  claim before Catalog.seal(_, digest, part) {
    last io.read returned contents
      and part.matches(contents)
      and last Table.patched returned next
      and digest == digest_of(next.rows)
  }

  // Even if it goes on to fail, it lists no edition with other rows than were marked.
  claim before Catalog.seal(listed, digest, _) {
    last read_mark returned marked and (marked.digests.get(listed.latest()) else digest) == digest
  }

  mark = read_mark(folder, catalog.latest())
  check_digests(folder, catalog, mark)
  if catalog.latest() >= mark.latest { return }

  var table = read_table(folder, catalog.sealed)
  for from in catalog.latest()..mark.latest {
    expected = mark.digests.get(from) else digest_from_later_part(folder, from + 1, mark.latest)
    path = path_of(folder, Span { from, to: from + 1 })
    contents = io.read(path)

    // Its checksum was lost with the catalog, so the digests of its two editions have to do.
    patch = Patch.decode(contents) else fail damaged(path)
    if patch.from != table.edition or patch.to.number != from + 1 { fail damaged(path) }
    table = table.patched(patch) catch _ { fail damaged(path) }
    if expected is some(digest) and digest != table.edition.digest {
      fail error.other("{path} isn't the patch that was sealed")
    }

    catalog.seal(table.edition.digest, part_of(patch, contents))
  }
}

// Fails if the catalog has other rows for an edition than the mark has. A backup's can, if it was
// taken after a seal that was cut off, and that a power cut then undid.
fn check_digests(folder: Path, catalog: Catalog, mark: Mark) {
  claim if succeeds { agrees(catalog.sealed, mark) }

  for at, sealed in catalog.sealed {
    if mark.digests.get(at) is some(digest) and digest != sealed.digest {
      path = path_of(folder, sealed.patch.span())
      fail error.other("the catalog in {folder} lists a {path} that was never sealed")
    }
  }
}

// Stands in for a mark that has no digests. The next patch says what was sealed as this edition, or
// for the latest, its full copy does. Returns none if that part can't be read.
fn digest_from_later_part(folder: Path, number: Size, latest: Size) -> Digest? {
  if number < latest {
    return read_unlisted(folder, number, number + 1)?.from.digest
  }

  full_copy = try read_unlisted(folder, 0, number)
  table = Table.empty().patched(full_copy) catch _ { return none }
  table.edition.digest
}

fn read_unlisted(folder: Path, from: Size, to: Size) -> Patch? {
  contents = io.read(path_of(folder, Span { from, to })) catch _ { return none }
  Patch.decode(contents)
}

// `listed` is the catalog's latest edition. If there's no mark, the result's is 0.
fn read_mark(folder: Path, listed: Size) -> Mark {
  latest = io.list_names(folder).filter_map(name => number_in(name)).max() else 0
  read_mark_file(folder, latest) catch e {
    // A catalog that lacks nothing can do without the digests, and the next change mends the file.
    if listed < latest { fail e }
    Mark { latest, digests: [] }
  }
}

fn read_mark_file(folder: Path, latest: Size) -> Mark {
  path: Path = "{folder}/latest-{latest}"
  file = io.read(path)
  if file.is_empty() { return Mark { latest, digests: [] } }
  if checked.decode<Mark>(file) is some(mark) and mark.latest == latest { return mark }
  fail error.other("{path} is damaged")
}

pub fn raise_mark(folder: Path, take digests: List<Digest>) {
  // An older mark goes only once the new one is on the disk.
  claim before io.remove(_, _) { io.save(_, _, true) returned _ }

  latest = digests.size
  io.save("{folder}/latest-{latest}", checked.encode(Mark { latest, digests }))
  for name in io.list_names(folder) {
    if number_in(name) is some(number) and number < latest { io.remove("{folder}/{name}") }
  }

  _ = file_changes.remove_temps(folder)
}

fn number_in(name: Str) -> Size? {
  digits = try name.strip_prefix("latest-")
  Size.of(try digits.parse_digits(10))
}
