// The shore office's folder:
//
//   catalog              what has been published
//   latest-N             which editions have been sealed, in case a backup is restored
//   parts/FROM-TO.patch  each sealed patch, shortcut and full copy
//
// A change writes its new parts, then replaces the catalog, and only then removes the parts that
// are no longer listed. Wherever it's cut off, the catalog has all of its parts.
import bytes
import error
import file_trees
import io
import ./catalog { Catalog }
import ./checked
import ./editions { Edition, Patch, Table, digest_of }
import ./history { History, Span }
import ./office/part_files { read_history, was_read_from, was_written, write_part }
import ./office/restores
import ./planner { Part }
import ./plans { Plan }
import ./rows { Rows, difference, row_after }
import ./shortcuts/choose { choose }

// Other commands wait for an open office, unless both only read.
pub type Office { folder: Path, pub readonly catalog: Catalog, lock: io.Lock }

pub fn create(folder: Path, allowance: Size) {
  io.make_folders(folder)
  _lock = io.lock("{folder}/")
  if not io.list_names(folder).all(name => file_trees.is_unfinished(name)) {
    fail error.other("a new office needs an empty folder, and {folder} isn't one")
  }

  save_catalog(folder, Catalog(allowance))
}

pub fn open_to_read(folder: Path) -> Office { open_current(folder, is_read_only: true) }

// Runs `work` on the office, chooses the shortcuts again, and publishes the result. The catalog is
// saved even if it's the same, since a run that was cut off may have left it visible but not yet on
// the disk.
pub fn change<T: Owned, E>(folder: Path, work: fn(edit Office) -> T fails E) -> T {
  // Parts are removed only once the catalog that doesn't list them has been saved.
  claim before part_files.remove_unlisted(_, current) {
    last save_catalog(_, saved) returned _ and identical(saved, current)
  }

  var office = open(folder, is_read_only: false)
  io.make_folders("{folder}/parts")
  restores.recover_editions(folder, edit office.catalog)
  listed = office.catalog.kept()
  outcome = work(edit office)
  office.restock(listed)
  save_catalog(folder, office.catalog)
  part_files.remove_unlisted(folder, office.catalog)
  outcome
}

// A seal that was cut off may have left its edition visible but not on the disk, and no ship may
// get it while a power cut could still free its number for other rows. So this saves the catalog
// again. A sync isn't promised to make up for one that has failed.
pub fn plan(folder: Path, held: Size) -> Plan {
  office = open_current(folder, is_read_only: false)
  office.check_edition(held)
  save_catalog(folder, office.catalog)
  office.catalog.plan(held)
}

fn open(folder: Path, is_read_only: Bool) -> Office {
  // This comes before the lock, or a ship that's told to fetch from itself would wait forever.
  if not io.exists("{folder}/catalog") {
    fail error.other("{folder} isn't an office, since it has no catalog")
  }

  lock = io.lock("{folder}/", shared: is_read_only)
  file = io.read("{folder}/catalog")
  catalog = decode_catalog(file) else fail error.other("the catalog in {folder} is damaged")
  Office { folder, catalog, lock }
}

fn open_current(folder: Path, is_read_only: Bool) -> Office {
  office = open(folder, is_read_only)
  restores.check_current(folder, office.catalog)
  office
}

fn decode_catalog(file: [u8]) -> Catalog? { bytes.try_decode<Catalog>(try checked.unwrap(file)) }

fn save_catalog(folder: Path, catalog: Catalog) {
  io.save("{folder}/catalog", checked.wrap(bytes.encode(catalog)))
  restores.raise_mark(folder, catalog.sealed.map(sealed => sealed.digest))
}

// Makes `rows` the next edition, and returns its patch. Returns none if they're the latest
// edition's rows, so it's safe to seal again after a run whose outcome is unknown.
pub fn Office.seal(edit self, rows: Rows) -> Part? {
  // The patch turns the rows of the latest edition into these.
  claim before write_part(_, patch, _) {
    last Office.history_to returned history
      and was_read_from(history, old @catalog.sealed)
      and patch.from == history.editions[old @catalog.latest()]
      and patch.to.number == old @catalog.latest() + 1
      and patch.to.digest == digest_of(rows)
      and every key: Text {
        row_after(history.row_at(patch.from.number, key), patch.changes, key) == rows.get(key)
      }
  }

  claim before Catalog.seal(_, digest, patch) { digest == digest_of(rows) and was_written(patch) }

  // It says that nothing has changed only if every row is as it was.
  claim if succeeds and result is none {
    last Office.history_to returned history
      and was_read_from(history, @catalog.sealed)
      and every key: Text { history.row_at(@catalog.latest(), key) == rows.get(key) }
  }

  previous = @table_at(@catalog.latest())
  changes = difference(previous.rows, rows)
  if changes.is_empty() { return none }

  next = Edition { number: previous.edition.number + 1, digest: digest_of(rows) }
  patch = write_part(@folder, Patch { from: previous.edition, to: next, changes })
  @catalog.seal(next.digest, patch)
  patch
}

pub fn Office.allow(edit self, allowance: Size) { @catalog.allow(allowance) }

pub fn Office.report(edit self, ship: Str, held: Size) {
  @check_edition(held)
  @catalog.report(ship, held)
}

pub fn Office.retire(edit self, ship: Str) {
  if not @catalog.retire(ship) { fail error.other("no ship is named {ship}") }
}

// Makes the full copy and the shortcuts that the fleet needs now, from the sealed patches.
fn Office.restock(edit self, listed: [Part]) {
  // Each is composed from the catalog's own sealed patches, and gives exactly their rows.
  claim before write_part(_, patch, _) {
    last Office.history_to returned history
      and was_read_from(history, old @catalog.sealed)
      and history.is_exact(patch)
  }

  // None takes a sealed patch's file, except that edition 1's patch is also its full copy.
  claim before write_part(_, patch, _) {
    patch.from.number + 1 < patch.to.number or patch.from.number == 0
  }

  // The catalog gets no entry that `write_part` didn't make.
  claim before Catalog.keep(_, full_copy, shortcuts, _) {
    was_written(full_copy) and every part in shortcuts { was_written(part) }
  }

  // The choice is made for this fleet, allowance and full copy, and the catalog gets what was
  // chosen.
  claim before choose(_, held, full_copy, allowance, _) {
    held == (old @catalog).fleet.values()
      and allowance == old @catalog.allowance
      and any write_part returned part { part.from == 0 and part.size == full_copy }
  }

  claim before Catalog.keep(_, _, shortcuts, is_best) {
    last choose returned chosen and is_best == chosen.is_best and every span in chosen.shortcuts {
      any part in shortcuts { part.from == span.from and part.to == span.to }
    }
  }

  latest = @catalog.latest()
  if latest == 0 { return }

  history = @history_to(latest)
  full_copy = @write_spans(history, [Span { from: 0, to: latest }], listed)[0]
  chosen = choose(history, @catalog.fleet.values(), full_copy.size, @catalog.allowance)
  @catalog.keep(full_copy, @write_spans(history, chosen.shortcuts, listed), chosen.is_best)
}

fn Office.write_spans(self, history: History, spans: [Span], listed: [Part]) -> List<Part> {
  claim before write_part(_, patch, _) {
    history.is_exact(patch)
      and spans.any(span => span.from == patch.from.number and span.to == patch.to.number)
  }

  claim if succeeds {
    every part in result { was_written(part) }
  }

  claim if succeeds {
    in_order = spans.sorted_by(span => span.from)
    result.size == spans.size
      and every i, part in result { part.from == in_order[i].from and part.to == in_order[i].to }
  }

  var parts = List<Part>()
  spec in_order = spans.sorted_by(span => span.from)
  history.compose_each(spans, patch => {
    invariant parts.size <= spans.size
      and every i, part in parts { part.from == in_order[i].from and part.to == in_order[i].to }

    // These steps aren't needed, but the proof is much slower without them.
    prove parts.size < in_order.size
    prove patch.from.number == in_order[parts.size].from
    prove patch.to.number == in_order[parts.size].to
    parts.push(write_part(@folder, patch, listed))
  })

  parts
}

fn Office.check_edition(self, number: Size) {
  latest = @catalog.latest()
  if number > latest {
    fail error.other("there's no edition {number}, as the latest is {latest}")
  }
}

pub fn Office.table_at(self, number: Size) -> Table {
  @check_edition(number)
  @history_to(number).table_at(number)
}

fn Office.history_to(self, number: Size) -> History {
  claim if succeeds { was_read_from(result, @catalog.sealed[..number]) }

  read_history(@folder, @catalog.sealed[..number])
}
