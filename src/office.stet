// The shore office's folder:
//
//   catalog              what has been published
//   latest-N             which editions have been sealed, in case a backup is restored
//   parts/FROM-TO.patch  each sealed patch, shortcut and full copy
//
// A change writes its new parts, then replaces the catalog, and only then removes the parts that
// are no longer listed. Wherever it's cut off, the catalog has all of its parts. This module keeps
// that order, and those in office/ do the work.
import error
import io
import ./catalog { Catalog }
import ./checked
import ./editions { Table }
import ./folders
import ./office/part_files
import ./office/restores
import ./office/sealing
import ./planner { Part }
import ./plans { Plan }
import ./rows { Rows }

// Other commands wait for an open office, unless both only read.
pub type Office { folder: Path, pub readonly catalog: Catalog, lock: io.Lock }

pub fn create(folder: Path, allowance: Size) {
  _lock = folders.start(folder, "a new office needs")
  save_catalog(folder, Catalog(allowance))
}

pub fn open_to_read(folder: Path) -> Office { open_current(folder, is_read_only: true) }

// Runs `work` on the office, chooses the shortcuts again, and publishes the result. The catalog is
// saved even if it's the same, since a run that was cut off may have left it visible but not yet on
// the disk.
pub fn change<T: Owned, E>(folder: Path, work: fn(edit Office) -> T fails E) -> T {
  // Parts are removed only once the catalog that doesn't list them has been saved.
  claim before part_files.remove_unlisted(_, current) {
    last save_catalog(_, saved) returned _ and identical(saved, current)
  }

  var office = open(folder, is_read_only: false)
  io.make_folders(part_files.parts_folder(folder))
  restores.recover_editions(folder, edit office.catalog)
  listed = office.catalog.kept()
  outcome = work(edit office)
  sealing.restock(folder, edit office.catalog, listed)
  save_catalog(folder, office.catalog)
  part_files.remove_unlisted(folder, office.catalog)
  outcome
}

// A seal that was cut off may have left its edition visible but not on the disk, and no ship may
// get it while a power cut could still free its number for other rows. So this saves the catalog
// again. A sync isn't promised to make up for one that has failed.
pub fn plan(folder: Path, held: Size) -> Plan {
  office = open_current(folder, is_read_only: false)
  office.check_edition(held)
  save_catalog(folder, office.catalog)
  office.catalog.plan(held)
}

fn open(folder: Path, is_read_only: Bool) -> Office {
  // This comes before the lock, or a ship that's told to fetch from itself would wait forever.
  if not io.exists("{folder}/catalog") {
    fail error.other("{folder} isn't an office, since it has no catalog")
  }

  lock = io.lock("{folder}/", shared: is_read_only)
  file = io.read("{folder}/catalog")
  catalog =
    checked.decode<Catalog>(file) else fail error.other("the catalog in {folder} is damaged")
  Office { folder, catalog, lock }
}

fn open_current(folder: Path, is_read_only: Bool) -> Office {
  office = open(folder, is_read_only)
  restores.check_current(folder, office.catalog)
  office
}

fn save_catalog(folder: Path, catalog: Catalog) {
  io.save("{folder}/catalog", checked.encode(catalog))
  restores.raise_mark(folder, catalog.sealed.map(sealed => sealed.digest))
}

pub fn Office.seal(edit self, rows: Rows) -> Part? { sealing.seal(@folder, edit @catalog, rows) }

pub fn Office.allow(edit self, allowance: Size) { @catalog.allow(allowance) }

pub fn Office.report(edit self, ship: Str, held: Size) {
  @check_edition(held)
  @catalog.report(ship, held)
}

pub fn Office.retire(edit self, ship: Str) {
  if not @catalog.retire(ship) { fail error.other("no ship is named {ship}") }
}

fn Office.check_edition(self, number: Size) {
  latest = @catalog.latest()
  if number > latest {
    fail error.other("there's no edition {number}, as the latest is {latest}")
  }
}

pub fn Office.table_at(self, number: Size) -> Table {
  @check_edition(number)
  part_files.read_table(@folder, @catalog.sealed[..number])
}
