// The folder that `send` fills with 1.parcel, 2.parcel and so on.
import error
import file_trees
import io
import ./office { Source }
import ./parcels { Parcel, wrapping_size }
import ./planner { Part }

pub type MaxSize = Int where it > wrapping_size, "has to be at least 129"

// Returns how many parcels it wrote.
pub fn fill(folder: Path, source: Source, steps: [Part], max_size: MaxSize) -> Int {
  // Every part is read first, so that no parcel is written if one of them can't be had.
  var wholes = List<List<u8>>()
  for part in steps { wholes.push(source.read(part)) }

  _lock = start(folder)
  var count = 0
  for at, part in steps {
    var offset = 0
    while offset < part.size {
      end = offset + min(max_size - wrapping_size, part.size - offset)
      count += 1
      save(folder, count, Parcel { part, offset, contents: wholes[at][offset..end] })
      offset = end
    }
  }

  io.sync_tree(folder)
  count
}

// The lock keeps a second `send` from finding the folder empty too.
fn start(folder: Path) -> io.Lock {
  io.make_folders(folder)
  lock = io.lock("{folder}/")
  if not io.list_names(folder).all(name => file_trees.is_unfinished(name)) {
    fail error.other("parcels need an empty folder, and {folder} isn't one")
  }

  lock
}

// There may be very many parcels, so `fill` syncs them all at once.
fn save(folder: Path, number: Int, parcel: Parcel) {
  io.save("{folder}/{number}.parcel", parcel.encode(), durable: false)
}
