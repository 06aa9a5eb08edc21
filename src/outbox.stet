// The folder that `send` fills with 1.parcel, 2.parcel and so on.
import error
import file_trees
import io
import ./office { Source }
import ./parcels { Parcel, wrapping_size }
import ./requests { Request }

pub type MaxSize = Int where it > wrapping_size, "has to be at least 129"

// Returns how many parcels it wrote.
pub fn fill(folder: Path, source: Source, request: Request, max_size: MaxSize) -> Int {
  // Every part is read first, so that no parcel is written if one of them can't be had.
  var wholes = List<List<u8>>()
  for step in request.wanted { wholes.push(source.read(step.part)) }

  _lock = start(folder)
  var count = 0
  for at, step in request.wanted {
    for run in step.gaps.flat_map(gap => gap.split(max_size - wrapping_size)) {
      contents = wholes[at][run.start..run.end]
      count += 1
      save(folder, count, Parcel { part: step.part, offset: run.start, contents })
    }
  }

  io.sync_tree(folder)
  count
}

// The lock keeps a second `send` from finding the folder empty too.
fn start(folder: Path) -> io.Lock {
  io.make_folders(folder)
  lock = io.lock("{folder}/")
  if not io.list_names(folder).all(name => file_trees.is_unfinished(name)) {
    fail error.other("parcels need an empty folder, and {folder} isn't one")
  }

  lock
}

// There may be very many parcels, so `fill` syncs them all at once.
fn save(folder: Path, number: Int, parcel: Parcel) {
  io.save("{folder}/{number}.parcel", parcel.encode(), durable: false)
}
