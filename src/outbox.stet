// The folder that `send` fills with 1.parcel, 2.parcel and so on.
import io
import ./folders
import ./office/serving { Source }
import ./parcels { Parcel, wrapping_size }
import ./planner { Part }
import ./requests { Request, Wanted }
import ./runs { covers }

pub type MaxSize = Int where it > wrapping_size, "has to be at least 129"

// Returns how many parcels it wrote.
pub fn fill(folder: Path, source: Source, request: Request, max_size: MaxSize) -> Int {
  // A parcel has the part's own bytes, only those that were asked for, and no more than fit.
  claim before save(_, _, parcel) {
    end = parcel.offset + parcel.contents.size
    parcel.contents.size <= max_size - 128
      and (every at in parcel.offset..end { request.asks_for(parcel.part, at) })
      and any Source.read(_, part) returned whole {
        part == parcel.part and whole.slice(parcel.offset, end) == parcel.contents[..]
      }
  }

  claim if succeeds {
    every part: Part, at: Int {
      if request.asks_for(part, at) { was_sent(part, at) }
    }
  }

  // Every part is read first, so that no parcel is written if one of them can't be had.
  claim before Source.read(_, _) { save never called }
  claim before save(_, _, _) { Source.read never failed }

  var wholes = List<List<u8>>()
  for done, step in request.wanted {
    invariant wholes.size == done and every i in 0..done {
      any Source.read(_, part) returned whole {
        part == request.wanted[i].part and whole == wholes[i]
      }
    }

    wholes.push(source.read(step.part))
  }

  _lock = folders.start(folder, "parcels need")
  var count = 0
  for done, step in request.wanted {
    invariant every i in 0..done, at: Int {
      if covers(request.wanted[i].gaps, at) { was_sent(request.wanted[i].part, at) }
    }

    pack(folder, step, wholes[done], max_size - wrapping_size, edit count)
  }

  io.sync_tree(folder)
  count
}

// Writes one step's parcels, each with up to `room` bytes, and numbers them on from `count`.
fn pack(folder: Path, step: Wanted, whole: [u8], room: Int, edit count: Int) {
  claim if succeeds {
    every at: Int {
      if covers(step.gaps, at) { was_sent(step.part, at) }
    }
  }

  runs = step.gaps.flat_map(gap => gap.split(room))
  for done, run in runs {
    invariant every at: Int {
      if covers(runs[..done], at) { was_sent(step.part, at) }
    }

    contents = copy whole[run.start..run.end]
    count += 1
    save(folder, count, Parcel { part: step.part, offset: run.start, contents })
  }
}

spec fn was_sent(part: Part, at: Int) -> Bool {
  any save(_, _, parcel) returned _ {
    parcel.part == part and 0 <= at - parcel.offset < parcel.contents.size
  }
}

// There may be very many parcels, so `fill` syncs them all at once.
fn save(folder: Path, number: Int, parcel: Parcel) {
  io.save("{folder}/{number}.parcel", parcel.encode(), durable: false)
}
