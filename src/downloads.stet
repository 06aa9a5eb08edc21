// The parts that a ship has downloaded, whole or not. Each is kept in pieces, in files named
// CHECKSUM.OFFSET.piece. A piece is saved whole or not at all, so the files themselves say which
// bytes have arrived, and a new plan that has the same part can use them.
import codec
import error
import file_changes
import io
import ./parcels { Parcel }
import ./planner { Part }
import ./runs { Run, are_apart, covers, gaps_between, size_of }

// The most that an interrupted download has to repeat.
pub const piece_size = 64 * 1024

// The pieces are listed under their part's checksum, as it's written in their names.
pub type Downloads { folder: Path, pieces: Map<Text, List<Run>> }

pub fn Downloads.open(take folder: Path) -> Downloads {
  entries = io.list(folder) catch io.Error { reason: :missing, .. } { [] }
  var pieces = Map<Text, List<Run>>()
  for entry in entries {
    (checksum, run) = parse_piece(entry.name, entry.stat.size) else continue
    pieces.get_or_insert(checksum, []).push(run)
  }

  Downloads { folder, pieces }
}

fn piece_name(part: Part, offset: Int) -> Text { "{codec.hex(part.checksum)}.{offset}.piece" }

// Returns none for a file that's empty, or whose name isn't one that `piece_name` gives.
fn parse_piece(name: Str, size: Size) -> (Str, Run)? {
  (checksum, some(digits)) = (try name.strip_suffix(".piece")).cut('.') else return none
  start = try Size.of(try digits.parse_digits(10))
  if size == 0 or digits != "{start}" { return none }
  (checksum, Run { start, end: try Size.of(start + size) })
}

// The pieces can overlap, since a power cut may bring back one that was removed.
fn Downloads.pieces_of(self, part: Part) -> List<Run> {
  listed = @pieces.get(codec.hex(part.checksum)) else return []
  listed.filter(piece => piece.end <= part.size)
}

// Whether the byte at this offset of a part has arrived.
pub spec fn Downloads.has(self, part: Part, at: Int) -> Bool {
  @pieces.get(codec.hex(part.checksum)) is some(listed)
    and any piece in listed { piece.start <= at < piece.end <= part.size }
}

pub fn Downloads.gaps(self, part: Part) -> List<Run> {
  claim every at: Int {
    covers(result, at) == (0 <= at < part.size and not @has(part, at))
  }

  claim are_apart(result)

  gaps_between(0, part.size, @pieces_of(part))
}

pub fn Downloads.received(self, part: Part) -> Size { part.size - size_of(@gaps(part)) }

pub fn Downloads.add(edit self, part: Part, offset: Size, piece: [u8]) {
  require 0 < piece.size <= part.size - offset
  claim if succeeds { io.save(_, piece, true) returned _ }
  claim if succeeds {
    every at: Int {
      @has(part, at) == ((old self).has(part, at) or offset <= at < offset + piece.size)
    }
  }

  if @pieces.is_empty() { io.make_folders(@folder) }
  io.save("{@folder}/{piece_name(part, offset)}", piece)
  run = Run { start: offset, end: offset + piece.size }
  @pieces.get_or_insert(codec.hex(part.checksum), []).push(run)
}

// Saves those of a parcel's bytes that are lacking, and returns how many that was. It only adds
// files, so a power cut can't take away what was there.
pub fn Downloads.fill_from(edit self, parcel: Parcel) -> Int {
  // It saves only bytes that were lacking, each in its place, and afterward none of them is.
  claim before Downloads.add(_, part, offset, piece) {
    parcel.carries(part, offset, piece)
      and every at in offset..offset + piece.size { not (old self).has(part, at) }
  }

  claim if succeeds {
    every at: Int {
      @has(parcel.part, at)
        == ((old self).has(parcel.part, at) or 0 <= at - parcel.offset < parcel.contents.size)
    }
  }

  claim never uses files except [Downloads.add]

  (part, offset) = (parcel.part, parcel.offset)
  gaps = gaps_between(offset, offset + parcel.contents.size, @pieces_of(part))
  for done, gap in gaps {
    invariant every at: Int {
      @has(part, at) == ((old self).has(part, at) or covers(gaps[..done], at))
    }

    @add(part, gap.start, parcel.contents[gap.start - offset..gap.end - offset])
  }

  size_of(gaps)
}

pub fn Downloads.sync(self) { io.sync(@folder) }

// Returns a part that has all arrived. If it's damaged, it's thrown away, to be fetched again.
pub fn Downloads.verified(edit self, part: Part) -> List<u8> {
  claim if succeeds { part.matches(result) }

  var contents = List<u8>()
  for piece in @pieces_of(part).sorted_by(piece => piece.start) {
    if piece.end <= contents.size { continue }
    contents.truncate(piece.start)
    contents.append(io.read("{@folder}/{piece_name(part, piece.start)}"))
  }

  if part.matches(contents) { return contents }

  @remove_where(checksum => checksum == codec.hex(part.checksum))
  fail error.other("the download of {part} was damaged, so fetch it again")
}

pub fn Downloads.keep_only(edit self, parts: [Part]) {
  claim every part in parts, at: Int { @has(part, at) == (old self).has(part, at) }

  wanted = Set.of(parts.map(part => codec.hex(part.checksum)))
  @remove_where(checksum => not wanted.has(checksum))
  _ = file_changes.remove_temps(@folder) catch io.Error { reason: :missing, .. } {}
}

// A piece that a power cut brings back is only removed again, so this doesn't wait for the disk.
fn Downloads.remove_where(edit self, is_unwanted: fn(Str) -> Bool) {
  @pieces.retain((checksum, _) => not is_unwanted(checksum))
  names = io.list_names(@folder) catch io.Error { reason: :missing, .. } { [] }
  for name in names {
    if name.ends_with(".piece") and is_unwanted(name.cut('.').0) {
      io.remove("{@folder}/{name}", durable: false)
    }
  }
}
