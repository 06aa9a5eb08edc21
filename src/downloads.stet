// The parts that a ship has downloaded, whole or not. Each is kept in pieces, in files named
// CHECKSUM.OFFSET.piece. A piece is saved whole or not at all, so the files themselves say how far
// a download has come, and a new plan that has the same part can use them.
import codec
import error
import file_changes
import io
import ./planner { Part }

// The most that an interrupted download has to repeat.
pub const piece_size = 64 * 1024

pub type Downloads { folder: Path, sizes: Map<Text, Size> }

pub fn Downloads.open(take folder: Path) -> Downloads {
  entries = io.list(folder) catch io.Error { reason: :missing, .. } { [] }
  pieces = entries.filter(entry => entry.name.ends_with(".piece"))
  Downloads { folder, sizes: Map.of(pieces, piece => (piece.name, piece.stat.size)) }
}

fn piece_name(part: Part, offset: Int) -> Text { "{codec.hex(part.checksum)}.{offset}.piece" }

// Returns the pieces that run on from the part's first byte, with no gap.
fn Downloads.pieces_of(self, part: Part) -> List<Text> {
  var names = List<Text>(), offset = 0
  while @sizes.get(piece_name(part, offset)) is some(size) and 0 < size <= part.size - offset {
    names.push(piece_name(part, offset))
    offset += size
  }

  names
}

pub fn Downloads.received(self, part: Part) -> Size { @pieces_of(part).sum(name => @sizes[name]) }

pub fn Downloads.add(edit self, part: Part, offset: Size, piece: [u8]) {
  if @sizes.is_empty() { io.make_folders(@folder) }
  name = piece_name(part, offset)
  io.save("{@folder}/{name}", piece)
  @sizes[name] = piece.size
}

// Returns a part that has all arrived. If it's damaged, it's thrown away, to be fetched again.
pub fn Downloads.verified(edit self, part: Part) -> List<u8> {
  claim if succeeds { part.matches(result) }

  var contents = List<u8>()
  for name in @pieces_of(part) { contents.append(io.read("{@folder}/{name}")) }
  if part.matches(contents) { return contents }

  @remove_where(name => name.starts_with(codec.hex(part.checksum)))
  fail error.other("the download of {part} was damaged, so fetch it again")
}

pub fn Downloads.keep_only(edit self, parts: [Part]) {
  wanted = Set.of(parts.map(part => codec.hex(part.checksum)))
  @remove_where(name => not wanted.has(name.cut('.').0))
  _ = file_changes.remove_temps(@folder) catch io.Error { reason: :missing, .. } {}
}

// A piece that a power cut brings back is only removed again, so this doesn't wait for the disk.
fn Downloads.remove_where(edit self, is_unwanted: fn(Str) -> Bool) {
  for name in @sizes.keys().filter(name => is_unwanted(name)) {
    io.remove("{@folder}/{name}", durable: false)
    _ = @sizes.swap_remove(name)
  }
}
