import sha256
import system { FakeDisk }

with Fs, Disk, FileInfo, FileControl = FakeDisk.new()

fn part_of(contents: Str) -> Part {
  Part { from: 1, to: 2, size: contents.size, checksum: sha256.sha256(contents) }
}

fn reopened() -> Downloads { Downloads.open("downloads") }

fn add(part: Part, offset: Size, piece: Str) {
  var downloads = reopened()
  downloads.add(part, offset, piece)
}

test "a download carries on after a power cut" {
  part = part_of("lighters only")
  expect reopened().received(part) == 0
  add(part, 0, "light")
  Disk.restart(each(0..10))
  expect reopened().received(part) == 5

  add(part, 5, "ers only")
  var downloads = reopened()
  expect downloads.verified(part) == "lighters only".bytes
}

test "a piece counts after a gap, but not if it's empty or too long" {
  part = part_of("lighters only")
  add(part, 0, "light")
  add(part, 8, " only")
  expect reopened().received(part) == 10
  io.save("downloads/{piece_name(part, 5)}", each("", "ers only, and more"))
  expect reopened().received(part) == 10 and reopened().gaps(part) == [Run { start: 5, end: 8 }]

  var downloads = reopened()
  downloads.add(part, 5, "ers")
  expect downloads.verified(part) == "lighters only".bytes
}

test "a file isn't a piece unless it's named as one" {
  part = part_of("open")
  add(part, 0, "op")
  ending = each("02.piece", "2.piece.bak", "piece", "-2.piece", "{1 << 56}.piece")
  io.save("downloads/{codec.hex(part.checksum)}.{ending}", "en")
  expect reopened().received(part) == 2
}

test "the bytes of overlapping pieces count once" {
  part = part_of("lighters only")
  for (offset, piece) in [(10, "nly"), (0, "lighter"), (2, "gh"), (5, "ers on")] {
    add(part, offset, piece)
  }

  var downloads = reopened()
  expect downloads.received(part) == 13 and downloads.verified(part) == "lighters only".bytes
}

test "a damaged part is thrown away, and no other" {
  (part, other) = (part_of("open"), part_of("closed"))
  add(part, 0, "oven")
  add(other, 0, "clo")
  var downloads = reopened()
  expect downloads.verified(part) fails error.Error { .. }
  expect reopened().received(part) == 0 and reopened().received(other) == 3
}

test "only the pieces of unwanted parts are removed" {
  (part, other) = (part_of("open"), part_of("closed"))
  add(part, 0, "op")
  add(other, 0, "clo")
  io.save("downloads/notes.txt", "someone else's")
  var downloads = reopened()
  downloads.keep_only([other])
  expect io.list_names("downloads") == [piece_name(other, 0), "notes.txt"].sorted()
}
