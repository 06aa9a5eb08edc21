test "the wrapping fits, even with the largest numbers" {
  most = 1 << 56
  size = each(1, 23, 24, 256, 70_000)
  part = Part { from: most - 1, to: most, size: most, checksum: [255; 32] }
  parcel = Parcel { part, offset: most - size, contents: List.filled(size, u8(255)) }
  expect Parcel.decode(parcel.encode()) == parcel

  // In a larger parcel, the count of its bytes would grow too.
  growth = bytes.encode(most).size - bytes.encode(size).size
  expect parcel.encode().size + growth <= size + 128
}

test "a changed byte, a lost end or an added one is noticed" {
  part = Part { from: 1, to: 2, size: 100, checksum: [7; 32] }
  var file = Parcel { part, offset: 50, contents: "berth 2".bytes }.encode()
  at = each(0..file.size)
  expect Parcel.decode(file[..at]) is none and Parcel.decode(concat([file, "\n"])) is none
  file[at] ^= 1
  expect Parcel.decode(file) is none
}

data Unchecked is Bytes { part: Part, offset: Size, contents: List<u8> }

test "a file isn't a parcel if it carries nothing, or runs past its part" {
  part = Part { from: 1, to: 2, size: 100, checksum: [7; 32] }
  (offset, contents, is_parcel) = each((98, "ab", true), (99, "ab", false), (50, "", false))
  file = checked.encode(Unchecked { part, offset, contents: contents.bytes })
  expect (Parcel.decode(file) is not none) == is_parcel
}
