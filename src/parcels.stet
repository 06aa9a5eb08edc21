// A parcel is one run of a part, in a file that's small enough to mail and can be checked alone.
import bytes { Bytes }
import sha256
import ./checked
import ./planner { Part }

// The most that a parcel's file adds to the bytes that it carries.
pub const wrapping_size = 128

// It names its part and not a plan, so it serves any plan that has that part.
pub data Parcel { part: Part, offset: Size, contents: List<u8> }
  where 0 < contents.size <= part.size - offset

pub Parcel is Bytes { is_saved = true }

// Whether the parcel has `piece` at this offset of this part.
pub spec fn Parcel.carries(self, part: Part, offset: Int, piece: [u8]) -> Bool {
  from = offset - @offset
  @part == part
    and 0 <= from <= @contents.size - piece.size
    and @contents[from..from + piece.size] == piece
}

pub fn Parcel.encode(self) -> List<u8> {
  claim Parcel.decode(result) == self

  checked.encode(self)
}

pub fn Parcel.decode(file: [u8]) -> Parcel? {
  // All of the file is covered by the checksum at its end.
  claim if result is some(parcel) {
    file.size >= 32
      and sha256.sha256(file[..file.size - 32])[..] == file[file.size - 32..]
      and bytes.try_decode<Parcel>(file[..file.size - 32]) == parcel
  }

  checked.decode<Parcel>(file)
}
