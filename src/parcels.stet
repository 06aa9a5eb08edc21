// A parcel is one run of a part, in a file that's small enough to mail and can be checked alone.
import bytes { Bytes }
import ./checked
import ./planner { Part }

// The most that a parcel's file adds to the bytes that it carries.
pub const wrapping_size = 128

// It names its part and not a plan, so it serves any plan that has that part.
pub data Parcel { part: Part, offset: Size, contents: List<u8> }
  where 0 < contents.size <= part.size - offset

pub Parcel is Bytes { is_saved = true }

pub fn Parcel.encode(self) -> List<u8> { checked.wrap(bytes.encode(self)) }

pub fn Parcel.decode(file: [u8]) -> Parcel? { bytes.try_decode<Parcel>(try checked.unwrap(file)) }
