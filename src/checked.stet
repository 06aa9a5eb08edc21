// Encodes a value with a checksum after it, so that damage is noticed and never taken for data.
import bytes { Anywhere, Bytes }
import sha256

const checksum_size = 32

pub fn encode<T: Bytes<Anywhere>>(value: T) -> List<u8> { wrap(bytes.encode(value)) }

// Returns none if the file is damaged, or isn't a T.
pub fn decode<T: Bytes<Anywhere>>(file: [u8]) -> T? { bytes.try_decode<T>(try unwrap(file)) }

fn wrap(take contents: List<u8>) -> List<u8> {
  checksum = sha256.sha256(contents)
  contents.extend(checksum)
  contents
}

fn unwrap(file: [u8]) -> [u8]? {
  if file.size < checksum_size { return none }
  contents = file[..file.size - checksum_size]
  if sha256.sha256(contents)[..] == file[contents.size..] { contents } else { none }
}

test "a file reads back" (contents: List<u8>) { expect unwrap(wrap(contents)) == contents[..] }

test "a changed byte or a lost end is noticed" {
  var file = wrap("ports".bytes)
  at = each(0..file.size)
  expect unwrap(file[..at]) is none
  file[at] ^= 1
  expect unwrap(file) is none
}
