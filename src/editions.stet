// Editions of the table, and the patches that lead from one to another.
import bytes { Bytes }
import sha256
import ./rows { Changes, Rows, apply, row_after }

pub type Digest = [u8; 32]

// Editions are numbered from 1. Edition 0 is the empty table, which a new ship holds. The digest
// of the rows tells apart two offices' editions that have the same number.
pub data Edition { number: Size, digest: Digest }

// The rows of one edition.
pub type Table { pub readonly edition: Edition, pub readonly rows: Rows }
  claim @edition.digest == digest_of(@rows)

pub Table is Bytes

// A sealed patch, a shortcut and a full copy all have this form. A full copy is from edition 0.
pub data Patch { from: Edition, to: Edition, changes: Changes }

pub Patch is Bytes { is_saved = true }

pub table PatchError | message: LogLine {
  wrong_edition      | "is for another edition"
  wrong_result       | "doesn't give the edition that it names"
}

// Depends only on the rows, and not on the order that they were added in.
pub fn digest_of(rows: Rows) -> Digest {
  var hash = sha256.Sha256.new()
  for key in rows.keys().sorted() {
    add_with_size(edit hash, key)
    add_with_size(edit hash, rows[key])
  }

  hash.digest()
}

fn add_with_size(edit hash: sha256.Sha256, text: Str) {
  hash.add(u64(text.size).be_bytes())
  hash.add(text)
}

pub fn Table.new(number: Size, take rows: Rows) -> Table {
  Table { edition: Edition { number, digest: digest_of(rows) }, rows }
}

pub fn Table.empty() -> Table { Table(0, Rows()) }

// Returns the edition that a patch leads to. A full copy replaces whatever was there.
pub fn Table.patched(take self, patch: Patch) -> Table {
  // Any other patch is refused, unless this is the very edition that it was made from.
  claim (fails PatchError.wrong_edition)
    == (not patch.is_full_copy() and patch.from != old @edition)
  claim if succeeds { result.edition == patch.to }
  claim if succeeds {
    every key: Text {
      before = if patch.is_full_copy() { none } else { (old @rows).get(key) }
      result.rows.get(key) == row_after(before, patch.changes, key)
    }
  }

  Table { edition, rows: held } = take self
  if not patch.is_full_copy() and patch.from != edition { fail PatchError.wrong_edition }

  var next = if patch.is_full_copy() { Rows() } else { held }
  apply(edit next, patch.changes)
  patched = Table(patch.to.number, next)
  if patched.edition != patch.to { fail PatchError.wrong_result }
  patched
}

pub fn Patch.is_full_copy(self) -> Bool { @from.number == 0 }

// Returns what a ship downloads. The keys are sorted, so that equal patches have equal bytes.
pub fn Patch.encode(self) -> List<u8> {
  claim Patch.decode(result) == self

  in_order = Map.of(@changes.keys().sorted(), key => (key, @changes[key]))
  bytes.encode(Patch { from: @from, to: @to, changes: in_order })
}

pub fn Patch.decode(encoded: [u8]) -> Patch? { bytes.try_decode<Patch>(encoded) }

// The rest of this file predicts `encode().size`, from the layout of Stet's binary format.

// The bytes of a patch apart from its changes, their count and its two editions' numbers.
const frame_size = {
  nowhere = Edition { number: 0, digest: [0; 32] }
  Patch { from: nowhere, to: nowhere, changes: Changes() }.encode().size - 3
}

// `change_bytes` is the sum of `change_size` over the patch's `count` changes.
pub fn patch_size(from: Size, to: Size, count: Size, change_bytes: Size) -> Size {
  frame_size + number_size(from) + number_size(to) + number_size(2 * count) + change_bytes
}

pub fn change_size(key: Str, row: Str?) -> Size {
  text_size(key) + if row is some(text) { text_size(text) } else { 1 }
}

fn text_size(text: Str) -> Size { number_size(text.size) + text.size }

fn number_size(number: Size) -> Size {
  if number < 24 { return 1 }
  var size = 2, rest = number >> 8
  while rest > 0 { (size, rest) = (size + 1, rest >> 8) }
  size
}
