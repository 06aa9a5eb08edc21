// The sealed patches, in memory. Every edition, shortcut and full copy can be made from them.
import ./editions { Edition, Patch, Table }
import ./rows { Changes, Rows, apply, compose, row_after, row_after_each }

// `patches[n]` leads from edition n to `editions[n + 1]`.
pub type History { pub readonly editions: List<Edition>, pub readonly patches: List<Changes> }
  claim @editions.size == @patches.size + 1
  claim every number, edition in @editions { edition.number == number }

// The two editions that a part leads between.
pub data Span { from: Size, to: Size } where from < to

pub fn History.new() -> History { History { editions: [Table.empty().edition], patches: [] } }

pub fn History.latest(self) -> Size { @patches.size }

// What an edition has under `key`, once every sealed patch up to it has been made in order.
pub spec fn History.row_at(self, number: Int, key: Text) -> Text? {
  if 0 <= number <= @patches.size { row_after_each(none, @patches[..number], key) } else { none }
}

// Whether a patch names two of the editions, turns the rows of the one into those of the other, and
// names no row that's the same in both.
pub spec fn History.is_exact(self, patch: Patch) -> Bool {
  (from, to) = (patch.from.number, patch.to.number)
  @editions.get(from) == patch.from and @editions.get(to) == patch.to and every key: Text {
    (before, after) = (@row_at(from, key), @row_at(to, key))
    row_after(before, patch.changes, key) == after
      and (before != after or not patch.changes.has(key))
  }
}

pub fn History.add(edit self, take patch: Patch) {
  require patch.from == @editions[@latest()] and patch.to.number == @latest() + 1
  claim @editions == old @editions + [patch.to]
  claim identical(@patches, old @patches + [patch.changes])

  @editions.push(patch.to)
  @patches.push(take patch.changes)
}

pub fn History.table_at(self, number: Size) -> Table {
  claim result.edition == @editions[number]
  claim every key: Text { result.rows.get(key) == @row_at(number, key) }

  var rows = Rows()
  @replay(edit rows, 0, number)

  built = Table(number, rows)
  if built.edition != @editions[number] { panic("the patches don't give edition {number}") }
  built
}

// Passes on the composed patch for each span, oldest first, so that history is replayed only once.
pub fn History.compose_each<E>(self, spans: [Span], use: fn(Patch) fails E) {
  var rows = Rows(), at = 0
  for span in spans.sorted_by(span => span.from) {
    invariant every key: Text { rows.get(key) == @row_at(at, key) }

    @replay(edit rows, at, span.from)
    at = span.from
    use(@composed(rows, span))
  }
}

// Turns the rows of one edition into those of a later one.
fn History.replay(self, edit rows: Rows, from: Size, to: Size) {
  proved require every key: Text { rows.get(key) == @row_at(from, key) }
  claim every key: Text { rows.get(key) == @row_at(to, key) }

  for done, changes in @patches[from..to] {
    invariant every key: Text { rows.get(key) == @row_at(from + done, key) }

    apply(edit rows, changes)
  }
}

fn History.composed(self, rows: Rows, span: Span) -> Patch {
  proved require every key: Text { rows.get(key) == @row_at(span.from, key) }
  claim result.from.number == span.from and result.to.number == span.to
  claim @is_exact(result)

  changes = compose(rows, @patches[span.from..span.to])
  prove every key: Text {
    row_after_each(rows.get(key), @patches[span.from..span.to], key) == @row_at(span.to, key)
  } by {
    rows_carry_on(@patches, span.from, span.to, key)
  }

  Patch { from: @editions[span.from], to: @editions[span.to], changes }
}

proof fn rows_carry_on(patches: [Changes], from: Int, to: Int, key: Text) {
  require 0 <= from <= to <= patches.size
  claim row_after_each(row_after_each(none, patches[..from], key), patches[from..to], key)
    == row_after_each(none, patches[..to], key)

  if from < to { rows_carry_on(patches, from, to - 1, key) }
}
