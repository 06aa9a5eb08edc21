// The sealed patches, in memory. Every edition, shortcut and full copy can be made from them.
import ./editions { Edition, Patch, Table }
import ./rows { Changes, Rows, apply, compose }

// `patches[n]` leads from edition n to `editions[n + 1]`.
pub type History { editions: List<Edition>, pub readonly patches: List<Changes> }
  claim @editions.size == @patches.size + 1

// The two editions that a part leads between.
pub data Span { from: Size, to: Size } where from < to

pub fn History.new() -> History { History { editions: [Table.empty().edition], patches: [] } }

pub fn History.latest(self) -> Size { @patches.size }

pub fn History.add(edit self, take patch: Patch) {
  require patch.from == @editions[@latest()]

  @editions.push(patch.to)
  @patches.push(take patch.changes)
}

pub fn History.table_at(self, number: Size) -> Table {
  var rows = Rows()
  for changes in @patches[..number] { apply(edit rows, changes) }

  built = Table(number, rows)
  if built.edition != @editions[number] { panic("the patches don't give edition {number}") }
  built
}

// Passes on the composed patch for each span, oldest first, so that history is replayed only once.
pub fn History.compose_each<E>(self, spans: [Span], use: fn(Patch) fails E) {
  var rows = Rows(), at = 0
  for span in spans.sorted_by(span => span.from) {
    for changes in @patches[at..span.from] { apply(edit rows, changes) }
    at = span.from
    composed = compose(rows, @patches[span.from..span.to])
    use(Patch { from: @editions[span.from], to: @editions[span.to], changes: composed })
  }
}
