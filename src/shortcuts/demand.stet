// The choice of shortcuts, as a problem about numbers alone. In this folder, editions are counted
// from the oldest that a ship holds.
import /src/history { Span }

pub data Demand {
  sizes: List<List<Size>>,  // As `sizes.measure` gives them.
  ships: List<Size>,        // How many ships hold each edition before the latest.
  full_copy: Size,
  allowance: Size,
} where ships.size == sizes.size

// A set of shortcuts, the bytes that they take, and what the whole fleet then downloads.
pub data Choice { shortcuts: List<Span>, stored: Int, download: Int }

// The first step of the cheapest way on from an edition, and the bytes of that whole way.
pub data Way {
  next: Size?,  // This is none for the full copy, and at the latest edition.
  bytes: Int,
}

pub fn Demand.latest(self) -> Size { @sizes.size }

pub fn Demand.size(self, from: Int, to: Int) -> Size { @sizes[from][to - from - 1] }

// What a step takes of the allowance. A sealed patch is kept in any case.
pub fn Demand.storage(self, from: Int, to: Int) -> Size {
  if to == from + 1 { 0 } else { @size(from, to) }
}

// Returns the way on from each edition, if these shortcuts are kept. A tie goes to the full copy
// or the sealed patch, since those take no storage.
pub fn Demand.ways(self, shortcuts: [Span]) -> List<Way> {
  var ends = List.filled_by(@latest(), from => List.filled(1, from + 1))
  for span in shortcuts { ends[span.from].push(span.to) }

  var ways = List.filled(@latest(), Way { next: none, bytes: @full_copy })
  ways.push(Way { next: none, bytes: 0 })
  for from in reverse 0..@latest() {
    for to in ends[from] {
      bytes = @size(from, to) + ways[to].bytes
      if bytes < ways[from].bytes { ways[from] = Way { next: to, bytes } }
    }
  }

  ways
}

// Returns the choice of just those shortcuts that some ship would use.
pub fn Demand.choice(self, shortcuts: [Span]) -> Choice {
  ways = @ways(shortcuts)
  var choice = Choice { shortcuts: [], stored: 0, download: 0 }
  var is_reached = List.filled(@latest() + 1, false)
  for from, ships in @ships {
    choice.download += ships * ways[from].bytes
    if (ships > 0 or is_reached[from]) and ways[from].next is some(to) {
      is_reached[to] = true
      choice.stored += @storage(from, to)
      if to > from + 1 { choice.shortcuts.push(Span { from, to }) }
    }
  }

  choice
}
