// The choice of shortcuts, as a problem about numbers alone. In this folder, editions are counted
// from the oldest that a ship holds.
import /src/history { Span }

part proofs/demand

pub data Demand {
  sizes: List<List<Size>>,  // As `sizes.measure` gives them.
  ships: List<Size>,        // How many ships hold each edition before the latest.
  full_copy: Size,
  allowance: Size,
} where ships.size == sizes.size

// A set of shortcuts, the bytes that they take, and what the whole fleet then downloads.
pub data Choice { shortcuts: List<Span>, stored: Int, download: Int }

// The first step of the cheapest way on from an edition, and the bytes of that whole way.
pub data Way {
  next: Size?,  // This is none for the full copy, and at the latest edition.
  bytes: Int,
}

pub fn Demand.latest(self) -> Size { @sizes.size }

pub fn Demand.size(self, from: Int, to: Int) -> Size { @sizes[from][to - from - 1] }

// What a step takes of the allowance. A sealed patch is kept in any case.
pub fn Demand.storage(self, from: Int, to: Int) -> Size {
  if to == from + 1 { 0 } else { @size(from, to) }
}

// What some steps take of the allowance, in all.
pub spec fn Demand.stored_by(self, steps: [Span]) -> Int { steps.sum(span => @share(span)) }

// The same as `storage`, with a value for every span.
pub spec fn Demand.share(self, span: Span) -> Size {
  if span.to == span.from + 1 {
    0
  } else {
    @sizes.get(span.from)?.get(span.to - span.from - 1) else 0
  }
}

// Whether a choice has only shortcuts within this history, and says truly what they take.
pub spec fn Demand.is_sound(self, choice: Choice) -> Bool {
  choice.stored == @stored_by(choice.shortcuts)
    and every span in choice.shortcuts { span.from + 1 < span.to <= @sizes.size }
}

pub spec fn Demand.fits(self, choice: Choice) -> Bool {
  @is_sound(choice) and choice.stored <= @allowance
}

// Whether a step is a sealed patch, or one of these shortcuts.
pub spec fn is_kept(shortcuts: [Span], from: Int, to: Int) -> Bool {
  to == from + 1 or any span in shortcuts { span.from == from and span.to == to }
}

// Returns the way on from each edition, if these shortcuts are kept. A tie goes to the full copy
// or the sealed patch, since those take no storage.
pub fn Demand.ways(self, shortcuts: [Span]) -> List<Way> {
  claim result.size == @latest() + 1
  claim every from, way in result {
    if way.next is some(to) { is_kept(shortcuts, from, to) and to <= @latest() }
  }

  var ends = List.filled_by(@latest(), from => List.filled(1, from + 1))
  for span in shortcuts {
    invariant every from in 0..ends.size {
      every to in ends[from] { is_kept(shortcuts, from, to) }
    }

    ends[span.from].push(span.to)
  }

  var ways = List.filled(@latest(), Way { next: none, bytes: @full_copy })
  ways.push(Way { next: none, bytes: 0 })
  for from in reverse 0..@latest() {
    for to in ends[from] {
      bytes = @size(from, to) + ways[to].bytes
      if bytes < ways[from].bytes { ways[from] = Way { next: to, bytes } }
    }
  }

  ways
}

// Returns the choice of just those shortcuts that some ship would use.
pub fn Demand.choice(self, shortcuts: [Span]) -> Choice {
  claim @is_sound(result) and result.stored <= @stored_by(shortcuts)

  ways = @ways(shortcuts)
  var choice = Choice { shortcuts: [], stored: 0, download: 0 }
  var is_reached = List.filled(@latest() + 1, false)
  for from, ships in @ships {
    invariant choice.stored <= @stored_before(shortcuts, from)

    choice.download += ships * ways[from].bytes
    if (ships > 0 or is_reached[from]) and ways[from].next is some(to) {
      is_reached[to] = true
      choice.stored += @storage(from, to)
      if to > from + 1 { choice.shortcuts.push(Span { from, to }) }
    }
  }

  choice
}
