// Finds the way to the latest edition that takes the fewest bytes.
import bytes { Bytes }
import sha256
import ./editions { Digest }
import ./history { Span }

part proofs/planner

// A file that a ship can download: a sealed patch, a shortcut or, from edition 0, a full copy.
pub data Part { from: Size, to: Size, size: Size, checksum: Digest } where from < to

pub Part is Bytes

pub Part is Shown {
  fn text(self) -> LogLine {
    if @from == 0 { return "full copy of {@to}" }
    if @to == @from + 1 { "patch {@from} to {@to}" } else { "shortcut {@from} to {@to}" }
  }
}

pub fn Part.span(self) -> Span { Span { from: @from, to: @to } }

pub fn Part.matches(self, contents: [u8]) -> Bool {
  contents.size == @size and sha256.sha256(contents) == @checksum
}

// The edition that a ship holds once it has applied `steps`.
pub spec fn reached(held: Int, steps: [Part]) -> Int {
  if steps.last() is some(step) { step.to } else { held }
}

// Whether `steps` take a ship from `held` to `goal`, by kept parts alone. Each step is for the
// edition that the ship holds by then, or else is a full copy.
pub spec fn is_route(steps: [Part], kept: [Part], held: Int, goal: Int) -> Bool {
  reached(held, steps) == goal and every i, step in steps {
    kept.has(step) and (step.from == reached(held, steps[..i]) or step.from == 0)
  }
}

pub spec fn bytes_of(steps: [Part]) -> Int { steps.sum(step => step.size) }

// The edition that `steps` lead to from `start`. Claims use `reached`, so that they check this too.
pub fn end_of(start: Size, steps: [Part]) -> Size { steps.last()?.to else start }

pub fn total_size(parts: [Part]) -> Int { parts.sum(part => part.size) }

// How a ship at some edition goes on to the latest, and how many bytes that takes in all.
data Onward { bytes: Size, step: Part? }

// Returns none if the kept parts don't lead from `held` to `latest`.
pub fn cheapest_route(kept: [Part], held: Size, latest: Size) -> List<Part>? {
  require held <= latest, every part in kept { part.to <= latest }
  claim if result is some(steps) { is_route(steps, kept, held, latest) }
  claim every other: List<Part> {
    if is_route(other, kept, held, latest) {
      result is some(steps) and bytes_of(steps) <= bytes_of(other)
    }
  }

  onward = cheapest_steps(kept, latest)
  prove every other: List<Part> {
    if is_route(other, kept, held, latest) { can_do_within(onward, held, bytes_of(other)) }
  } by {
    no_route_is_cheaper(onward, kept, other, held, latest)
  }

  start = if is_cheaper(onward[0], onward[held]) { 0 } else { held }
  best = try onward[start]
  var steps = List<Part>(), at = start
  while onward[at]?.step is some(step) {
    invariant onward[at] is some(rest) and bytes_of(steps) + rest.bytes == best.bytes
    invariant at == reached(start, steps)

    steps.push(step)
    at = step.to
  }

  steps
}

// This panics past 2^56 bytes. It has a name so that a claim can allow that panic and no other.
fn add_sizes(one: Size, other: Size) -> Size { one + other }

fn is_cheaper(one: Onward?, other: Onward?) -> Bool {
  way = one else return false
  rival = other else return true
  way.bytes < rival.bytes
}

// Returns the best way on from each edition, without starting again from a full copy. Every part
// leads forward, so an edition is settled before any part that leads to it is tried.
fn cheapest_steps(kept: [Part], latest: Size) -> List<Onward?> {
  proved require every part in kept { part.to <= latest }
  claim are_real_ways(result, kept, latest)
  claim every part in kept { is_no_gain(result, part) }

  var onward = List<Onward?>.filled(latest + 1, none)
  onward[latest] = Onward { bytes: 0, step: none }
  newest_first = kept.sorted_by(part => -part.from)
  for at, part in newest_first {
    invariant are_real_ways(onward, kept, latest)
    invariant every i in 0..at { is_no_gain(onward, newest_first[i]) }
    invariant every edition in 0..latest {
      if at < newest_first.size and edition < newest_first[at].from { onward[edition] is none }
    }

    rest = onward[part.to] else continue
    through = Onward { bytes: add_sizes(part.size, rest.bytes), step: part }
    if is_cheaper(through, onward[part.from]) { onward[part.from] = through }
  }

  onward
}
