// A slow and plain account of what shortcuts save, which calls nothing of the code that it checks.
import random
import /src/helpers { history_of }
import /src/history { Span }
import /src/rows { Rows }
import /src/sizes { measure }
import ./demand { Choice, Demand }

// The sizes follow no pattern, which is harder than any real history.
pub fn random_demand(seed: u64, editions: Size) -> Demand {
  var rng = random.new(seed)
  sizes =
    List.filled_by(editions, from => List.filled_by(editions - from, _ => Size(1 + rng.below(30))))
  ships = List.filled_by(editions, _ => Size(rng.below(3)))
  Demand { sizes, ships, full_copy: 1 + rng.below(80), allowance: rng.below(60) }
}

fn size_of(demand: Demand, span: Span) -> Int { demand.sizes[span.from][span.to - span.from - 1] }

fn bytes_from(demand: Demand, kept: [Span], held: Size) -> Int {
  if held == demand.sizes.size { return 0 }
  var least: Int = demand.full_copy
  for span in kept + [Span { from: held, to: held + 1 }] {
    if span.from == held {
      least = min(least, size_of(demand, span) + bytes_from(demand, kept, span.to))
    }
  }

  least
}

pub fn storage_of(demand: Demand, kept: [Span]) -> Int { kept.sum(span => size_of(demand, span)) }

pub fn fleet_download(demand: Demand, kept: [Span]) -> Int {
  var total = 0
  for held, ships in demand.ships { total += ships * bytes_from(demand, kept, held) }
  total
}

// Tries every set of shortcuts that fits.
pub fn least_download(demand: Demand) -> Int {
  var sets: List<List<Span>> = [[]]
  for from in 0..demand.sizes.size {
    for to in from + 2..=demand.sizes.size {
      larger = sets.map(set => set + [Span { from, to }])
      sets += larger.filter(set => storage_of(demand, set) <= demand.allowance)
    }
  }

  sets.map(set => fleet_download(demand, set)).min() else panic("the empty set fits")
}

// The same for one ship at the oldest edition, which can be worked out for a long history too.
pub fn least_for_lone_ship(demand: Demand) -> Int {
  latest = demand.sizes.size

  // `least[edition][room]` is the fewest bytes on from there, if its shortcuts may take `room`.
  var least = List.filled(latest, List.filled(demand.allowance + 1, Int(demand.full_copy)))
  least.push(List.filled(demand.allowance + 1, 0))
  for from in reverse 0..latest {
    for to in from + 1..=latest {
      size = size_of(demand, Span { from, to })
      storage = if to == from + 1 { 0 } else { size }
      for room in storage..=demand.allowance {
        least[from][room] = min(least[from][room], size + least[to][room - storage])
      }
    }
  }

  least[0][demand.allowance]
}

pub fn check_choice(demand: Demand, choice: Choice) {
  expect choice.stored == storage_of(demand, choice.shortcuts)
  expect choice.stored <= demand.allowance
  expect choice.download == fleet_download(demand, choice.shortcuts)
}

// A table of 200 rows. A few change each day, often the same few, and now and then a storm changes
// many and is undone within days. A dozen ships hold editions at random.
pub fn seafaring_demand(seed: u64, editions: Size, allowance: Size) -> Demand {
  var rng = random.new(seed), usual = Rows(), storm_ends = 0, tables = List<Rows>()
  for port in 0..200 { usual["port {port}"] = "as it has always been" }
  for day in 0..=editions {
    for _ in 0..1 + rng.below(8) {
      usual["port {rng.below(if rng.below(2) == 0 { 10 } else { 200 })}"] =
        "has note number {rng.below(3)}"
    }

    if rng.below(8) == 0 { storm_ends = day + 1 + rng.below(3) }
    var rows = copy usual
    if day < storm_ends {
      for port in 100..160 { rows["port {port}"] = "closed by a storm" }
    }

    tables.push(rows)
  }

  var ships = List.filled(editions, Size(0))
  for _ in 0..12 { ships[rng.below(editions)] += 1 }
  Demand { sizes: measure(history_of(tables), 1), ships, full_copy: 6000, allowance }
}
