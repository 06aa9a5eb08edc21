// Chooses the shortcuts to keep.
import /src/history { History, Span }
import /src/sizes
import ./demand { Demand }
import ./estimate { estimate }
import ./search { search }

// The choice holds the knapsack problem, so no search is quick on every history. This many steps
// take a fraction of a second. They're counted, and not timed, so that the choice can be repeated.
const max_search_steps = 50_000_000

// `is_best` is true if no other shortcuts that fit the allowance would save more.
pub data Chosen { shortcuts: List<Span>, is_best: Bool }

spec fn measured_size(measured: [List<Size>], first: Int, span: Span) -> Int {
  measured.get(span.from - first)?.get(span.to - span.from - 1) else 0
}

// `held` has an edition for each ship, and `full_copy` is the size of the latest edition's.
pub fn choose(
  history: History,
  held: [Size],
  full_copy: Size,
  allowance: Size,
  max_steps: Int = max_search_steps,
) -> Chosen {
  // The shortcuts fit the allowance, by the sizes that were measured.
  claim result.shortcuts.is_empty() or any sizes.measure(_, first) returned measured {
    result.shortcuts.sum(span => measured_size(measured, first, span)) <= allowance
  }

  claim every span in result.shortcuts {
    0 < span.from and span.from + 1 < span.to <= history.latest()
  }

  // The search is told of every ship that a shortcut could help, once each, and of the whole
  // allowance.
  claim before search(demand, _, _) {
    first = history.latest() - demand.ships.size
    demand.allowance == allowance
      and demand.full_copy == full_copy
      and every edition in 1..history.latest() {
        (demand.ships.get(edition - first) else 0) == held.count(ship => ship == edition)
      }
  }

  // A choice is called the best only if the search finished, or no shortcut could help any ship.
  claim result.is_best
    == (held.all(ship => ship == 0 or ship >= history.latest())
      or any search returned found { found.is_best })

  // Nothing is smaller than the full copy for a ship that has no rows yet.
  behind = held.filter(edition => 0 < edition < history.latest())
  first = behind.min() else return Chosen { shortcuts: [], is_best: true }

  var ships = List.filled(history.latest() - first, Size(0))
  for done, edition in behind {
    invariant ships.size == history.latest() - first
    invariant every i in 0..ships.size {
      ships[i] == behind[..done].count(ship => ship == first + i)
    }

    ships[edition - first] += 1
  }

  demand = Demand { sizes: sizes.measure(history, first), ships, full_copy, allowance }
  found = search(demand, estimate(demand), max_steps)
  Chosen {
    shortcuts: found.choice.shortcuts.map(span => Span {
      from: first + span.from,
      to: first + span.to,
    }),
    is_best: found.is_best,
  }
}
