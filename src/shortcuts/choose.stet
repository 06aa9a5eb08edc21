// Chooses the shortcuts to keep.
import /src/history { History, Span }
import /src/sizes
import ./demand { Demand }
import ./estimate { estimate }
import ./search { search }

// The choice holds the knapsack problem, so no search is quick on every history. This many steps
// take a fraction of a second. They're counted, and not timed, so that the choice can be repeated.
const max_search_steps = 50_000_000

// `is_best` is true if no other shortcuts that fit the allowance would save more.
pub data Chosen { shortcuts: List<Span>, is_best: Bool }

// `held` has an edition for each ship, and `full_copy` is the size of the latest edition's.
pub fn choose(
  history: History,
  held: [Size],
  full_copy: Size,
  allowance: Size,
  max_steps: Int = max_search_steps,
) -> Chosen {
  // Nothing is smaller than the full copy for a ship that has no rows yet.
  behind = held.filter(edition => 0 < edition < history.latest())
  first = behind.min() else return Chosen { shortcuts: [], is_best: true }

  var ships = List.filled(history.latest() - first, Size(0))
  for edition in behind { ships[edition - first] += 1 }

  demand = Demand { sizes: sizes.measure(history, first), ships, full_copy, allowance }
  found = search(demand, estimate(demand), max_steps)
  Chosen {
    shortcuts: found.choice.shortcuts.map(span => Span {
      from: first + span.from,
      to: first + span.to,
    }),
    is_best: found.is_best,
  }
}
