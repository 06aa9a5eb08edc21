import ./model { check_choice, least_download, random_demand }

type FewEditions = Int where 0 <= it <= 6

fn best_of(demand: Demand) -> Choice {
  found = search(demand, demand.choice([]), 1_000_000)
  expect found.is_best
  check_choice(demand, found.choice)
  found.choice
}

test "no set of shortcuts that fits saves more" (seed: u64, editions: FewEditions) {
  demand = random_demand(seed, editions)
  expect best_of(demand).download == least_download(demand)
}

test "a search that's cut short says so, and its choice still fits" (seed: u64, max_steps: u8) {
  demand = random_demand(seed, 5)
  found = search(demand, demand.choice([]), max_steps)
  check_choice(demand, found.choice)
  if found.is_best { expect found.choice.download == least_download(demand) }
}

test "a shortcut past an undone change is kept, though no ship holds either of its ends" {
  // The patch from 1 to 2 is a large mistake, which the next one undoes.
  sizes: List<List<Size>> = [[50, 550, 55, 105], [500, 5, 55], [500, 550], [50]]
  demand = Demand { sizes, ships: [3, 0, 0, 0], full_copy: 900, allowance: 10 }
  expect best_of(demand).shortcuts == [Span { from: 1, to: 3 }]
  expect best_of(Demand { ..demand, allowance: 4 }).shortcuts == []
  expect best_of(Demand { ..demand, ships: [0, 0, 3, 0] }).shortcuts == []
}

test "where only one fits, it goes to the edition that more ships hold" {
  sizes: List<List<Size>> = [[50, 100, 60], [50, 60], [50]]
  demand = Demand { sizes, ships: [1, 1, 0], full_copy: 900, allowance: 60 }
  expect best_of(demand).shortcuts == [Span { from: 0, to: 3 }]
  expect best_of(Demand { ..demand, ships: [1, 2, 0] }).shortcuts == [Span { from: 1, to: 3 }]
}
