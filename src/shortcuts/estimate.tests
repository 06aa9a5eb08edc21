import ./model { check_choice, least_for_lone_ship, random_demand, seafaring_demand }
import ./search { search }

type SomeEditions = Int where 0 <= it <= 12

test "an estimate fits, and no one more shortcut would both fit and help" (
  seed: u64,
  editions: SomeEditions,
) {
  demand = random_demand(seed, editions)
  choice = estimate(demand)
  check_choice(demand, choice)
  for from in 0..editions {
    for to in from + 2..=editions {
      if choice.stored + demand.size(from, to) > demand.allowance { continue }
      expect demand.choice(choice.shortcuts + [Span { from, to }]).download == choice.download
    }
  }
}

test "on a fortnight's history, an estimate saves at least 99% of what the best choice does" {
  demand = seafaring_demand(u64(each(0..10)), 14, each(500, 1500, 4000, 10_000))
  choice = estimate(demand)
  best = search(demand, choice, 50_000_000)
  expect best.is_best
  check_choice(demand, choice)

  without = demand.choice([]).download
  expect 100 * (without - choice.download) >= 99 * (without - best.choice.download)
}

test "a lone ship, months behind, seldom downloads a tenth more than it has to" {
  var far_off = 0
  for editions in [Size(60), 120] {
    for seed in 0..40 {
      var demand = seafaring_demand(u64(seed), editions, 0)
      demand.ships = [1] + List.filled(editions - 1, Size(0))

      // There's never quite room for one shortcut all the way.
      for percent in [50, 60, 70, 80, 90, 99] {
        demand.allowance = demand.size(0, editions) * percent / 100
        (download, least) = (estimate(demand).download, least_for_lone_ship(demand))
        expect least <= download <= least + least / 2
        if download > least + least / 10 { far_off += 1 }
      }
    }
  }

  expect far_off <= 4  // That's under 1% of the 480.
}

test "shortcuts that beat the full copy only together are kept" {
  // The patches from 0 and from 3 are storms, each undone by the next. The shortcuts from 0 to 3
  // and from 3 to 5 would save most for their size, but take one byte too many.
  sizes: List<List<Size>> = [
    [900, 10, 15, 900, 100],
    [900, 900, 900, 900],
    [100, 900, 100],
    [900, 10],
    [900],
  ]

  demand = Demand { sizes, ships: [1, 0, 0, 0, 0], full_copy: 400, allowance: 24 }
  expect estimate(demand).shortcuts == [Span { from: 0, to: 2 }, Span { from: 3, to: 5 }]
}

test "with room for them all, each ship gets one shortcut to the latest edition" {
  demand = seafaring_demand(u64(each(0..3)), 100, 1_000_000)
  var direct = 0
  for held, ships in demand.ships {
    direct += ships * min(demand.size(held, 100), demand.full_copy)
  }

  found = search(demand, estimate(demand), 0)
  expect found.choice.download == direct and found.is_best
}
