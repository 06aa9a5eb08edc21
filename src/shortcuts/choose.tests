import /src/editions { Patch, Table }
import /src/helpers { Sample, history_of }
import /src/rows { Rows, difference }
import ./model { fleet_download, least_download, seafaring_demand, storage_of }

// The problem as the model takes it. Every size is that of a real patch, the ships are counted
// afresh, and the editions keep their own numbers.
fn real_demand(tables: [Rows], held: [Size], allowance: Size) -> Demand {
  editions = List.filled_by(tables.size + 1, n => Table(n, tables.get(n - 1) else Rows()))
  sizes = List.filled_by(tables.size, from => editions[from + 1..].map(to => {
    changes = difference(editions[from].rows, to.rows)
    Size(Patch { from: editions[from].edition, to: to.edition, changes }.encode().size)
  }))

  ships = List.filled_by(tables.size, edition => Size(held.count(ship => ship == edition)))
  Demand { sizes, ships, full_copy: sizes[0][tables.size - 1], allowance }
}

// The row that never changes makes a full copy cost more than a few patches.
fn with_long_note(take rows: Rows) -> Rows {
  rows["Suva"] = "call ahead ".repeat(30)
  rows
}

fn check_is_best(tables: [Rows], held: [Size], allowance: Size) {
  demand = real_demand(tables, held, allowance)
  chosen = choose(history_of(tables), held, demand.full_copy, allowance)
  expect chosen.is_best
  expect storage_of(demand, chosen.shortcuts) <= allowance
  expect fleet_download(demand, chosen.shortcuts) == least_download(demand)
}

type HeldEdition = Int where 0 <= it <= 6
type Allowance = Int where 0 <= it <= 450

test "no real shortcuts that fit would save the fleet more" (
  samples: [Sample; 6],
  held: List<HeldEdition>,
  allowance: Allowance,
) {
  tables = samples.map(sample => with_long_note(sample.rows()))
  check_is_best(tables, held.map(edition => Size(edition)), allowance)
}

// Each edition changes the same note.
fn restless_tables(count: Size) -> List<Rows> {
  List.filled_by(count, day => with_long_note(Map.of_pairs([("Apia", "berth {day % 10}")])))
}

test "that holds for every fleet of up to two ships at each edition" {
  var held: List<Size> = [0, 5]
  for edition in 1..=3 { held += List.filled(each(0..=2), Size(edition)) }
  check_is_best(restless_tables(5), held, each(0, 110, 220))
}

test "where only one shortcut fits, every ship counts toward it" {
  // One from edition 1 saves two patches for a ship there. One from 2 saves a patch for every ship.
  history = history_of(restless_tables(4))
  expect choose(history, [1, 2, 2], 500, 110).shortcuts == [Span { from: 2, to: 4 }]
  expect choose(history, [1, 2, 1], 500, 110).shortcuts == [Span { from: 1, to: 4 }]
}

test "a choice is called the best only if the search finished" {
  tables = restless_tables(6)
  held: List<Size> = [1, 2, 3, 4]
  demand = real_demand(tables, held, 110)
  cut_short = choose(history_of(tables), held, demand.full_copy, 110, max_steps: 0)
  expect not cut_short.is_best
  expect storage_of(demand, cut_short.shortcuts) <= 110
  check_is_best(tables, held, 110)
}

test "the search has steps enough for these three-week histories" {
  demand = seafaring_demand(u64(each(0..3)), 21, 1500)
  expect search(demand, estimate(demand), max_search_steps).is_best
}
